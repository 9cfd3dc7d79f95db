import random
import test_tabs { BrowserTab, css, open_tab, wait }
import ./helpers { SilentSpeaker, book, status, write }
import ./speaker { Speaker }

with test_tabs, Speaker = SilentSpeaker {}

fn cast(tab: BrowserTab, spell: Str) {
  write(tab, spell)
  tab.click("Cast the spell")
}

// The size that's given for the best spell, or none if there isn't one on offer.
fn offer(tab: BrowserTab) -> Text? {
  if tab.count(css("button"), showing: "My best spell") == 0 { return none }
  tab.texts(css("#best-size")).join("")
}

test "a winning spell can be had back after Clear and a reload" {
  tab = open_tab("/puzzles/goose")
  expect offer(tab) is none
  cast(tab, "d-g")
  expect offer(tab) is none

  cast(tab, "dd-d.d-g.h-g.gg-g")
  tab.click("Clear")
  tab.reload()
  expect book(tab) == ["nobody → nobody"] and offer(tab) == "4 charms"

  tab.click("My best spell")
  wait(5s)
  expect book(tab) == ["2 ducks → duck", "duck → goose", "hen → goose", "2 geese → goose"]
  expect status(tab).starts_with("The spell has to work") and tab.value("Step") == "0"
  tab.click("Undo")
  expect book(tab) == ["nobody → nobody"] and tab.is_disabled("Undo")

  tab.click("Puzzles")
  tab.click(css("dialog a[href$=hens]"))
  expect offer(tab) is none
}

// `finished` was counted by hand, and is none for a spell that fails.
data Try { puzzle: Str, spell: Str, finished: Int? }

// There are ties, spells that are padded with unfinished charms, short spells that fail, and one
// that wins only the other puzzle.
const tries = [
  Try { puzzle: "hens", spell: "h-d", finished: 1 },
  Try { puzzle: "hens", spell: "-p.h-d.-.-", finished: 1 },
  Try { puzzle: "hens", spell: "hh-dd.h-d", finished: 2 },
  Try { puzzle: "hens", spell: "h-d.-.h-p", finished: 2 },
  Try { puzzle: "hens", spell: "hp-dp.hh-dd.h-d", finished: 3 },
  Try { puzzle: "hens", spell: "dd-d", finished: none },
  Try { puzzle: "hens", spell: "-", finished: none },
  Try { puzzle: "ducks", spell: "dd-d", finished: 1 },
  Try { puzzle: "ducks", spell: "-.-dd.dd-d", finished: 1 },
  Try { puzzle: "ducks", spell: "ddd-d.dd-d", finished: 2 },
  Try { puzzle: "ducks", spell: "d-", finished: none },
]

// A win's count of finished charms, and the book as it was when that was cast.
data Won { puzzle: Str, finished: Int, book: List<Text> }

fn expect_best(tab: BrowserTab, wins: [Won]) {
  fewest = wins.map(won => won.finished).min()
  expect offer(tab) == fewest.map(count => count.with_noun("charm", "charms"))
  latest = wins.last_where(won => won.finished == fewest) else return

  before = book(tab)
  tab.click("My best spell")
  expect book(tab) == latest.book
  if before != latest.book { tab.click("Undo") }
  expect book(tab) == before
}

test "whatever two tabs do, both offer the latest of the puzzle's shortest winning casts" {
  set_time_limit(120s)
  var dice = random.new(each(1, 2, 3)), wins = List<Won>()
  tabs = [open_tab("/"), open_tab("/")]
  for _ in 0..16 {
    next = tries[dice.below(tries.size)]
    address = "/puzzles/{next.puzzle}"
    for tab in tabs {
      if tab.address() != address { tab.visit(address) }
    }

    // A spell that would win, but is only written, doesn't count.
    busy = tabs[dice.below(2)]
    write(busy, next.spell)
    if dice.below(4) > 0 {
      busy.click("Cast the spell")
      if next.finished is some(finished) {
        wins.push(Won { puzzle: next.puzzle, finished, book: book(busy) })
      }
    }

    busy.click(["Clear", "Remove charm 1", "Add pig to the charm"][dice.below(3)])
    for tab in tabs {
      expect_best(tab, wins.filter(won => won.puzzle == next.puzzle))
    }
  }
}
