import random
import test_tabs { BrowserTab, css, open_tab, wait }
import ./helpers { SilentSpeaker, book, cast, status, write }
import ./speaker { Speaker }

with test_tabs, Speaker = SilentSpeaker {}

// The size that's given for the best spell, or none if there isn't one on offer.
fn offer(tab: BrowserTab) -> Text? {
  if tab.count(css("button"), showing: "My best spell") == 0 { return none }
  tab.texts(css("#best-size")).join("")
}

test "a winning spell can be had back after Clear and a reload" {
  tab = open_tab("/puzzles/goose")
  expect offer(tab) is none
  cast(tab, "d-g")
  expect offer(tab) is none

  cast(tab, "dd-d.d-g.h-g.gg-g")
  tab.click("Clear")
  tab.reload()
  expect book(tab) == ["nobody → nobody"] and offer(tab) == "4 charms"

  tab.click("My best spell")
  wait(5s)
  expect book(tab) == ["2 ducks → duck", "duck → goose", "hen → goose", "2 geese → goose"]
  expect status(tab).starts_with("The spell has to work") and tab.value("Step") == "0"
  tab.click("Undo")
  expect book(tab) == ["nobody → nobody"] and tab.is_disabled("Undo")

  tab.click("Puzzles")
  tab.click(css("dialog a[href$=hens]"))
  expect offer(tab) is none
}

fn rosette(tab: BrowserTab, puzzle: Str) -> Text {
  tab.click("Puzzles")
  tab.name_of(css("dialog a[href$={puzzle}] [aria-label$=rosette]"))
}

test "the best spell is the shortest, and the latest on a tie" {
  tab = open_tab("/puzzles/goose")
  for spell in ["dd-d.d-g.h-g.gg-g", "d-g.h-g.gg-g", "h-g.d-g.gg-g", "hh-h.dd-d.d-g.h-g.gg-g"] {
    cast(tab, spell)
    expect status(tab) == "All 126 rows came out right."
  }

  cast(tab, "d-g")
  tab.click("My best spell")
  expect book(tab) == ["hen → goose", "duck → goose", "2 geese → goose"]
  expect offer(tab) == "3 charms" and rosette(tab, "goose") == "gold rosette"
}

test "both tabs offer the best spell, which comes back with its blank charms" {
  (first, second) = (open_tab("/puzzles/hens"), open_tab("/puzzles/hens"))
  cast(first, "h-d.-.-")
  cast(second, "hh-dd.h-d")
  for tab in [first, second] {
    expect offer(tab) == "1 charm"
    tab.click("Clear")
    tab.click("My best spell")
    expect book(tab) == ["hen → duck", "nobody → nobody", "nobody → nobody"]
  }
}

const first_version_game = `{"spells": {"goose": "-"}, "fewest_charms": {"goose": 3}}`

test "in a game that the first version saved, the next win is kept, and gold stays gold" {
  tab = open_tab("/puzzles/goose")
  tab.store(:local, "progress", first_version_game)
  tab.reload()
  expect offer(tab) is none and rosette(tab, "goose") == "gold rosette"
  tab.press("escape")
  cast(tab, "dd-d.d-g.h-g.gg-g")
  expect offer(tab) == "4 charms" and rosette(tab, "goose") == "gold rosette"
}

test "a save by a tab that still runs the first version leaves the best spell alone" {
  tab = open_tab("/puzzles/goose")
  cast(tab, "d-g.h-g.gg-g")
  tab.store(:local, "progress", first_version_game)
  tab.reload()
  expect offer(tab) == "3 charms"
}

test "a damaged best spell isn't offered, gives way to the next win, and spoils no other" {
  tab = open_tab("/puzzles/goose")
  damaged = each("", "d-g", "nonsense")
  tab.store(
    :local,
    "best_spells",
    `{"spells": {"hens": "h-d", "goose": "?"}}`.replace("?", damaged),
  )
  expect offer(tab) is none
  cast(tab, "dd-d.d-g.h-g.gg-g")
  expect offer(tab) == "4 charms" and offer(open_tab("/puzzles/hens")) == "1 charm"
}

test "bringing back the spell that has just won doesn't play it again" {
  tab = open_tab("/puzzles/hens")
  cast(tab, "h-d")
  tab.click("Clear")
  tab.click("My best spell")
  wait(5s)
  expect tab.is_visible("Step 0 of 3") and tab.count(css(".victory")) == 0
}

test "the offer of a best spell fits a small phone" {
  tab = open_tab("/puzzles/hens")
  tab.resize(340, 700)
  cast(tab, "h-d" + ".h-".repeat(11))
  expect offer(tab) == "12 charms" and not tab.overflows_horizontally(css("html, .spellbook"))
}

// `finished` was counted by hand, and is none for a spell that fails.
data Try { puzzle: Str, spell: Str, finished: Int? }

// There are ties, spells that are padded with unfinished charms, short spells that fail, and one
// that wins only the other puzzle.
const tries = [
  Try { puzzle: "hens", spell: "h-d", finished: 1 },
  Try { puzzle: "hens", spell: "-p.h-d.-.-", finished: 1 },
  Try { puzzle: "hens", spell: "hh-dd.h-d", finished: 2 },
  Try { puzzle: "hens", spell: "h-d.-.h-p", finished: 2 },
  Try { puzzle: "hens", spell: "hp-dp.hh-dd.h-d", finished: 3 },
  Try { puzzle: "hens", spell: "dd-d", finished: none },
  Try { puzzle: "hens", spell: "-", finished: none },
  Try { puzzle: "ducks", spell: "dd-d", finished: 1 },
  Try { puzzle: "ducks", spell: "-.-dd.dd-d", finished: 1 },
  Try { puzzle: "ducks", spell: "ddd-d.dd-d", finished: 2 },
  Try { puzzle: "ducks", spell: "d-", finished: none },
]

// A win's count of finished charms, and the book as it was when that was cast.
data Won { puzzle: Str, finished: Int, book: List<Text> }

fn expect_best(tab: BrowserTab, wins: [Won]) {
  fewest = wins.map(won => won.finished).min()
  expect offer(tab) == fewest.map(count => count.with_noun("charm", "charms"))
  latest = wins.last_where(won => won.finished == fewest) else return

  before = book(tab)
  tab.click("My best spell")
  expect book(tab) == latest.book
  if before != latest.book { tab.click("Undo") }
  expect book(tab) == before
}

test "whatever two tabs do, both offer the latest of the puzzle's shortest winning casts" {
  set_time_limit(120s)
  var dice = random.new(each(1, 2, 3)), wins = List<Won>()
  tabs = [open_tab("/"), open_tab("/")]
  for _ in 0..16 {
    next = tries[dice.below(tries.size)]
    address = "/puzzles/{next.puzzle}"
    for tab in tabs {
      if tab.address() != address { tab.visit(address) }
    }

    // A spell that would win, but is only written, doesn't count.
    busy = tabs[dice.below(2)]
    write(busy, next.spell)
    if dice.below(4) > 0 {
      busy.click("Cast the spell")
      if next.finished is some(finished) {
        wins.push(Won { puzzle: next.puzzle, finished, book: book(busy) })
      }
    }

    busy.click(["Clear", "Remove charm 1", "Add pig to the charm"][dice.below(3)])
    for tab in tabs {
      expect_best(tab, wins.filter(won => won.puzzle == next.puzzle))
    }
  }
}
