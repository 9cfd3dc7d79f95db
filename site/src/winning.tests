import test_tabs { BrowserTab, css, open_tab, wait }
import ./helpers { SilentSpeaker, banner, book, cast, cast_to_the_end, status, write }
import ./rules/puzzles { Puzzle }
import ./rules/solutions { solution }
import ./speaker { Speaker }

with test_tabs, Speaker = SilentSpeaker {}

fn tally(tab: BrowserTab) -> Text { tab.texts(css(".tally")).join("") }

// The number of each puzzle's tests, worked out by hand: its barn, and any examples that are
// longer.
table test_count(puzzle: Puzzle) -> Int {
  :hens                           => 120 + 1
  :ducks                          => 126 + 1
  :influence                      => 120 + 2
  :sorting or :goose or :queue    => 126
  :doubling or :eggs              => 13
  :moose                          => 8
  :friends                        => 121 + 2
  :cat                            => 90 + 1
  :ratter or :leader or :reversal => 127
  :times                          => 28
  :election                       => 1 + 1 + 4 + 5 + 16 + 22 + 64
}

test "the whole game can be played through, from one puzzle to the next" {
  set_time_limit(120s)
  tab = open_tab("/")
  for puzzle in Puzzle.all {
    expect tab.texts(css("h1")) == [puzzle.title]
    cast_to_the_end(tab, solution(puzzle))
    whoever = if puzzle.number() > 6 { ", whoever read the spell" } else { "" }
    expect status(tab) == "All {test_count(puzzle)} rows came out right{whoever}."
    expect tally(tab) == "{puzzle.number()}/16"
    if puzzle.next() is not none { tab.click("Next puzzle") }
  }

  expect banner(tab)
    == ["Best in show! Every puzzle is solved.", "9 charms. That’s as short as the wizard’s own."]
  tab.click("Puzzles")
  expect tab.count(css("dialog [aria-label='gold rosette']")) == 16
}

test "the first puzzle goes just as README.md says" {
  tab = open_tab("/")
  expect tab.texts(css("h1")) == ["No more hens"]
  tab.click(css(".tray button", text: "hen"))
  tab.click(css(".slot", text: "nobody"))
  tab.click(css(".tray button", text: "duck"))
  tab.click("Cast the spell")
  expect status(tab) == "All 121 rows came out right."
  wait(5s)
  expect banner(tab) == ["The spell holds!", "1 charm. That’s as short as the wizard’s own."]
  expect tab.name_of(css(".victory .prize svg")) == "gold rosette" and tally(tab) == "1/16"
}

test "a failed spell wins nothing" {
  tab = open_tab("/")
  cast_to_the_end(tab, "pp-.h-d")
  expect banner(tab) == [] and tally(tab) == "0/16"
}

test "a long spell wins blue, a short one gold, and blank charms don't count" {
  tab = open_tab("/")
  cast_to_the_end(tab, "hh-dd.h-d")
  expect banner(tab) == ["The spell holds!", "2 charms. Do it in 1 for a gold rosette."]
  expect tab.count(css(".victory [aria-label='blue rosette']")) == 1
  cast_to_the_end(tab, "h-d.-p")
  expect banner(tab) == ["The spell holds!", "1 charm. That’s as short as the wizard’s own."]

  cast_to_the_end(tab, "hh-dd.h-d")
  tab.click("Puzzles")
  expect tab.count(css("dialog a[href$=hens] [aria-label='gold rosette']")) == 1
}

test "a first win in par is as short as the wizard's own" {
  tab = open_tab("/")
  cast_to_the_end(tab, "h-d")
  expect banner(tab) == ["The spell holds!", "1 charm. That’s as short as the wizard’s own."]
}

test "a spell that's shorter than the wizard's wins gold, and is told so" {
  tab = open_tab("/puzzles/leader")
  cast_to_the_end(tab, "gdh-gd.gd-dg.g-.hd-h")
  expect status(tab) == "All 127 rows came out right, whoever read the spell."
  expect banner(tab) == ["The spell holds!", "4 charms. That beats the wizard’s 5!"]
  expect tab.count(css(".victory [aria-label='gold rosette']")) == 1
}

test "the banner waits for the parade, but leaving early doesn't lose the win" {
  tab = open_tab("/")
  cast(tab, "h-d")
  tab.click("Pause")
  expect banner(tab) == []
  tab.visit("/")
  expect tab.texts(css("h1")) == ["Too many ducks"] and tally(tab) == "1/16"
}

test "each puzzle keeps its own half-written spell, through a reload" {
  tab = open_tab("/")
  write(tab, "hp-.-d")
  tab.click("Puzzles")
  tab.click(css("dialog a[href$=moose]"))
  expect tab.count(css("dialog")) == 0
  expect book(tab) == ["moose → 3 geese", "goose → 2 ducks"] and tab.is_disabled("Undo")
  tab.back()
  tab.reload()
  expect book(tab) == ["hen, pig → nobody", "nobody → duck"]
}

test "a spell of twelve full charms comes back after a reload" {
  tab = open_tab("/")
  write(tab, "dhpd-hhhh" + ".pppp-dddd".repeat(11))
  tab.reload()
  expect book(tab) == ["duck, hen, pig, duck → 4 hens"] + List.filled(11, Text("4 pigs → 4 ducks"))
}

test "two tabs both keep their wins" {
  first = open_tab("/puzzles/hens")
  second = open_tab("/puzzles/ducks")
  write(first, "h-d")
  write(second, "dd-d")
  first.click("Cast the spell")
  second.click("Cast the spell")
  wait(1s)
  expect tally(first) == "2/16" and tally(second) == "2/16"
}

test "when two tabs edit one puzzle, each edit builds on the one before" {
  (first, second) = (open_tab("/puzzles/hens"), open_tab("/puzzles/hens"))
  write(second, "p-")
  write(first, "h-d")
  expect book(open_tab("/puzzles/hens")) == ["hen → duck"]
  second.press("h")
  first.reload()
  expect book(first) == ["2 hens → duck"]
}

test "a tab that was open already can't spoil another's gold" {
  (first, second) = (open_tab("/puzzles/hens"), open_tab("/puzzles/hens"))
  cast_to_the_end(first, "h-d")
  cast(second, "hh-dd.h-d")
  expect status(second) == "All 121 rows came out right."
  second.click("Clear")
  first.reload()
  first.click("Puzzles")
  expect first.count(css("dialog a[href$=hens] [aria-label='gold rosette']")) == 1
}

// Players' browsers hold these names and letters, and the compiler can't tell if one is changed.
const finished_game = `
  {
    "spells": { "hens": "dhgm-crp.-" },
    "fewest_charms": {
      "hens": 1, "ducks": 1, "influence": 2, "sorting": 1, "goose": 3, "doubling": 2, "moose": 2,
      "friends": 4, "queue": 5, "cat": 4, "ratter": 4, "times": 5, "eggs": 3, "election": 4,
      "leader": 5, "reversal": 10
    }
  }
  `

test "a game that the first version saved still opens, with all its rosettes" {
  tab = open_tab("/puzzles/ducks")
  tab.store(:local, "progress", finished_game)
  tab.visit("/")
  expect tab.texts(css("h1")) == ["No more hens"] and tally(tab) == "16/16"
  expect book(tab) == ["duck, hen, goose, moose → cat, rat, pig", "nobody → nobody"]
  tab.click("Puzzles")
  expect tab.count(css("dialog [aria-label='gold rosette']")) == 15
  expect tab.count(css("dialog a[href$=reversal] [aria-label='blue rosette']")) == 1
}

test "winning the last puzzle first leads back to the others" {
  tab = open_tab("/puzzles/reversal")
  cast_to_the_end(tab, solution(:reversal))
  expect banner(tab)[0] == "The spell holds!" and tally(tab) == "1/16"
  tab.click("Next puzzle")
  expect tab.texts(css("h1")) == ["No more hens"]
}

// Opens a puzzle in a game in which all the others have been won, apart from those in `also_left`.
fn open_late_game(puzzle: Puzzle, also_left: [Puzzle]) -> BrowserTab {
  won = Puzzle.all.filter(other => other != puzzle and not also_left.has(other))
  counts = won.map(other => "\"{other.name}\": 12").join(", ")
  tab = open_tab("/puzzles/{puzzle.name}")
  tab.store(:local, "progress", "\{\"fewest_charms\": \{{counts}}}")
  tab
}

test "a player who leaves the first puzzle until last is told that the game is won" {
  tab = open_late_game(:hens, [])
  cast_to_the_end(tab, "h-d")
  expect tally(tab) == "16/16" and banner(tab)[0] == "Best in show! Every puzzle is solved."
}

test "whichever puzzle is left until last, the ending comes with it and not before" {
  set_time_limit(120s)
  last = each(Puzzle.all)
  before = last.next() else Puzzle.all[0]
  tab = open_late_game(before, [last])
  cast_to_the_end(tab, solution(before))
  expect tally(tab) == "15/16" and banner(tab)[0] == "The spell holds!"
  tab.click("Too Many Ducks")
  cast_to_the_end(tab, solution(last))
  expect tally(tab) == "16/16" and banner(tab)[0] == "Best in show! Every puzzle is solved."
}

test "damaged storage gives a fresh game" {
  tab = open_tab("/")
  tab.store(:local, "progress", "[not json")
  tab.reload()
  cast_to_the_end(tab, "h-d")
  expect status(tab) == "All 121 rows came out right." and tally(tab) == "1/16"
}

test "an unknown address leads back to the game" {
  tab = open_tab("/puzzles/llama")
  tab.click("Go back to the farm")
  expect tab.texts(css("h1")) == ["No more hens"]
}
