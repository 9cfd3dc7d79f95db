import test_tabs { css, open_tab, wait }
import ./helpers { SilentSpeaker, book, cast, field, headline, marks, status, trial_rows, write }
import ./speaker { Speaker }

with test_tabs, Speaker = SilentSpeaker {}

test "the tests show their rows, and have no marks until the spell is cast" {
  tab = open_tab("/puzzles/doubling")
  expect status(tab) == "The spell has to work on these 4 rows, and on 9 more in the barn."
  expect trial_rows(tab, 1) == ["goose, 3 ducks", "6 ducks"]
  expect trial_rows(tab, 4) == ["goose", "nobody"]
  write(tab, "gd-ddg.g-")
  expect marks(tab, 1) == []
  tab.press("ctrl+enter")
  expect status(tab) == "All 13 rows came out right."
  expect marks(tab, 1) == ["The wizard passes"]
}

test "casting puts the first failing row on stage" {
  tab = open_tab("/puzzles/ducks")
  cast(tab, "ddd-d.dd-d.pdp-")
  expect status(tab) == "Not yet. The spell goes wrong on row 4."
  expect marks(tab, 3) == ["The wizard passes"] and marks(tab, 4) == ["The wizard fails"]
  expect field(tab) == "pig, duck, pig, 2 ducks"
  expect tab.attribute(css(".request .lineup"), "aria-label") == "pig, duck, pig, duck"
  wait(5s)
  expect headline(tab) == "Oh dear."
}

test "a spell that only fits the examples is caught by a row from the barn, which then stays out" {
  tab = open_tab("/puzzles/hens")
  cast(tab, "pp-.h-d")
  expect status(tab) == "Not yet. The spell goes wrong on a row from the barn."
  expect trial_rows(tab, 5) == ["2 pigs", "2 pigs"] and field(tab) == "2 pigs"
  expect tab.attribute(css(".request .lineup"), "aria-label") == "2 pigs"

  tab.click("Remove charm 1")
  expect trial_rows(tab, 5) == ["2 pigs", "2 pigs"] and marks(tab, 5) == []
  tab.click("Cast the spell")
  expect status(tab) == "All 121 rows came out right."
}

test "a spell that fails only on the very last row wins nothing" {
  tab = open_tab("/puzzles/hens")
  cast(tab, "pppp-.h-d")
  expect status(tab) == "Not yet. The spell goes wrong on a row from the barn."
  expect trial_rows(tab, 5) == ["4 pigs", "4 pigs"] and marks(tab, 5) == ["The wizard fails"]
  tab.click("Skip to the end")
  expect tab.count(css(".victory")) == 0 and tab.texts(css(".tally")) == ["0/16"]
}

test "a spell that suits the wizard has to survive the apprentice too" {
  tab = open_tab("/puzzles/moose")
  expect tab.texts(css(".habit")) == ["Pip says “moose” for every “goose”."]
  tab.click("The wizard")
  tab.click("Cast the spell")
  expect status(tab) == "Not yet. The spell goes wrong on row 1 when Pip reads it."
  expect marks(tab, 1) == ["The wizard passes", "Pip fails"]
  expect tab.is_visible("Pip reads charm 1")
}

test "a spell that suits only the apprentice doesn't pass" {
  tab = open_tab("/puzzles/eggs")
  cast(tab, "h-d.g-")
  expect marks(tab, 1) == ["The wizard fails", "Bram passes"]
  expect status(tab) == "Not yet. The spell goes wrong on row 1."
}

test "picking a failed row plays it in the voice that fails" {
  tab = open_tab("/puzzles/moose")
  tab.click("Cast the spell")
  tab.click("The wizard")
  tab.click(css(".trials li:nth-child(3) button"))
  expect field(tab) == "3 moose"
  wait(20s)
  expect headline(tab) == "Too many moose!"
}

test "casting keeps a failing row on stage, but leaves a passing one for the first failure" {
  tab = open_tab("/puzzles/ducks")
  write(tab, "dd-d.p-")
  tab.click(css(".trials li:nth-child(4) button"))
  tab.click("Cast the spell")
  expect status(tab) == "Not yet. The spell goes wrong on row 4."
  expect field(tab) == "pig, duck, pig, 2 ducks"

  tab.click(css(".trials li:nth-child(2) button"))
  tab.click("Cast the spell")
  expect status(tab) == "Not yet. The spell goes wrong on row 3."
  expect field(tab) == "2 ducks, pig, 4 ducks"
}

test "an edit takes the verdict away" {
  tab = open_tab("/puzzles/hens")
  cast(tab, "h-d")
  expect marks(tab, 1) == ["The wizard passes"]
  tab.press("d")
  expect marks(tab, 1) == [] and status(tab).starts_with("The spell has to work")
}

test "a pass doesn't follow the same spell to another puzzle" {
  tab = open_tab("/puzzles/ducks")
  write(tab, "dd-d")
  tab.click("Puzzles")
  tab.click(css("dialog a[href$=election]"))
  write(tab, "dd-d")
  tab.back()
  tab.click("Cast the spell")
  expect marks(tab, 1) == ["The wizard passes"]

  tab.forward()
  expect book(tab) == ["2 ducks → duck"]
  expect marks(tab, 1) == [] and status(tab).starts_with("The spell has to work")
}

test "casting twice doesn't double the pace" {
  tab = open_tab("/puzzles/moose")
  tab.click("Cast the spell")
  wait(500ms)
  tab.click("Cast the spell")
  wait(1100ms)
  expect field(tab) == "4 moose"
}

test "a short run is drawn animal by animal, and a long one with its number" {
  tab = open_tab("/puzzles/moose")
  expect tab.count(css(".trials li:nth-child(2) [data-animal=duck]")) == 6
  expect tab.texts(css(".trials .lineup b")) == ["12×", "18×", "24×"]
}

test "an apprentice isn't blamed for a spell that's wrong as it's written" {
  tab = open_tab("/puzzles/reversal")
  expect tab.texts(css(".habit")) == [
    "Pip says “moose” for every “goose”.",
    "Marigold swaps “cat” and “rat”.",
    "Bram swaps “duck” and “hen”.",
  ]
  write(tab, "c-")
  expect tab.is_visible("Bram reads charm 1")
  tab.click("Cast the spell")
  expect status(tab) == "Not yet. The spell goes wrong on row 1."
  expect marks(tab, 4) == ["The wizard passes", "Pip passes", "Marigold fails", "Bram passes"]
}
