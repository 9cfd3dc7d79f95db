import test_tabs { BrowserTab, css, open_tab, wait }
import ./helpers { SilentSpeaker, book, status, write }
import ./speaker { Speaker }

with test_tabs, Speaker = SilentSpeaker {}

fn cast(tab: BrowserTab, spell: Str) {
  write(tab, spell)
  tab.click("Cast the spell")
}

// The size that's given for the best spell, or none if there isn't one on offer.
fn offer(tab: BrowserTab) -> Text? {
  if tab.count(css("button"), showing: "My best spell") == 0 { return none }
  tab.texts(css("#best-size")).join("")
}

test "a winning spell can be had back after Clear and a reload" {
  tab = open_tab("/puzzles/goose")
  expect offer(tab) is none
  cast(tab, "d-g")
  expect offer(tab) is none

  cast(tab, "dd-d.d-g.h-g.gg-g")
  tab.click("Clear")
  tab.reload()
  expect book(tab) == ["nobody → nobody"] and offer(tab) == "4 charms"

  tab.click("My best spell")
  wait(5s)
  expect book(tab) == ["2 ducks → duck", "duck → goose", "hen → goose", "2 geese → goose"]
  expect status(tab).starts_with("The spell has to work") and tab.value("Step") == "0"
  tab.click("Undo")
  expect book(tab) == ["nobody → nobody"] and tab.is_disabled("Undo")

  tab.click("Puzzles")
  tab.click(css("dialog a[href$=hens]"))
  expect offer(tab) is none
}
