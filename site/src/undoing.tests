import test_tabs { open_tab }
import ./helpers { SilentSpeaker, book, field }
import ./speaker { Speaker }

with test_tabs, Speaker = SilentSpeaker {}

test "undoing a spell from the shelf brings back one's own starting row too" {
  tab = open_tab("/field?spell=d-dd&row=pcp")
  tab.click("Six geese a-doubling")
  tab.click("Undo")
  expect book(tab) == ["duck → 2 ducks"] and field(tab) == "pig, cat, pig"
}

test "undoing an emptied row brings it back, and leaves the spell alone" {
  tab = open_tab("/field?spell=d-dd&row=pcp")
  tab.press("h")
  tab.click("Empty the row")
  tab.click("Undo")
  expect book(tab) == ["duck, hen → 2 ducks"] and field(tab) == "pig, cat, pig"
}
