import test_tabs { open_tab }
import ./helpers { SilentSpeaker, book, write }
import ./speaker { Speaker }

with test_tabs, Speaker = SilentSpeaker {}

test "a key in a tab that was left open doesn't wipe out the spell that another has saved" {
  (idle, busy) = (open_tab("/puzzles/influence"), open_tab("/puzzles/influence"))
  idle.hide()
  write(busy, "dh-dd.hd-dd")
  busy.close()
  idle.show()
  idle.press("p")
  idle.click("Undo")
  idle.reload()
  expect book(idle) == ["duck, hen → 2 ducks", "hen, duck → 2 ducks"]
}
