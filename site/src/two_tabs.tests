import test_tabs { BrowserTab, open_tab }
import ./helpers { SilentSpeaker, book, write }
import ./speaker { Speaker }

with test_tabs, Speaker = SilentSpeaker {}

test "a key in a tab that was left open doesn't wipe out the spell that another has saved" {
  (idle, busy) = (open_tab("/puzzles/influence"), open_tab("/puzzles/influence"))
  idle.hide()
  write(busy, "dh-dd.hd-dd")
  busy.close()
  idle.show()
  idle.press("p")
  idle.click("Undo")
  idle.reload()
  expect book(idle) == ["duck, hen → 2 ducks", "hen, duck → 2 ducks"]
}

type Step =
  | duck
  | goose
  | erase
  | next_side
  | add
  | remove
  | clear
  | start_over
  | undo
  | redo
  | cast

type Turn { is_first_tab: Bool, step: Step }
type Turns = List<Turn> where it.size <= 8

fn take_step(tab: BrowserTab, step: Step) {
  match step {
    :duck => tab.press("d")
    :goose => tab.press("g")
    :erase => tab.press("backspace")
    :next_side => tab.press("right")
    :add => tab.press("n")
    :remove => tab.click("Remove charm 1")
    :clear => tab.click("Clear")
    :start_over => tab.click("Start over")
    :undo => tab.press("ctrl+z")
    :redo => tab.press("ctrl+shift+z")
    :cast => tab.click("Cast the spell")
  }
}

test "whatever two tabs do, both show the saved spell, and each change to it can be taken back" (
  turns: Turns,
) {
  set_time_limit(120s)
  (first, second) = (open_tab("/puzzles/moose"), open_tab("/puzzles/moose"))
  for turn in turns {
    (tab, other) = if turn.is_first_tab { (first, second) } else { (second, first) }
    before = book(other)
    take_step(tab, turn.step)
    after = book(tab)
    expect book(other) == after
    if after == before { continue }

    (back, again) = if turn.step == :undo { ("Redo", "Undo") } else { ("Undo", "Redo") }
    tab.click(back)
    expect book(tab) == before and book(other) == before
    tab.click(again)
  }

  expect book(open_tab("/puzzles/moose")) == book(first)
}
