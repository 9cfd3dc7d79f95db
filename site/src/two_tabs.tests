import random
import test_tabs { BrowserTab, css, open_tab, wait }
import ./helpers { SilentSpeaker, book, cast, field, status, write }
import ./speaker { Speaker }

with test_tabs, Speaker = SilentSpeaker {}

test "a key in a tab that was left open doesn't wipe out the spell that another has saved" {
  (idle, busy) = (open_tab("/puzzles/influence"), open_tab("/puzzles/influence"))
  idle.hide()
  write(busy, "dh-dd.hd-dd")
  busy.close()
  idle.show()
  idle.press("p")
  idle.click("Undo")
  idle.reload()
  expect book(idle) == ["duck, hen → 2 ducks", "hen, duck → 2 ducks"]
}

test "another tab's edit rewinds the parade and takes the verdict away" {
  (first, second) = (open_tab("/puzzles/hens"), open_tab("/puzzles/hens"))
  cast(first, "h-d")
  wait(1100ms)
  second.press("h")
  wait(5s)
  expect field(first) == "hen, duck, hen, pig, hen" and first.count(css(".victory")) == 0
  expect status(first).starts_with("The spell has to work")
}

test "another tab's work on another puzzle leaves the cursor and Redo alone" {
  (first, second) = (open_tab("/puzzles/hens"), open_tab("/puzzles/ducks"))
  write(first, "h-dp")
  first.click("Undo")
  cast(second, "dd-d")
  expect first.is_enabled("Redo")
  first.press("h")
  expect book(first) == ["hen → duck, hen"]
}

test "a spell that can't be saved stays in the book, and is saved once there's room" {
  tab = open_tab("/puzzles/hens")
  write(tab, "h-")
  tab.set_storage_full(true)
  tab.press("d")
  wait(1s)
  expect book(tab) == ["hen → duck"]
  tab.set_storage_full(false)
  tab.press("p")
  expect book(open_tab("/puzzles/hens")) == ["hen → duck, pig"]
}

type Step =
  | duck
  | goose
  | erase
  | next_side
  | add
  | remove
  | clear
  | start_over
  | undo
  | redo
  | cast

fn take_step(tab: BrowserTab, step: Step) {
  match step {
    :duck => tab.press("d")
    :goose => tab.press("g")
    :erase => tab.press("backspace")
    :next_side => tab.press("right")
    :add => tab.press("n")
    :remove => tab.click("Remove charm 1")
    :clear => tab.click("Clear")
    :start_over => tab.click("Start over")
    :undo => tab.press("ctrl+z")
    :redo => tab.press("ctrl+shift+z")
    :cast => tab.click("Cast the spell")
  }
}

test "whatever two tabs do, both show the saved spell, and each change to it can be taken back" {
  set_time_limit(120s)
  var dice = random.new(each(1, 2, 3))
  (first, second) = (open_tab("/puzzles/moose"), open_tab("/puzzles/moose"))
  for _ in 0..60 {
    (tab, other) = if dice.below(2) == 0 { (first, second) } else { (second, first) }
    step = Step.all[dice.below(Step.all.size)]
    before = book(other)
    take_step(tab, step)
    after = book(tab)
    expect book(other) == after
    if after == before { continue }

    take_step(tab, if step == :undo { :redo } else { :undo })
    expect book(tab) == before and book(other) == before
    take_step(tab, if step == :undo { :undo } else { :redo })
  }

  expect book(open_tab("/puzzles/moose")) == book(first)
}
