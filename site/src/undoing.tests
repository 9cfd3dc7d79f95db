import random
import test_tabs { BrowserTab, open_tab }
import ./helpers { SilentSpeaker, book, field }
import ./seen { Seen }
import ./speaker { Speaker }

with test_tabs, Speaker = SilentSpeaker {}

test "undoing a spell from the shelf brings back one's own starting row too" {
  tab = open_tab("/field?spell=d-dd&row=pcp")
  tab.click("Six geese a-doubling")
  tab.click("Undo")
  expect book(tab) == ["duck → 2 ducks"] and field(tab) == "pig, cat, pig"
}

test "undoing an emptied row brings it back, and leaves the spell alone" {
  tab = open_tab("/field?spell=d-dd&row=pcp")
  tab.press("h")
  tab.click("Empty the row")
  tab.click("Undo")
  expect book(tab) == ["duck, hen → 2 ducks"] and field(tab) == "pig, cat, pig"
}

type Step =
  | write
  | erase
  | next_side
  | add
  | remove
  | clear
  | borrow
  | grow_row
  | shrink_row
  | empty_row
  | undo
  | redo

fn take_step(tab: BrowserTab, step: Step) {
  match step {
    :write => tab.press("p")
    :erase => tab.press("backspace")
    :next_side => tab.press("right")
    :add => tab.press("n")
    :remove => tab.click("Remove charm 1")
    :clear => tab.click("Clear")
    :borrow => tab.click("Six geese a-doubling")
    :grow_row => tab.click("Add cat to the row")
    :shrink_row => if field(tab) != "nobody" { tab.click("Erase from the row") }
    :empty_row => if field(tab) != "nobody" { tab.click("Empty the row") }
    :undo => tab.press("ctrl+z")
    :redo => tab.press("ctrl+shift+z")
  }
}

// All that a player can make in the open field.
fn work(tab: BrowserTab) -> List<Text> { book(tab) + [field(tab)] }

test "Undo and Redo go through just the spells and rows that have been on screen, in order" {
  set_time_limit(120s)
  var dice = random.new(each(1, 2, 3))
  tab = open_tab("/field?spell=d-h&row=dd")
  var seen = Seen { works: [work(tab)] }
  for _ in 0..80 {
    step = Step.all[dice.below(Step.all.size)]
    take_step(tab, step)
    match step {
      :undo => seen.undo()
      :redo => seen.redo()
      else => seen.note(work(tab))
    }

    expect work(tab) == seen.now()
    seen.expect_buttons(tab)
  }

  for earlier in reverse seen.works[..seen.at] {
    take_step(tab, :undo)
    expect work(tab) == earlier
  }

  tab.reload()
  expect work(tab) == seen.works[0]
}

test "a button that changes nothing doesn't cost the work that Redo would bring back" {
  tab = open_tab("/puzzles/moose")
  tab.press("d")
  tab.press("ctrl+z")
  tab.press("right")
  tab.click("Start over")
  tab.press("ctrl+shift+z")
  expect book(tab) == ["moose, duck → 3 geese", "goose → 2 ducks"]
}
