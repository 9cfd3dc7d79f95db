import test_tabs { css, open_tab }
import ./helpers { book, cast }

with test_tabs

test "the busiest puzzle fits a small phone" {
  tab = open_tab("/puzzles/reversal")
  tab.resize(340, 700)
  cast(tab, "dhgm-cccc")
  expect not tab.overflows_horizontally(css("html"))
  expect not tab.overflows_horizontally(css("#charm-0-find"))
}

test "random clicks and keys never break the page" {
  set_time_limit(120s)
  open_tab(each("/", "/puzzles/queue")).run_random_steps(80)
}

test "the help gives the rules, and the book takes keys again once it's closed" {
  tab = open_tab("/")
  tab.click("How to play")
  expect tab.has_text(css("dialog"), "passes 120 animals, or needs more than 400 steps")
  tab.press("d")
  tab.press("escape")
  tab.press("h")
  expect tab.count(css("dialog")) == 0 and book(tab) == ["hen → nobody"]
}

test "the book takes keys as soon as a puzzle is picked from the menu" {
  tab = open_tab("/")
  tab.click("Puzzles")
  tab.click(css("dialog a[href$=sorting]"))
  tab.press("h")
  expect book(tab) == ["hen → nobody"]
}
