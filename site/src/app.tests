import test_tabs { css, open_tab }
import ./helpers { write }

with test_tabs

test "the busiest puzzle fits a small phone" {
  tab = open_tab("/puzzles/reversal")
  tab.resize(340, 700)
  write(tab, "dhgm-cccc")
  tab.click("Cast the spell")
  expect not tab.overflows_horizontally(css("html"))
  expect not tab.overflows_horizontally(css("#charm-0-find"))
}

test "random clicks and keys never break the page" {
  set_time_limit(120s)
  open_tab(each("/", "/puzzles/queue")).run_random_steps(80)
}
