import test_tabs { css, open_tab }

test "every animal is drawn" with test_tabs {
  tab = open_tab("/")
  expect tab.count(css(".creature")) == 7
  expect tab.attribute(css(".lineup"), "aria-label") == "duck, hen, goose, moose, cat, rat, pig"
}
