import test_tabs { css, open_tab }
import ../helpers { SilentSpeaker, book, write }
import ../speaker { Speaker }
import ./filling {
  add_barn, chosen_par, kinds, rows_on_show, set_hens_first, set_puzzle, show_rows, test_count,
}

with test_tabs, Speaker = SilentSpeaker {}

test "Set a puzzle is in the menu, and starts blank, with all seven animals" {
  tab = open_tab("/")
  tab.click("Puzzles")
  tab.click("Set a puzzle")
  expect tab.texts(css("h1")) == ["Set a puzzle"] and tab.count(css("dialog")) == 0
  expect book(tab) == ["nobody → nobody"] and tab.count(css(".spellbook .tray [data-animal]")) == 7
  expect rows_on_show(tab) == ["nobody"] and test_count(tab) == "1 test in all."
}

test "tests are counted as they're chosen, and the draft survives a reload" {
  tab = set_hens_first()
  expect test_count(tab) == "30 tests in all."
  tab.type("How many may follow", "7")
  expect test_count(tab) == "254 tests are too many. A puzzle can have 150 at most."
  tab.type("How many may follow", "6")
  tab.click("Marigold reads too")

  tab.reload()
  expect test_count(tab) == "126 tests in all." and book(tab) == ["duck, hen → hen, duck"]
  expect tab.value("Title") == "Hens first" and tab.value("Request") == "Put the hens on the left."
  expect rows_on_show(tab) == ["duck, hen, duck, hen", "2 ducks, hen"]
  expect kinds(tab) == [:duck, :hen] and tab.value("How many may follow") == "6"
  expect tab.is_checked("Marigold reads too") and not tab.is_checked("Bram reads too")
}

test "the largest barn is counted, and one that's turned off keeps its choices" {
  tab = set_puzzle("d-", "d")
  add_barn(tab, "gc", "dhgmcrp", 10)
  expect test_count(tab).starts_with("329,554,458 tests are too many.")
  tab.click("Add a barn")
  expect test_count(tab) == "1 test in all."
  tab.click("Add a barn")
  tab.type("Animal 1 of the beginning", "nobody")
  tab.click("Let pigs follow")
  expect tab.value("Animal 1 of the beginning") == "cat" and kinds(tab).size == 6
  expect tab.value("Animal 2 of the beginning") == "nobody"
}

test "there are one to four rows, of up to twelve animals" {
  tab = set_puzzle("d-", "d h g {"p".repeat(13)}")
  expect rows_on_show(tab) == ["duck", "hen", "goose", "12 pigs"] and tab.is_disabled("Add a row")
  expect tab.is_visible("A row holds 12 animals at most.")

  tab.click("Row 3 has goose")
  tab.click("Remove row 1")
  tab.click("Add cat to the row")
  expect rows_on_show(tab) == ["hen", "goose, cat", "12 pigs"]
  show_rows(tab, "r")
  expect rows_on_show(tab) == ["rat"] and tab.is_disabled("Remove row 1")
}

test "keys go to the field or the row that has the focus, and not to the book" {
  tab = set_puzzle("dh-hd", "d")
  add_barn(tab, "", "", 3)
  for target in ["Title", "Request", "Par", "Animal 1 of the beginning", "How many may follow"] {
    for key in ["d", "h", "n", "backspace", "left", "g"] { tab.press_in(target, key) }
  }

  tab.click("Add a row")
  for key in ["backspace", "m", "c", "backspace", "p"] { tab.press(key) }
  expect rows_on_show(tab) == ["duck", "moose, pig"] and book(tab) == ["duck, hen → hen, duck"]
}

test "two tabs show one draft, and neither undoes the other's changes" {
  (first, second) = (set_puzzle("d-", "d h g"), open_tab("/puzzles/new"))
  second.type("Title", "Mine")
  first.click("Pip reads too")
  second.click("Bram reads too")
  show_rows(second, "c")
  first.click("Add pig to the row")
  write(second, "p-")
  for tab in [first, second] {
    expect tab.value("Title") == "Mine" and rows_on_show(tab) == ["cat, pig"]
    expect tab.is_checked("Pip reads too") and tab.is_checked("Bram reads too")
    expect book(tab) == ["pig → nobody"]
  }
}

test "the choice of par is kept in every tab, and Undo and Clear leave it alone" {
  (first, second) = (set_puzzle("dh-hd", "dh"), open_tab("/puzzles/new"))
  expect chosen_par(first) == "Same as my spell"
  expect first.texts(css("[aria-label=Par] option"))
    == [Text("Same as my spell")] + List.filled_by(12, index => "{index + 1}")

  second.type("Par", "7")
  first.click("Undo")
  expect book(second) == ["duck, hen → hen"] and chosen_par(first) == "7"
  second.click("Clear")
  first.reload()
  expect chosen_par(first) == "7" and chosen_par(second) == "7"

  first.type("Par", "Same as my spell")
  expect chosen_par(second) == "Same as my spell"
}

test "a draft from before par could be chosen opens whole, with the same par as its spell" {
  tab = open_tab("/")
  tab.store(
    :local,
    "puzzle_draft",
    `{"title":"Hens first","request":"Put the hens on the left.","spell":"dh-hd","plan":{"readers":["wizard"],"shown":[["duck","hen","duck","hen"],["duck","duck","hen"]],"has_barn":true,"barn":{"beginning":[],"kinds":["duck","hen"],"following":4}}}`,
  )
  tab.visit("/puzzles/new")
  expect chosen_par(tab) == "Same as my spell" and tab.value("Title") == "Hens first"
  expect test_count(tab) == "30 tests in all." and book(tab) == ["duck, hen → hen, duck"]
}

test "a draft that's damaged in storage gives way to a blank one" {
  tab = open_tab("/puzzles/new")
  tab.store(
    :local,
    "puzzle_draft",
    each(
      "[not json",
      `{"plan": {"shown": []}}`,
      `{"chosen_par": 13, "plan": {"shown": [["duck"]]}}`,
      `{"plan": {"has_barn": true, "barn": {"kinds": ["duck", "hen"], "following": 99}}}`,
    ),
  )
  tab.reload()
  expect rows_on_show(tab) == ["nobody"] and test_count(tab) == "1 test in all."
}
