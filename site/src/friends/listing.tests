import json
import test_tabs { css, open_tab }
import ../copier { Copier }
import ../helpers { RefusingCopier, SilentSpeaker, book, cast, status }
import ../rules/challenge_codes
import ../rules/challenges { Challenge }
import ../speaker { Speaker }
import ./samples {
  copied_path, from_friends, hens_first, hens_first_link, old_hens_first_link, path,
}

with test_tabs, Speaker = SilentSpeaker {}

test "puzzles are listed once each, latest arrival first, and share nothing under one title" {
  tab = open_tab("/")
  expect from_friends(tab) == []
  tab.visit(path(hens_first(4)))
  cast(tab, "dh-hd")

  tab.visit(path(hens_first(5)))
  expect book(tab) == ["nobody → nobody"] and tab.count(css("#best-size")) == 0
  both: List<Text> = ["Hens first, 62 tests, par 1", "Hens first, 30 tests, par 1, gold rosette"]
  expect from_friends(tab) == both

  tab.visit(path(hens_first(4)))
  tab.reload()
  expect book(tab) == ["duck, hen → hen, duck"] and from_friends(tab) == both
}

test "another par makes another puzzle, and the list tells them apart" {
  tab = open_tab(old_hens_first_link)
  cast(tab, "dh-hd")
  expect tab.texts(css("#best-size")) == ["1 charm"]

  tab.visit(hens_first_link(2))
  expect book(tab) == ["nobody → nobody"] and tab.count(css("#best-size")) == 0
  expect from_friends(tab)
    == ["Hens first, 30 tests, par 2", "Hens first, 30 tests, par 1, gold rosette"]
}

test "going from one friend's puzzle to another takes no spell, verdict or Undo along" {
  tab = open_tab(path(hens_first(4)))
  tab.visit(path(hens_first(5)))
  cast(tab, "dh-hd")
  tab.click("Puzzles")
  tab.click(css(".friends li:nth-child(2) a"))
  expect status(tab) == "The spell has to work on these 2 rows, and on 28 more in the barn."
  expect book(tab) == ["nobody → nobody"] and tab.is_disabled("Undo")
  tab.press("p")
  expect book(tab) == ["pig → nobody"]

  tab.back()
  expect book(tab) == ["duck, hen → hen, duck"]
  expect from_friends(tab)
    == ["Hens first, 62 tests, par 1, gold rosette", "Hens first, 30 tests, par 1"]
}

test "a puzzle's link can be copied again, from the puzzle and from the list" {
  other = Challenge { ..hens_first(2), title: "Other" }
  tab = open_tab(path(other))
  tab.visit(path(hens_first(4)))
  tab.click("Copy puzzle link")
  expect copied_path(tab) == path(hens_first(4))
  tab.click("Puzzles")
  tab.click("Copy the link to Other")
  expect copied_path(tab) == path(other)
}

test "a link that the browser won't copy is shown" with Copier = RefusingCopier {} {
  tab = open_tab(path(hens_first(4)))
  tab.click("Copy puzzle link")
  expect tab.value(css("dialog input")) == "https://page.test{path(hens_first(4))}"
  tab.click("Done")
  expect tab.count(css("dialog")) == 0
}

test "puzzles that arrive in two tabs are listed in both" {
  (first, second) = (open_tab("/"), open_tab(path(hens_first(3))))
  first.visit(path(hens_first(4)))
  second.visit(path(hens_first(5)))
  for tab in [first, second] {
    expect from_friends(tab) == [
      "Hens first, 62 tests, par 1",
      "Hens first, 30 tests, par 1",
      "Hens first, 15 tests, par 1",
    ]
  }
}

fn code(sent: Challenge) -> Text { challenge_codes.write(sent) }

test "a puzzle that's damaged in storage spoils no other" {
  tab = open_tab(path(hens_first(4)))
  expect tab.stored(:local, "from_friends/{code(hens_first(4))}") == "1"
  tab.store(:local, "from_friends", `{"codes":["nonsense"]}`)
  tab.store(:local, "from_friends/nonsense", "2")
  expect from_friends(tab) == ["Hens first, 30 tests, par 1"]

  tab.store(:local, "from_friends/{code(hens_first(3))}", each("", "-1", "9223372036854775807"))
  tab.visit(path(hens_first(5)))
  expect from_friends(tab)
    == ["Hens first, 62 tests, par 1", "Hens first, 30 tests, par 1", "Hens first, 15 tests, par 1"]
}

test "a list that an earlier version saved keeps its order, below the puzzles that come later" {
  tab = open_tab("/")
  codes = [3, 4, 2].map(par => code(Challenge { ..hens_first(4), par }))
  tab.store(:local, "from_friends", "\{\"codes\":{json.encode(codes)}}")
  expect from_friends(tab) == [3, 4, 2].map(par => "Hens first, 30 tests, par {par}")

  for par in [1, 2, 5] { tab.visit(hens_first_link(par)) }
  expect from_friends(tab) == [5, 1, 3, 4, 2].map(par => "Hens first, 30 tests, par {par}")
}

test "a win on a puzzle from an earlier version's list neither moves it nor changes that list" {
  [a, b, c] =
    ["A", "B", "C"].map(title => Challenge { ..hens_first(4), title }) else panic("there are three")
  old_list = "\{\"codes\":{json.encode([code(a), code(b)])}}"
  tab = open_tab("/")
  tab.store(:local, "from_friends", old_list)
  tab.visit(path(c))
  tab.visit(path(b))
  cast(tab, "dh-hd")
  expect from_friends(tab)
    == ["C, 30 tests, par 1", "A, 30 tests, par 1", "B, 30 tests, par 1, gold rosette"]
  expect tab.stored(:local, "from_friends") == old_list
}

test "a win lists its puzzle, if the saved list has lost it" {
  tab = open_tab(path(hens_first(4)))
  is_heard = each(true, false)
  for key in tab.stored_keys(:local) { tab.store(:local, key, none, is_heard: is_heard) }
  expect from_friends(open_tab("/")) == []

  cast(tab, "dh-hd")
  tab.close()
  expect from_friends(open_tab("/")) == ["Hens first, 30 tests, par 1, gold rosette"]
}

test "a puzzle that can't be saved gets a warning, and a win saves it once there's room" {
  tab = open_tab(path(hens_first(3)))
  tab.set_storage_full(true)
  tab.visit(path(hens_first(4)))
  expect tab.has_text(css("#notices"), "Your changes couldn't be saved on this device.")
  expect from_friends(tab) == ["Hens first, 30 tests, par 1", "Hens first, 15 tests, par 1"]

  tab.set_storage_full(false)
  cast(tab, "dh-hd")
  expect from_friends(open_tab("/"))
    == ["Hens first, 30 tests, par 1, gold rosette", "Hens first, 15 tests, par 1"]
}
