import test_tabs { BrowserTab, css, open_tab }
import ../helpers {
  SilentSpeaker, banner, book, cast, cast_to_the_end, field, marks, status, trial_rows, write,
}
import ../rules/challenges { Challenge, challenge, past_the_limits }
import ../rules/puzzles { Puzzle }
import ../rules/readers { Reader }
import ../speaker { Speaker }
import ./samples { from_friends, hens_first, hens_first_link, old_hens_first_link, path }

with test_tabs, Speaker = SilentSpeaker {}

test "a friend's puzzle has a blank book, all seven animals, the setter's par and no hint" {
  tab = open_tab(path(hens_first(4)))
  expect tab.texts(css(".brief .words")) == ["Hens first", "Put the hens on the left."]
  expect tab.title() == "Hens first · Too Many Ducks"
  expect book(tab) == ["nobody → nobody"] and tab.count(css(".tray [data-animal]")) == 7
  expect tab.texts(css(".par")) == ["The setter’s par: 1"] and tab.count(css("#hint")) == 0
  expect status(tab) == "The spell has to work on these 2 rows, and on 28 more in the barn."
  expect trial_rows(tab, 1) == ["duck, hen, duck, hen", "2 hens, 2 ducks"]
  expect trial_rows(tab, 2) == ["2 ducks, hen", "hen, 2 ducks"] and tab.count(css(".trial")) == 2
}

test "a friend's puzzle has a barn, rosettes and a best spell, and isn't one of the sixteen" {
  tab = open_tab(old_hens_first_link)
  cast(tab, "dhdh-hhdd.ddh-hdd")
  expect status(tab) == "Not yet. The spell goes wrong on a row from the barn."
  expect marks(tab, 1) + marks(tab, 2) == ["The wizard passes", "The wizard passes"]
  expect trial_rows(tab, 3) == ["duck, hen", "hen, duck"] and marks(tab, 3) == ["The wizard fails"]

  cast_to_the_end(tab, "ddh-hdd.dh-hd")
  expect banner(tab) == ["The spell holds!", "2 charms. Do it in 1 for a gold rosette."]
  expect tab.count(css(".victory [aria-label='blue rosette']")) == 1
  cast_to_the_end(tab, "dh-hd")
  expect banner(tab) == ["The spell holds!", "1 charm. That’s the setter’s par."]
  expect tab.count(css(".victory [aria-label='gold rosette']")) == 1
  expect status(tab) == "All 30 rows came out right." and tab.count(css(".victory a")) == 0

  tab.click("Clear")
  tab.reload()
  expect book(tab) == ["nobody → nobody"] and tab.texts(css("#best-size")) == ["1 charm"]
  expect tab.texts(css(".tally")) == ["0/16"]
  expect from_friends(tab) == ["Hens first, 30 tests, par 1, gold rosette"]
}

test "gold goes by the link's par, whatever the setter's own spell was" {
  tab = open_tab(hens_first_link(2))
  expect tab.texts(css(".par")) == ["The setter’s par: 2"]
  for (spell, words, rosette) in [
    ("dddh-hddd.ddh-hdd.dh-hd", "3 charms. Do it in 2 for a gold rosette.", "blue rosette"),
    ("ddh-hdd.dh-hd", "2 charms. That’s the setter’s par.", "gold rosette"),
    ("dh-hd", "1 charm. That beats the setter’s par of 2!", "gold rosette"),
  ] {
    cast_to_the_end(tab, spell)
    expect banner(tab) == ["The spell holds!", words]
    expect tab.name_of(css(".victory .prize svg")) == rosette
    expect from_friends(tab) == ["Hens first, 30 tests, par 2, {rosette}"]
  }
}

test "one row with no barn is spoken of as one, and the setter's par can be beaten" {
  tab = open_tab(path(Challenge { ..challenge("dp-d"), par: 2, readers: Reader.all }))
  expect status(tab) == "The spell has to work on this row." and tab.count(css(".habit")) == 3
  cast_to_the_end(tab, "dp-d.pp-.h-h")
  expect status(tab) == "Not yet. The spell goes wrong on row 1 when Bram reads it."
  expect field(tab) == "duck, pig"
  cast_to_the_end(tab, "p-")
  expect status(tab) == "The row came out right, whoever read the spell."
  expect banner(tab) == ["The spell holds!", "1 charm. That beats the setter’s par of 2!"]
}

test "a friend's puzzle never brings the ending" {
  tab = open_tab(path(hens_first(4)))
  counts = Puzzle.all.map(puzzle => "\"{puzzle.name}\": 12").join(", ")
  tab.store(:local, "progress", "\{\"fewest_charms\": \{{counts}}}")
  cast_to_the_end(tab, "dh-hd")
  expect banner(tab)[0] == "The spell holds!" and tab.texts(css(".tally")) == ["16/16"]
}

test "two tabs on a friend's puzzle show one spell, and neither spoils the other's gold" {
  (first, second) = (open_tab(path(hens_first(4))), open_tab(path(hens_first(4))))
  cast_to_the_end(first, "dh-hd")
  expect book(second) == ["duck, hen → hen, duck"]
  cast_to_the_end(second, "ddh-hdd.dh-hd")
  expect book(first).size == 2 and first.texts(css("#best-size")) == ["1 charm"]
  first.click("Undo")
  expect book(second) == ["2 ducks, hen → hen, 2 ducks", "duck, hen → hen"]
}

test "a link that's cut short opens no puzzle, saves nothing, and says so" {
  set_time_limit(120s)
  link = path(hens_first(4))
  tab = open_tab("/puzzles/sent")
  for size in "/puzzles/sent".size..link.size {
    tab.visit(link[..size])
    expect tab.texts(css("h1")) == ["This puzzle link is broken"]
  }

  expect tab.stored_keys(:local) == []
}

test "so does one that's past the limits" {
  tab = open_tab("/puzzles/sent#%ff%")
  for sent in past_the_limits() {
    expect tab.texts(css("h1")) == ["This puzzle link is broken"]
    tab.visit(path(sent))
  }

  expect tab.count(css(".spellbook")) == 0 and tab.stored_keys(:local) == []
}
