import random
import test_tabs { BrowserTab, css, open_tab }
import ../friends/samples { copied_path, hens_first, path }
import ../helpers { SilentSpeaker, book, headline, write }
import ../rules/challenges { Challenge }
import ../seen { Seen }
import ../speaker { Speaker }
import ./filling { kinds, rows_on_show, set_hens_first, set_puzzle }

with test_tabs, Speaker = SilentSpeaker {}

test "Undo in a row takes back the row's edit, and then the spell's" {
  set_time_limit(120s)
  tab = set_hens_first()
  tab.click(css("#row-0"))
  tab.press("p")
  tab.press("ctrl+z")
  expect rows_on_show(tab)[0] == "duck, hen, duck, hen" and book(tab) == ["duck, hen → hen, duck"]
  tab.press("ctrl+shift+z")
  expect rows_on_show(tab)[0] == "duck, hen, duck, hen, pig"
  tab.press("ctrl+z")
  tab.press("ctrl+z")
  expect rows_on_show(tab)[0] == "duck, hen, duck, hen" and book(tab) == ["duck, hen → hen"]
}

test "Undo brings back a removed row and its link, and leaves the title and the par" {
  set_time_limit(120s)
  tab = set_hens_first()
  tab.click("Cast the spell")
  tab.click("Remove row 1")
  expect not tab.is_visible("Copy puzzle link")
  tab.type("Par", "3")
  tab.type("Title", "Hens left")
  tab.click("Undo")
  expect rows_on_show(tab) == ["duck, hen, duck, hen", "2 ducks, hen"]
  expect book(tab) == ["duck, hen → hen, duck"]
  tab.click("Copy puzzle link")
  expect copied_path(tab) == path(Challenge { ..hens_first(4), title: "Hens left", par: 3 })
}

test "Clear leaves the rows alone, and the tray writes in the last row once a new one is undone" {
  set_time_limit(120s)
  tab = set_hens_first()
  tab.click("Clear")
  expect rows_on_show(tab) == ["duck, hen, duck, hen", "2 ducks, hen"]
  expect tab.count(css(".request")) == 0 and headline(tab) == "Ready when you are."
  tab.click("Undo")
  expect book(tab) == ["duck, hen → hen, duck"]
  expect tab.name_of(css(".request .lineup")) == "2 hens, 2 ducks"

  for button in ["Add a row", "Undo", "Add pig to the row"] { tab.click(button) }
  expect rows_on_show(tab) == ["duck, hen, duck, hen", "2 ducks, hen, pig"]
  expect book(tab) == ["duck, hen → hen, duck"]
}

test "a hidden tab takes back another's edits one at a time, and they don't move its cursor" {
  set_time_limit(120s)
  (idle, busy) = (set_puzzle("dh-hd", "d"), open_tab("/puzzles/new"))
  idle.hide()
  for button in ["Add pig to the row", "Add a row", "Add cat to the row"] { busy.click(button) }
  idle.show()
  expect idle.attribute(css("#charm-0-make"), "aria-pressed") == "true"
  for rows in ["duck, pig; nobody", "duck, pig", "duck"] {
    idle.click("Undo")
    expect rows_on_show(busy).join("; ") == rows and book(busy) == ["duck, hen → hen, duck"]
  }
}

test "an edit to the spell or the rows doesn't overwrite a change to the other that's unheard" {
  set_time_limit(120s)
  (button, spell, row) = each(
    ("Add pig to the row", "cat → rat", "pig"),
    ("Add pig to the charm", "pig → nobody", "hen"),
  )
  tab = open_tab("/puzzles/new")
  tab.store(:local, "puzzle_draft", `{"spell":"c-r","plan":{"shown":[["hen"]]}}`, is_heard: false)
  tab.click(button)
  expect book(tab) == [spell] and rows_on_show(tab) == [row]
}

type Step =
  | write_in_charm
  | add_charm
  | clear
  | type_in_row
  | pick_for_row
  | erase_from_row
  | add_row
  | remove_row
  | change_the_rest
  | undo
  | redo

fn take_step(tab: BrowserTab, step: Step, edit dice: random.Rng) {
  row = dice.below(tab.count(css(".animals")))
  match step {
    :write_in_charm => tab.click("Add goose to the charm")
    :add_charm => tab.press("n")
    :clear => tab.click("Clear")
    :type_in_row => tab.press_in(css("#row-{row}"), "p")
    :pick_for_row => tab.click("Add cat to the row")
    :erase_from_row => tab.press_in(css("#row-{row}"), "backspace")
    :add_row => if tab.is_enabled("Add a row") { tab.click("Add a row") }
    :remove_row => if tab.is_enabled("Remove row 1") { tab.click("Remove row {row + 1}") }
    :change_the_rest => change_the_rest(tab, 1 + dice.below(12))
    :undo => tab.press("ctrl+z")
    :redo => tab.press("ctrl+shift+z")
  }
}

fn change_the_rest(tab: BrowserTab, number: Int) {
  for field in ["Title", "Request", "Par"] { tab.type(field, "{number}") }
  tab.click("Pip reads too")
  tab.click("Let hens follow")
}

// What Undo covers.
fn work(tab: BrowserTab) -> List<Text> { book(tab) + rows_on_show(tab) }

// What it leaves alone.
fn rest(tab: BrowserTab) -> Text {
  fields = ["Title", "Request", "Par"].map(field => tab.value(field)).join(", ")
  "{fields}, {tab.is_checked("Pip reads too")}, {kinds(tab).size}"
}

test "Undo and Redo go through each edit to the spell or the rows, from any tab, and no other" {
  set_time_limit(180s)
  var dice = random.new(each(1, 2, 3))
  first = open_tab("/puzzles/new")
  first.click("Add a barn")
  tabs = [first, open_tab("/puzzles/new")]
  var seen = List.filled(2, Seen { works: [work(first)] })
  steps: List<Step> = Step.all + [Step.undo, Step.undo, Step.redo]
  for _ in 0..50 {
    (busy, step) = (dice.below(2), steps[dice.below(steps.size)])
    before = rest(tabs[busy])
    take_step(tabs[busy], step, edit dice)
    match step {
      :undo => seen[busy].undo()
      :redo => seen[busy].redo()
      else => seen[busy].note(work(tabs[busy]))
    }

    expected = seen[busy].now()
    seen[1 - busy].note(expected)
    for index, tab in tabs {
      expect work(tab) == expected
      seen[index].expect_buttons(tab)
    }

    if step != :change_the_rest { expect rest(tabs[busy]) == before }
  }

  last = work(first)
  first.reload()
  expect work(first) == last
}
