// Ways for a page test to fill in the setter's screen.
import test_tabs { BrowserTab, css, open_tab }
import ../helpers { write }
import ../rules/animals { Animal, row }

// Replaces the rows on show with these, which have spaces between them.
pub fn show_rows(tab: BrowserTab, rows: Str) {
  while tab.is_enabled("Remove row 1") { tab.click("Remove row 1") }
  while tab.is_enabled("Erase from the row") { tab.click("Erase from the row") }
  for index, letters in rows.split(' ').list() {
    if index > 0 { tab.click("Add a row") }
    for animal in row(letters) { tab.click("Add {animal.name} to the row") }
  }
}

pub fn add_barn(tab: BrowserTab, beginning: Str, kinds: Str, following: Int) {
  tab.click("Add a barn")
  for place, animal in row(beginning) {
    tab.type("Animal {place + 1} of the beginning", animal.name)
  }

  for kind in row(kinds) { tab.click("Let {kind.plural} follow") }
  tab.type("How many may follow", "{following}")
}

pub fn test_count(tab: BrowserTab) -> Text { tab.texts(css(".barn .count")).join("") }

pub fn chosen_par(tab: BrowserTab) -> Text {
  tab.texts(css("[aria-label=Par] option[value='{tab.value("Par")}']")).join("")
}

pub fn rows_on_show(tab: BrowserTab) -> List<Text> {
  List.filled_by(tab.count(css(".animals")), index => tab.name_of(css("#row-{index} .lineup")))
}

pub fn kinds(tab: BrowserTab) -> List<Animal> {
  Animal.all.filter(kind => tab.attribute("Let {kind.plural} follow", "aria-pressed") == "true")
}

// Starts to set a puzzle with no barn, which has the words of "Hens first".
pub fn set_puzzle(spell: Str, rows: Str) -> BrowserTab {
  tab = open_tab("/puzzles/new")
  tab.type("Title", "Hens first")
  tab.type("Request", "Put the hens on the left.")
  show_rows(tab, rows)
  write(tab, spell)
  tab
}

pub fn set_hens_first() -> BrowserTab {
  tab = set_puzzle("dh-hd", "dhdh ddh")
  add_barn(tab, "", "dh", 4)
  tab
}
