// What the setter's stage plays, and what stops it.
import test_tabs { BrowserTab, css, open_tab, wait }
import ../helpers { SilentSpeaker, field, headline, marks }
import ../speaker { Speaker }
import ./filling { set_hens_first, set_puzzle }

with test_tabs, Speaker = SilentSpeaker {}

fn is_playing(tab: BrowserTab) -> Bool { tab.is_visible("Pause") and tab.value("Step") != "0" }

fn reader(tab: BrowserTab) -> Text { tab.texts(css(".voices [aria-selected=true]")).join("") }

test "the words and the par leave a parade playing, and the barn, readers and rows stop it" {
  set_time_limit(120s)
  tab = set_puzzle("dh-hd", "ddddddhhhhhh")
  tab.click("Cast the spell")
  wait(2s)
  for name in ["Title", "Request", "Par"] {
    tab.type(name, "3")
    expect is_playing(tab)
  }

  for (change, steps) in [("Add a barn", 36), ("Pip reads too", 36), ("Erase from the row", 30)] {
    expect is_playing(tab)
    tab.click(change)
    wait(2s)
    expect tab.is_visible("Step 0 of {steps}") and not tab.is_visible("Pause")
    tab.click("Cast the spell")
    wait(2s)
  }
}

test "picking a test keeps the reader, even if it's marked as failing for another" {
  set_time_limit(120s)
  tab = set_hens_first()
  tab.click("Bram reads too")
  expect reader(tab) == "The wizard"
  tab.click("Cast the spell")
  expect reader(tab) == "Bram"

  tab.click("The wizard")
  tab.click(css(".trial .label", text: "2"))
  expect tab.count(css(".trial[aria-pressed=true] [aria-label='Bram fails']")) == 1
  wait(10s)
  expect reader(tab) == "The wizard" and field(tab) == "hen, 2 ducks" and headline(tab) == "Ta-da!"
}
