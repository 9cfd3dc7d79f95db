import test_tabs { BrowserTab, css, open_tab }
import ../friends/samples { copied_path, hens_first, path }
import ../helpers { SilentSpeaker, book, write }
import ../rules/challenges { Challenge }
import ../speaker { Speaker }
import ./filling { hens_first_draft, rows_on_show }

with test_tabs, Speaker = SilentSpeaker {}

test "Undo in a row takes back the row's edit, and then the spell's" {
  set_time_limit(120s)
  tab = hens_first_draft()
  tab.click(css("#row-0"))
  tab.press("p")
  tab.press("ctrl+z")
  expect rows_on_show(tab)[0] == "duck, hen, duck, hen" and book(tab) == ["duck, hen → hen, duck"]
  tab.press("ctrl+shift+z")
  expect rows_on_show(tab)[0] == "duck, hen, duck, hen, pig"
  tab.press("ctrl+z")
  tab.press("ctrl+z")
  expect rows_on_show(tab)[0] == "duck, hen, duck, hen" and book(tab) == ["duck, hen → hen"]
}

test "Undo brings back a removed row and its link, and leaves the title and the par" {
  set_time_limit(120s)
  tab = hens_first_draft()
  tab.click("Cast the spell")
  tab.click("Remove row 1")
  expect not tab.is_visible("Copy puzzle link")
  tab.type("Par", "3")
  tab.type("Title", "Hens left")
  tab.click("Undo")
  expect rows_on_show(tab) == ["duck, hen, duck, hen", "2 ducks, hen"]
  expect book(tab) == ["duck, hen → hen, duck"]
  tab.click("Copy puzzle link")
  expect copied_path(tab) == path(Challenge { ..hens_first(4), title: "Hens left", par: 3 })
}
