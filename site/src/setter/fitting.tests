// The largest puzzle is set and played, on a laptop and on a phone.
import test_tabs { css, open_tab }
import ../friends/samples { copied_path }
import ../helpers { SilentSpeaker, cast, status }
import ../sight { are_inside, is_inside, open_sized, window }
import ../speaker { Speaker }
import ./filling { add_barn, set_hens_first, show_rows }

with test_tabs, Speaker = SilentSpeaker {}

// Whoever reads it, it turns each pig into three moose, and takes 31 steps over it.
const spell = "p-ddd.d-cccc.c-h.h-r.rrrr-m"

test "the largest puzzle can be set and played, with each verdict in sight" {
  set_time_limit(180s)
  size = each((1366, 650), (340, 700))
  tab = open_sized(size, "/puzzles/new")
  tab.type("Title", "W".repeat(40))
  tab.type("Request", "W".repeat(200))
  for name in ["Pip", "Marigold", "Bram"] { tab.click("{name} reads too") }
  show_rows(tab, "{"pg".repeat(6)} {"gp".repeat(6)} {"g".repeat(12)} p")
  add_barn(tab, "pp", "gp", 6)
  tab.type("Par", "12")
  cast(tab, spell)
  expect are_inside(tab, "#theater, #verdict", window(size))
  expect not tab.overflows_horizontally(css("html, .brief, .plan, #all-trials"))
  tab.click("Copy puzzle link")

  tab.visit(copied_path(tab))
  cast(tab, spell)
  expect status(tab) == "All 131 rows came out right, whoever read the spell."
  expect not tab.overflows_horizontally(css("html, .brief"))
  expect are_inside(tab, "#theater", window(size))
  if size.0 == 1366 {
    expect are_inside(tab, "#verdict", window(size))
    pages = tab.bounding_box(css(".pages"))
    expect pages.height >= 5.0 * tab.bounding_box(css("#charm-0")).height
    expect are_inside(tab, ".pages, .par", window(size))
  }

  tab.click("Puzzles")
  expect not tab.overflows_horizontally(css("dialog"))
}

test "on a laptop, the setter's words and apprentices are all in sight" {
  set_time_limit(120s)
  tab = open_tab("/puzzles/new")
  tab.resize(1366, 650)
  (brief, last) = (tab.bounding_box(css(".brief")), tab.bounding_box(css(".apprentices")))
  expect last.y + last.height <= brief.y + brief.height
}

test "par can be chosen on a laptop and a phone, and a par that's too low is refused in sight" {
  set_time_limit(120s)
  size = each((1366, 650), (340, 700))
  tab = open_sized(size, "/puzzles/new")
  tab.type("Title", "Ducks")
  tab.type("Request", "W".repeat(200))
  expect is_inside(tab.bounding_box("Par"), window(size))
  tab.type("Par", "1")
  show_rows(tab, "p")
  cast(tab, spell)
  expect tab.has_text(css("#verdict"), "Par is 1, but your spell has 5 charms.")
  expect are_inside(tab, "#theater, #verdict", window(size))
  expect not tab.overflows_horizontally(css("html, .brief"))
  if size.0 == 1366 { expect is_inside(tab.bounding_box("Par"), window(size)) }
}

test "random clicks and keys never break the setter's screen" {
  set_time_limit(120s)
  set_hens_first().run_random_steps(80)
}
