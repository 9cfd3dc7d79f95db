// What's in sight while a parade is followed, and while a spell is written.
import test_tabs { BoundingBox, BrowserTab, css, open_blank_tab }
import ./helpers { SilentSpeaker }
import ./rules/solutions { solution }
import ./speaker { Speaker }

with test_tabs, Speaker = SilentSpeaker {}

fn open_sized(size: (Int, Int), address: Str, about_face: Str = "") -> BrowserTab {
  tab = open_blank_tab()
  tab.resize(size.0, size.1)
  tab.store(:local, "progress", `{"spells": {"reversal": "?"}}`.replace("?", about_face))
  tab.visit(address)
  tab
}

// A browser scrolls by whole pixels, so an edge may be out by a part of one.
fn is_between(box: BoundingBox, top: F64, bottom: F64) -> Bool {
  box.y > top - 1.0 and box.y + box.height < bottom + 1.0
}

// The numbers, from 1, of the matches that are wholly in the window and clear of the book's header
// and tray.
fn in_sight(tab: BrowserTab, size: (Int, Int), selector: Str) -> List<Int> {
  header = tab.bounding_box(css(".spellbook > header"))
  top = max(0.0, header.y + header.height)
  bottom = min(F64(size.1), tab.bounding_box(css(".spellbook > footer")).y)

  var numbers = List<Int>()
  for index, box in tab.bounding_boxes(css(selector)) {
    if is_between(box, top, bottom) { numbers.push(index + 1) }
  }

  numbers
}

fn stage(tab: BrowserTab) -> BoundingBox { tab.bounding_box(css("#theater")) }

fn cursor(tab: BrowserTab) -> Text? { tab.attribute(css(".slot[aria-pressed=true]"), "id") }

test "on a laptop, the charm that Bram is reading is in sight with four others" {
  size = each((1366, 650), (1280, 800))
  tab = open_sized(size, "/puzzles/reversal", about_face: solution(:reversal))
  tab.click("Charm 1 makes cat")
  tab.click("Cast the spell")
  place = stage(tab)
  expect is_between(place, 0.0, F64(size.1))

  for (step, charm) in [(0, 7), (3, 5), (11, 2), (16, 9)] {
    while tab.value("Step") != "{step}" { tab.click("Step forward") }
    seen = in_sight(tab, size, ".charm")
    expect tab.is_visible("Bram reads charm {charm}")
    expect seen.has(charm) and seen.size >= 5
    expect stage(tab) == place and cursor(tab) == "charm-0-make"
  }
}
