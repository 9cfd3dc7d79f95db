// What's in sight while a parade is followed, and while a spell is written.
import random
import test_tabs { BoundingBox, BrowserTab, css, wait }
import ./helpers { SilentSpeaker, book, status, write }
import ./rules/puzzles { Puzzle }
import ./rules/solutions { solution }
import ./sight { are_inside, is_inside, open_sized, window }
import ./speaker { Speaker }

with test_tabs, Speaker = SilentSpeaker {}

// Saved progress, with this spell in the book of About face.
fn about_face(spell: Str) -> Text { `{"spells": {"reversal": "?"}}`.replace("?", spell) }

// The part of the window that's between these heights.
fn band(size: (Int, Int), top: F64, bottom: F64) -> BoundingBox {
  BoundingBox { ..window(size), y: top, height: bottom - top }
}

// The numbers, from 1, of the matches that are wholly in the window and clear of the book's header
// and tray.
fn in_sight(tab: BrowserTab, size: (Int, Int), selector: Str) -> List<Int> {
  header = tab.bounding_box(css(".spellbook > header"))
  top = max(0.0, header.y + header.height)
  bottom = min(F64(size.1), tab.bounding_box(css(".spellbook > footer")).y)

  var numbers = List<Int>()
  for index, box in tab.bounding_boxes(css(selector)) {
    if is_inside(box, band(size, top, bottom)) { numbers.push(index + 1) }
  }

  numbers
}

fn stage(tab: BrowserTab) -> BoundingBox { tab.bounding_box(css("#theater")) }

fn cursor(tab: BrowserTab) -> Text? { tab.attribute(css(".slot[aria-pressed=true]"), "id") }

test "on a laptop, the charm that Bram is reading is in sight with four others" {
  set_time_limit(120s)
  size = each((1366, 650), (1280, 800))
  tab = open_sized(size, "/puzzles/reversal", progress: about_face(solution(:reversal)))
  tab.click("Charm 1 makes cat")
  tab.click("Cast the spell")
  place = stage(tab)
  expect is_inside(place, window(size))

  for (step, charm) in [(0, 7), (3, 5), (11, 2), (16, 9)] {
    while tab.value("Step") != "{step}" { tab.click("Step forward") }
    seen = in_sight(tab, size, ".charm")
    expect tab.is_visible("Bram reads charm {charm}")
    expect seen.has(charm) and seen.size >= 5
    expect stage(tab) == place and cursor(tab) == "charm-0-make"
  }
}

// This wins About face. Its first three charms never apply, so its last one is read.
fn twelve_charms() -> Text { "rr-.rrr-.rrrr-." + solution(:reversal) }

// The link's unknown reader adds a warning, which leaves the book less room.
fn field_with(spell: Str) -> Text { "/field?spell={spell}&row=cddhdh&reader=nobody" }

fn expect_followed(tab: BrowserTab, size: (Int, Int), place: BoundingBox) {
  seen = in_sight(tab, size, ".charm")
  expect seen.size >= min(5, tab.count(css(".charm")))
  due = tab.texts(css(".due .ordinal")).filter_map(number => number.to_int())
  expect due.size == tab.count(css(".caption")) and due.all(number => seen.has(number))
  expect stage(tab) == place and is_inside(place, window(size))
  expect cursor(tab) == "charm-0-find"
  above_book = band(size, 0.0, tab.bounding_box(css(".spellbook")).y)
  expect is_inside(tab.bounding_box(css(".brief h1 + p")), above_book)
}

test "however a parade is played or wound, its charm is in sight, and nothing else moves" {
  set_time_limit(120s)
  size = each((1366, 650), (1280, 800))
  spell = each(twelve_charms(), Text("r-c.cd-dc.ch-hc.c-"))
  tab = open_sized(
    size,
    each(Text("/puzzles/reversal"), field_with(spell)),
    progress: about_face(spell),
  )
  tab.set_frame_rate(4)
  tab.scroll_by(css("#charm-0-find"), 0.0, 2000.0)
  tab.click("Cast the spell")
  place = stage(tab)
  while tab.is_enabled("Step forward") {
    expect_followed(tab, size, place)
    expect tab.is_focused("Cast the spell")
    wait(700ms)
  }

  for button in ["Step back", "Rewind", "Step forward", "Skip to the end", "Play"] {
    tab.click(button)
    expect_followed(tab, size, place)
  }

  width = tab.bounding_box("Step").width
  tab.point_at("Step", 1.0, 20.0)
  tab.pointer_down()
  for part in [0.8, 0.5, 0.15, 0.99, 0.3] {
    tab.point_at("Step", width * part, 20.0)
    expect_followed(tab, size, place)
    expect tab.is_focused("Step")
  }
}

test "a cast, a test row or another reader brings back a book that was scrolled away" {
  size = (1366, 650)
  tab = open_sized(size, "/puzzles/reversal", progress: about_face("r-c.cd-dc" + ".gg-".repeat(10)))
  tab.click("Hint")

  // Bram finds no charm to read for the first row, and reads the second for the third.
  for control in [
    Text("Cast the spell"),
    Text("Cast the spell"),
    css(".trials li:nth-child(3) button"),
    Text("Marigold"),
  ] {
    tab.focus("Remove charm 12")
    tab.scroll_by("Remove charm 12", 0.0, 2000.0)
    tab.click(control)
    expect_followed(tab, size, stage(tab))
  }
}

test "in the open field, the book follows a new reader, and a parade that Play starts" {
  set_time_limit(120s)
  size = (1366, 650)
  tab = open_sized(size, field_with(twelve_charms()))
  tab.set_frame_rate(4)
  place = stage(tab)
  for reader in ["Bram", "Marigold"] {
    tab.scroll_by(css(".pages"), 0.0, -2000.0)
    tab.click(reader)
    expect_followed(tab, size, place)
  }

  tab.click("Play")
  while tab.is_enabled("Step forward") {
    wait(700ms)
    expect_followed(tab, size, place)
  }
}

test "the side that's being written is in sight, wherever the parade had got to" {
  set_time_limit(120s)
  size = each((1366, 650), (1280, 800))
  address = each(Text("/puzzles/reversal"), field_with(solution(:reversal)))
  tab = open_sized(size, address, progress: about_face(solution(:reversal)))
  keys = ["g", "backspace", "right", "left", "n", "ctrl+z", "ctrl+shift+z"]
  var dice = random.new(size.1)
  for _ in 0..20 {
    if dice.below(2) == 0 {
      tab.click("Cast the spell")
      if tab.is_enabled("Skip to the end") and dice.below(2) == 0 { tab.click("Skip to the end") }
    }

    if dice.below(5) == 0 {
      tab.click("Add goose to the charm")
    } else {
      tab.press(keys[dice.below(keys.size)])
    }

    expect in_sight(tab, size, ".slot[aria-pressed=true]") == [1]
  }
}

test "an edit to the field's row brings the cursor into sight, and one to a setter's row doesn't" {
  set_time_limit(120s)
  size = (1366, 650)
  (address, is_brought) = each(("/field", true), ("/puzzles/new", false))
  tab = open_sized(size, address)
  write(tab, twelve_charms())
  tab.scroll_by(css(".pages"), 0.0, -2000.0)
  expect in_sight(tab, size, ".slot[aria-pressed=true]") == []
  tab.click("Add pig to the row")
  expect (in_sight(tab, size, ".slot[aria-pressed=true]") == [1]) == is_brought
}

test "removing a charm leaves the book where it is, and Undo brings the cursor into sight" {
  size = (1366, 650)
  tab = open_sized(size, "/puzzles/reversal", progress: about_face(twelve_charms()))
  tab.scroll_by(css(".pages"), 0.0, 2000.0)
  tab.click("Remove charm 11")
  expect in_sight(tab, size, ".slot[aria-pressed=true]") == []
  tab.click("Undo")
  expect in_sight(tab, size, ".slot[aria-pressed=true]") == [1]
}

test "a side that's half hidden comes into sight when it's chosen" {
  size = (1366, 650)
  tab = open_sized(size, "/puzzles/reversal", progress: about_face(twelve_charms()))
  tab.scroll_by(css("#charm-0-find"), 0.0, 10.0)
  expect in_sight(tab, size, "#charm-0-make") == []
  tab.point_at(css("#charm-0-make"), 20.0, 25.0)
  tab.pointer_down()
  tab.pointer_up()
  expect cursor(tab) == "charm-0-make" and in_sight(tab, size, "#charm-0-make") == [1]
}

test "a charm can be moved from one end of a long spell to the other, and stays in sight" {
  size = (1366, 650)
  tab = open_sized(size, "/puzzles/reversal", progress: about_face(twelve_charms()))
  handle = css(".charms li:first-child > button")
  if each(true, false) {
    tab.point_at(handle, 5.0, 5.0)
    tab.pointer_down()
    tab.point_at(css(".spellbook > footer"), 20.0, -4.0)
    wait(3s)
    tab.pointer_up()
  } else {
    tab.press_in(handle, "space")
    for _ in 0..11 { tab.press("down") }
    tab.press("space")
  }

  wait(1s)
  expect book(tab)[11] == "2 rats → nobody" and in_sight(tab, size, ".charm").has(12)
}

test "on a laptop, each request is in sight with its habits, and so is a hint that's opened" {
  set_time_limit(120s)
  tab = open_sized((1366, 650), "/", progress: about_face(twelve_charms()))
  for puzzle in Puzzle.all {
    tab.visit("/puzzles/{puzzle.name}")
    expect is_in_brief(tab, ".brief > *")
    tab.click("Hint")
    wait(500ms)
    expect is_in_brief(tab, "details p")
  }
}

fn expect_verdict_in_sight(tab: BrowserTab) {
  size = (1366, 650)
  expect is_inside(tab.bounding_box(css("#verdict")), window(size))
  expect is_inside(stage(tab), window(size))
  expect in_sight(tab, size, ".charm").size >= min(5, tab.count(css(".charm")))
}

test "on a laptop, Back of the line shows its par, and why the wizard's draft fails" {
  tab = open_sized((1366, 650), "/puzzles/queue")
  expect tab.is_visible("The wizard’s par: 5") and is_in_brief(tab, ".par")
  place = stage(tab)
  tab.click("Cast the spell")
  expect status(tab) == "Not yet. The spell goes wrong on row 1 when Pip reads it."
  expect_verdict_in_sight(tab)
  expect stage(tab) == place
}

test "on a laptop, every puzzle's verdict is in sight after a cast, wherever the page was" {
  set_time_limit(120s)
  tab = open_sized((1366, 650), "/", progress: about_face(twelve_charms()))
  for puzzle in Puzzle.all {
    tab.visit("/puzzles/{puzzle.name}")
    tab.click("Cast the spell")
    expect_verdict_in_sight(tab)
    tab.scroll_by(css("#theater"), 0.0, 2000.0)
    tab.press("ctrl+enter")
    expect_verdict_in_sight(tab)
  }
}

fn is_in_brief(tab: BrowserTab, selector: Str) -> Bool {
  are_inside(tab, selector, tab.bounding_box(css(".brief")))
}

test "on a phone, the stage stays in view from the cast to the end of the parade" {
  set_time_limit(120s)
  address = each(Text("/puzzles/reversal"), field_with(twelve_charms()))
  tab = open_sized((390, 800), address, progress: about_face(solution(:reversal)))
  tab.set_frame_rate(4)
  tab.click("Cast the spell")
  place = stage(tab)
  expect is_inside(place, window((390, 800)))
  while tab.is_enabled("Step forward") {
    wait(200ms)
    expect stage(tab) == place
  }

  expect tab.is_visible("Step 21 of 21")
}
