import test_tabs { css, open_tab, wait }
import ./helpers { SilentSpeaker, book, field, headline, write }
import ./speaker { Speaker }

with test_tabs, Speaker = SilentSpeaker {}

test "a charm is written by clicking, and then cast" {
  tab = open_tab("/")
  expect headline(tab) == "Ready when you are."
  tab.click("Add hen to the charm")
  tab.click("Charm 1 makes nobody")
  tab.click("Add pig to the charm")
  tab.click("Erase from the charm")
  tab.click("Add duck to the charm")
  expect book(tab) == ["hen → duck"]
  expect tab.count(css("#charm-0-find [data-animal=hen]")) == 1

  tab.click("Cast the spell")
  wait(5s)
  expect field(tab) == "3 ducks, pig, duck" and headline(tab) == "Ta-da!"
}

test "the keyboard writes only the animals that are in the tray" {
  tab = open_tab("/")
  for key in ["h", "g", "p", "backspace", "right", "d", "n", "p", "left", "d"] { tab.press(key) }
  expect book(tab) == ["hen → 2 ducks", "pig → nobody"]
}

test "a fifth animal is refused, with a reason" {
  tab = open_tab("/")
  write(tab, "ddddh")
  expect book(tab) == ["4 ducks → nobody"]
  expect tab.is_visible("Each side of a charm holds 4 animals at most.")
}

test "the book stops at twelve charms" {
  tab = open_tab("/")
  write(tab, ".".repeat(14))
  expect book(tab).size == 12 and tab.is_disabled("Add a charm")
}

test "removing a charm and starting over can both be undone" {
  tab = open_tab("/puzzles/moose")
  expect tab.is_disabled("Undo")
  tab.click("Remove charm 1")
  expect book(tab) == ["goose → 2 ducks"]
  tab.click("Start over")
  expect book(tab) == ["moose → 3 geese", "goose → 2 ducks"]
  tab.click("Undo")
  expect book(tab) == ["goose → 2 ducks"]
  tab.press("ctrl+z")
  expect book(tab).size == 2
  tab.click("Redo")
  expect book(tab) == ["goose → 2 ducks"]
}

test "every kind of edit is saved" {
  tab = open_tab("/puzzles/hens")
  write(tab, "d-h.p-")
  before = book(tab)
  keys = each("p", "left backspace", "n", "ctrl+z", "ctrl+z ctrl+z ctrl+shift+z", "space up space")
  if keys.starts_with("space") { tab.focus(css(".charms li:nth-child(2) > button")) }
  for key in keys.words() { tab.press(key) }

  after = book(tab)
  tab.reload()
  expect after != before and book(tab) == after
}

test "reordering the charms changes which is read first" {
  tab = open_tab("/puzzles/doubling")
  write(tab, "g-.gd-ddg")
  tab.click("Skip to the end")
  expect field(tab) == "3 ducks"

  tab.focus(css(".charms li:nth-child(2) > button"))
  for key in ["space", "up", "space"] { tab.press(key) }
  expect book(tab) == ["goose, duck → 2 ducks, goose", "goose → nobody"]
  expect tab.texts(css(".due .ordinal")) == ["1"]
  tab.click("Skip to the end")
  expect field(tab) == "6 ducks"
  tab.click("Step back")
  expect tab.texts(css(".due .ordinal")) == ["2"]
}

test "an edit stops the parade and rewinds it, but moving the cursor doesn't" {
  tab = open_tab("/puzzles/moose")
  tab.click("Cast the spell")
  wait(1100ms)
  tab.click("Charm 2 makes 2 ducks")
  expect field(tab) == "4 moose" and tab.is_visible("Pause")
  tab.press("d")
  wait(5s)
  expect field(tab) == "2 moose"
}

test "the book marks the words that the reader on stage gets wrong" {
  tab = open_tab("/puzzles/moose")
  expect tab.count(css(".slip [data-animal=moose]")) == 4
  tab.click("The wizard")
  expect tab.count(css(".slip")) == 0
  tab.click("Skip to the end")
  expect field(tab) == "12 ducks"
}

test "the arrow keys work the slider while it has the focus" {
  tab = open_tab("/puzzles/moose")
  tab.press_in("Step", "right")
  expect field(tab) == "4 moose"
  expect tab.attribute(css("#charm-0-find"), "aria-pressed") == "true"
}

test "the arrow keys still move the cursor after the parade has been played" {
  tab = open_tab("/puzzles/hens")
  write(tab, "h-d")
  tab.click("Play")
  for key in ["left", "p"] { tab.press(key) }
  expect book(tab) == ["hen, pig → duck"]
}

test "the book takes the arrow keys from every button but the readers' tabs" {
  set_time_limit(120s)
  tab = open_tab(each("/puzzles/moose", "/field?spell=m-ggg&row=mm"))
  tab.click("Step forward")
  var tried = List<Text>()
  tab.focus("Too Many Ducks")
  for _ in 0..80 {
    if tab.is_focused("Step") { break }

    // The sides of the charms are left out, since the cursor follows their focus.
    if tab.count(css(":is(a, button):focus:not(.slot, [role=tab])")) == 1 {
      name = tab.name_of(css(":focus"))
      tab.press("right")
      expect tab.is_focused(css(".slot[aria-pressed=true]"))
      tab.press("left")
      tried.push(name)
      tab.focus(name)
    }

    tab.press("tab")
  }

  expect ["Puzzles", "Cast the spell", "Hear it", "Rewind", "Play"].all(name => tried.has(name))
}

test "the arrow keys choose a reader while the tabs have the focus" {
  tab = open_tab("/puzzles/moose")
  tab.press_in("Pip", "left")
  expect tab.is_visible("The wizard reads charm 1") and tab.is_focused("The wizard")
}

test "a charm that's undone while it's held can still be let go" {
  tab = open_tab("/puzzles/hens")
  write(tab, "d-.h-.")
  tab.focus(css(".charms li:nth-child({each(1, 3)}) > button"))
  for key in ["space", "down", "down", "ctrl+z", "space"] { tab.press(key) }
  expect book(tab).sorted() == ["duck → nobody", "hen → nobody"]
}

test "a charm can be dragged, and a drag that's called off changes nothing" {
  tab = open_tab("/puzzles/hens")
  write(tab, "d-.h-.p-")
  handle = css(".charms li:nth-child(1) > button")
  tab.point_at(handle, 5.0, 5.0)
  tab.pointer_down()
  tab.point_at(css("#charm-2-find"), 5.0, 35.0)
  tab.press("escape")
  tab.pointer_up()
  wait(1s)
  expect book(tab) == ["duck → nobody", "hen → nobody", "pig → nobody"]

  tab.drag(handle, "Add a charm")
  expect book(tab) == ["hen → nobody", "pig → nobody", "duck → nobody"]
}

test "a misread animal's badge covers no other animal, and leaves its own one's face clear" {
  size = each((1366, 650), (1440, 1000), (340, 700))
  tab = open_tab("/field?spell=dhdh-hhdd.pd-mh.ghdm-hhh.dddd-d&reader=bram")
  tab.resize(size.0, size.1)
  animals = tab.bounding_boxes(css(".word > .token"))
  badges = tab.bounding_boxes(css(".slip"))
  expect badges.size == 20
  for badge in badges {
    // Its own animal is the first that it could touch, to its right. They all face right.
    own = animals.first_where(box => box.y > badge.y and box.x > badge.x - 0.5)
      else panic("the badge has no animal")
    face = test_tabs.BoundingBox { ..own, x: own.x + own.width * 0.4, y: own.y + own.height * 0.2 }
    expect not badge.overlaps(face) and animals.all(box => box == own or not badge.overlaps(box))
  }

  expect not tab.overflows_horizontally(css("html, .slot"))
}
