// What the screen says about a link that has been copied.
import random
import tasks
import test_tabs { BoundingBox, BrowserTab, css, open_tab, wait }
import ./copier { Copier }
import ./friends/samples { copied_path, hens_first, hens_first_link, path }
import ./helpers { RefusingCopier, SilentSpeaker }
import ./rules/challenges { Challenge }
import ./setter/filling { set_hens_first, set_puzzle }
import ./sight { is_inside, window }
import ./speaker { Speaker }

with test_tabs, Speaker = SilentSpeaker {}

fn says_copied(tab: BrowserTab) -> Bool { tab.screen().contains("Copied") }

// It's in the window, with nothing over it. If anything is in the way, `point_at` fails, or scrolls
// to get round it.
fn expect_uncovered(tab: BrowserTab, size: (Int, Int), target: Str) {
  box = tab.bounding_box(target)
  expect is_inside(box, window(size))
  for x in [6.0, box.width / 2.0, box.width - 6.0] {
    for y in [4.0, box.height - 4.0] { tab.point_at(target, x, y) }
  }

  expect tab.bounding_box(target) == box
}

test "a copy hides neither the button nor the verdict, and isn't spoken of once par changes" {
  set_time_limit(120s)
  size = each((1366, 650), (1280, 800))
  tab = set_hens_first()
  tab.resize(size.0, size.1)
  tab.click("Cast the spell")
  tab.click("Copy puzzle link")
  wait(500ms)
  expect says_copied(tab)
  expect_uncovered(tab, size, "Copy puzzle link")
  expect_uncovered(tab, size, css("#verdict > p"))

  tab.type("Par", "3")
  expect not says_copied(tab)
  tab.click("Copy puzzle link")
  expect copied_path(tab) == hens_first_link(3) and says_copied(tab)
  tab.click("Add pig to the charm")
  expect not tab.is_visible("Copy puzzle link") and not says_copied(tab)
}

// Each screen that offers a link, with its button, and a click that changes the link or ends it.
table Place | button: Str        | change: Str {
  setter    | "Copy puzzle link" | "Add pig to the row"
  friend    | "Copy puzzle link" | "Open field"
  field     | "Copy link"        | "Pip"
}

fn open_place(place: Place, size: (Int, Int)) -> BrowserTab {
  tab = match place {
    :setter => set_puzzle("dh-hd", "dh")
    :friend => open_tab(hens_first_link(1))
    :field => open_tab("/field?spell=d-h&row=d")
  }

  tab.resize(size.0, size.1)
  tab.click("Cast the spell")
  tab
}

test "wherever a link is copied, that's said in sight, and the button stays under the pointer" {
  set_time_limit(120s)
  (place, size) = (each(Place.all), each((1366, 650), (960, 512), (667, 320), (340, 700)))
  tab = open_place(place, size)
  tab.hover(place.button)
  before = tab.bounding_box(place.button)
  tab.click(place.button)
  wait(500ms)
  after = tab.bounding_box(place.button)

  // On a narrow phone, Cast goes down a line to make room, and the line that it leaves is less
  // tall.
  rise = if place == :field and size.0 == 340 { 3.0 } else { 0.0 }
  expect after == BoundingBox { ..before, y: before.y - rise }
  expect not tab.overflows_horizontally(css("html"))
  expect_uncovered(tab, size, place.button)
  expect_uncovered(tab, size, css("[role=status]", showing: "Copied"))
  if size.0 == 1366 and place != :field { expect_uncovered(tab, size, css("#verdict")) }

  tab.click(place.change)
  expect not says_copied(tab)
}

// The link that's on offer in the open field or on the setter's screen follows from these.
fn offer(tab: BrowserTab) -> Text {
  if tab.is_visible("Copy link") { return tab.address() }
  if not tab.is_visible("Copy puzzle link") { return "" }
  ["Title", "Request", "Par"].map(field => tab.value(field)).join("/")
}

test "whatever either tab does, a link is said to be copied from then until it changes or goes" {
  set_time_limit(120s)
  var dice = random.new(each(1, 2))
  place = each(Place.setter, Place.field)
  tab = open_place(place, (1280, 800))
  editors = if place == :setter { [tab, open_tab("/puzzles/new")] } else { [tab, tab] }
  for _ in 0..12 {
    tab.click(place.button)
    expect says_copied(tab)
    (before, busy) = (offer(tab), editors[dice.below(2)])
    if place == :setter and dice.below(2) == 0 {
      busy.type(["Title", "Request", "Par"][dice.below(3)], "{2 + dice.below(9)}")
    } else {
      busy.click(["Add pig to the charm", "Add pig to the row", "Cast the spell"][dice.below(3)])
    }

    wait(500ms)
    is_changed = offer(tab) != before
    expect says_copied(tab) == not is_changed

    // The same link may come back, but the clipboard can have changed since.
    if is_changed and (place == :field or offer(tab) == "") { busy.click("Undo") }
    wait(500ms)
    expect says_copied(tab) == not is_changed
  }
}

test "in the list, only the link that was copied last is said to be" {
  tab = open_tab(hens_first_link(1))
  tab.visit(path(Challenge { ..hens_first(2), title: "Other" }))
  tab.click("Copy puzzle link")
  tab.click("Puzzles")
  tab.click("Copy the link to Hens first")
  expect tab.screen().lines().count(line => line.contains("Copied")) == 1
  tab.click("Copy the link to Other")
  expect tab.texts(css(".friends li", showing: "Copied")).map(line => line.first_bytes(5))
    == ["Other"]
}

data SlowCopier {}

SlowCopier is Copier {
  fn write(self, _text: Str) -> Copier.write {
    _ = tasks.sleep(1s)
    :ok(true)
  }
}

test "a link that changes while it's being copied isn't said to be" with Copier = SlowCopier {} {
  set_time_limit(120s)
  tab = open_place(:setter, (1280, 800))
  tab.click("Copy puzzle link")
  tab.type("Par", "3")
  wait(2s)
  expect not says_copied(tab)
  tab.click("Copy puzzle link")
  wait(2s)
  expect says_copied(tab)
}

test "an open-field link that the browser won't copy gets a notice, and no dialog"
    with Copier = RefusingCopier {} {
  tab = open_tab("/field")
  tab.click("Copy link")
  expect tab.is_visible("This browser wouldn’t copy it. Share the page’s address instead.")
  expect tab.count(css("dialog")) == 0 and not says_copied(tab)
}
