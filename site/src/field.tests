import test_tabs { BrowserTab, css, open_tab, wait }
import ./field/curiosities { Curiosity }
import ./helpers { SilentSpeaker, book, cast, field, headline, write }
import ./rules/animals { describe, row }
import ./speaker { Speaker }

with test_tabs, Speaker = SilentSpeaker {}

test "any spell can be cast on a row of one's own, by any reader" {
  tab = open_tab("/")
  tab.click("Open field")
  tab.click("Empty the row")
  expect field(tab) == "nobody" and tab.is_disabled("Erase from the row")
  for name in ["cat", "rat", "pig"] { tab.click("Add {name} to the row") }
  tab.click("Erase from the row")
  write(tab, "c-dd")
  tab.click("Marigold")
  expect tab.texts(css(".habit")) == ["Marigold swaps “cat” and “rat”."]
  tab.click("Cast the spell")
  wait(3s)
  expect field(tab) == "cat, 2 ducks" and headline(tab) == "All quiet."
}

// The readers' habits, as README.md gives them. Capitals stand in while two letters are swapped.
fn misread(reader: Str, spell: Str) -> Text {
  match reader {
    "pip" => spell.replace("g", "m")
    "marigold" => spell.replace("c", "R").replace("r", "c").replace("R", "r")
    "bram" => spell.replace("d", "H").replace("h", "d").replace("H", "h")
    else => spell
  }
}

fn model_step(spell: Str, letters: Str) -> Text? {
  for charm in spell.split('.') {
    (find, some(make)) = charm.cut('-') else panic("a charm has two sides")
    if letters.cut_text(find) is (before, some(after)) { return "{before}{make}{after}" }
  }

  none
}

test "in every voice, each step on stage is a find-and-replace, going forward and back" {
  reader = each("wizard", "pip", "marigold", "bram")
  spell = "hd-dh.gd-ddg.cr-c.mh-p.c-g.g-"
  tab = open_tab("/field?spell={spell}&row=gdhdcrmhdrc&reader={reader}")
  var rows: List<Text> = ["gdhdcrmhdrc"]
  while model_step(misread(reader, spell), rows[rows.size - 1]) is some(next) {
    tab.click("Step forward")
    expect field(tab) == describe(row(next))
    rows.push(next)
  }

  expect rows.size > 3 and headline(tab) == "All quiet."
  for earlier in reverse rows[..rows.size - 1] {
    tab.click("Step back")
    expect field(tab) == describe(row(earlier))
  }
}

test "a copied link brings back the spell, the row and the reader" {
  tab = open_tab("/field?row=gd")
  write(tab, "d-g.m-")
  tab.click("Pip")
  tab.click("Copy link")
  link = tab.copied() else panic("nothing was copied")
  (_, some(query)) = link.cut('?') else panic("the link has no query")

  friend = open_tab("/field?{query}", browser: "friend")
  expect book(friend) == ["duck → goose", "moose → nobody"] and field(friend) == "goose, duck"
  expect friend.is_visible("Pip reads charm 1")
}

test "a copied link is to what's on screen, whatever the address says" {
  tab = open_tab("/field?spell=d-h&row={"d".repeat(25)}")
  tab.click("Copy link")
  expect tab.copied() == "https://page.test/field?spell=d-h&row={"d".repeat(20)}&reader=wizard"
}

test "a cleared book and an empty row stay that way after a reload" {
  tab = open_tab("/field")
  tab.click("Clear")
  tab.click("Empty the row")
  wait(1s)
  tab.reload()
  expect book(tab) == ["nobody → nobody"] and field(tab) == "nobody"
}

test "the field's spell is kept only in its address" {
  tab = open_tab("/puzzles/hens")
  write(tab, "p-")
  before = tab.stored(:local, "progress")
  tab.click("Open field")
  cast(tab, "h-d")
  wait(1s)
  expect tab.address() == "/field?spell=h-d"
  expect before is not none and tab.stored(:local, "progress") == before
  expect book(open_tab("/field")).size == 6
}

test "a link opens with twelve full charms, but not with thirteen" {
  largest = "dhgm-crpd" + ".hhhh-gggg".repeat(11)
  charms = book(open_tab("/field?spell={largest}&row=d"))
  expect charms[0] == "duck, hen, goose, moose → cat, rat, pig, duck"
  expect charms.size == 12 and charms[1..].all(charm => charm == "4 hens → 4 geese")
  expect book(open_tab("/field?spell={largest}.d-&row=d")) == ["nobody → nobody"]
}

test "a damaged or oversized link still opens" {
  tab = open_tab("/field?spell={each("d-x", "ddddd-")}&row={"d".repeat(500)}")
  expect book(tab) == ["nobody → nobody"] and field(tab) == "20 ducks"
  tab.click("Add hen to the row")
  expect tab.is_visible("The starting row holds 20 animals at most.") and field(tab) == "20 ducks"
}

test "a link whose row is mistyped opens on an empty field" {
  tab = open_tab("/field?spell=d-h&row={each("dxd", "d%F0%9F%A6%86")}")
  expect book(tab) == ["duck → hen"] and field(tab) == "nobody"
}

fn warnings(tab: BrowserTab) -> List<Text> { tab.texts(css(".brief [role=alert]")) }

test "a link that was pasted with a full stop says why its book is blank" {
  tab = open_tab("/field?spell=gd-ddg.g-.")
  expect book(tab) == ["nobody → nobody"]
  expect warnings(tab) == ["This link’s spell couldn’t be opened, so the book is blank."]
}

test "a link that's cut short between charms opens as what's left, with no warning" {
  tab = open_tab("/field?spell=gd-ddg")
  expect book(tab) == ["goose, duck → 2 ducks, goose"] and field(tab) == "cat, duck"
  expect headline(tab) == "All quiet." and warnings(tab) == []
}

// The letters of the animals that are drawn in the field.
fn drawn_row(tab: BrowserTab) -> Text {
  List
    .filled_by(tab.count(css(".actor")), i => {
      name = tab.attribute(css(".actor:nth-child({i + 1}) .creature"), "data-animal") else "?"
      "{name.first_bytes(1)}"
    })
    .join("")
}

test "a link warns of each part that isn't shown as it was sent, and of no other" {
  set_time_limit(120s)

  // Each good part is at a limit, and each bad one is past it or has a slip.
  (spell, is_spell_good) = each(
    ("", true),
    ("-", true),
    ("dhgm-crpd" + ".d-".repeat(11), true),
    ("d-" + ".d-".repeat(12), false),
    ("d-ddddd", false),
    ("d-h.d", false),
    ("D-H", false),
  )
  tab = open_tab("/field")
  for letters in ["", "dh".repeat(10), "dh".repeat(10) + "p", "dxd"] {
    tab.visit("/field?spell={spell}&row={letters}")
    said = warnings(tab).join(" ")
    expect said.contains("spell") == not is_spell_good
    expect said.contains("row") == (drawn_row(tab) != letters)
  }
}

test "a link warns of a reader that nobody knows" {
  tab = open_tab("/field?reader=pip")
  expect warnings(tab) == []
  tab.visit("/field?reader=pi")
  expect warnings(tab) == ["This link’s reader isn’t known here, so the wizard reads."]
  tab.click("Bram")
  expect warnings(tab) == []
}

test "a link's warnings go once the player has written something" {
  tab = open_tab("/field?spell=d&row=x")
  expect warnings(tab).size == 2
  tab.press("h")
  expect warnings(tab) == []
}

test "each spell on the shelf fits the book, and its row fits the field" {
  curiosity = each(Curiosity.all)
  tab = open_tab("/field?spell=p-&row=p")
  tab.click(curiosity.title)
  expect book(tab).size == curiosity.spell.split('.').list().size
  expect field(tab) == describe(row(curiosity.start))
}

test "borrowing a spell stops the parade, and can be undone" {
  tab = open_tab("/field?spell=d-dd&row=d")
  tab.click("Cast the spell")
  wait(2s)
  tab.click("Six geese a-doubling")
  wait(2s)
  expect field(tab) == "6 geese, duck" and book(tab).size == 2
  tab.click("Undo")
  expect book(tab) == ["duck → 2 ducks"]
}

test "an edit to the starting row stops the parade, and Clear leaves the row alone" {
  tab = open_tab("/field?spell=d-dd&row=d")
  tab.click("Cast the spell")
  wait(2s)
  tab.click("Add pig to the row")
  wait(2s)
  expect tab.is_visible("Step 0 of 119") and field(tab) == "duck, pig"
  tab.click("Clear")
  expect book(tab) == ["nobody → nobody"] and field(tab) == "duck, pig"
}

test "the book follows the address when that's changed from outside" {
  tab = open_tab("/field?spell=d-h&row=d")
  tab.click("Open field")
  expect book(tab).size == 6
  tab.back()
  expect book(tab) == ["duck → hen"] and field(tab) == "duck"
}

test "the longest parade plays through in under a minute" {
  set_time_limit(120s)
  tab = open_tab("/field")
  tab.click("Cast the spell")
  wait(40s)
  expect headline(tab) == "I’ve lost my voice!" and tab.is_visible("Step 400 of 400")
}
