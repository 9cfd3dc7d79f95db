import test_tabs { BrowserTab, css, open_tab }
import ../friends/samples {
  copied_path, from_friends, hens_first, hens_first_link, old_hens_first_link, path,
}
import ../helpers { SilentSpeaker, book, cast, field, headline, status, write }
import ../speaker { Speaker }
import ./filling { add_barn, chosen_par, set_hens_first, set_puzzle, test_count }

with test_tabs, Speaker = SilentSpeaker {}

fn verdict(tab: BrowserTab) -> Text { tab.texts(css("#verdict > [role=status]")).join("") }

fn has_link(tab: BrowserTab) -> Bool { tab.count(css("button"), showing: "Copy puzzle link") > 0 }

fn link(tab: BrowserTab) -> Text {
  tab.click("Copy puzzle link")
  copied_path(tab)
}

fn cast_for_link(tab: BrowserTab) -> Text {
  tab.click("Cast the spell")
  link(tab)
}

fn cast_for_refusal(tab: BrowserTab) -> Text {
  tab.click("Cast the spell")
  expect not has_link(tab)
  verdict(tab).strip_prefix("No link yet. ") else panic("the cast wasn't refused")
}

fn requested(tab: BrowserTab) -> List<Text> {
  List.filled_by(2, index => {
    tab.click(css(".trial .label", text: "{index + 1}"))
    tab.name_of(css(".request .lineup"))
  })
}

// friends/playing.tests and friends/listing.tests go on from these links.
test "a cast earns a link to just the puzzle that was set, and no rosette" {
  set_time_limit(120s)
  tab = set_hens_first()
  expect verdict(tab) == "Cast the spell to earn a link. Par will be 1." and not has_link(tab)
  expect requested(tab) == ["2 hens, 2 ducks", "hen, 2 ducks"]
  expect cast_for_link(tab) == path(hens_first(4))
  expect verdict(tab) == "The spell holds! Your puzzle has 30 tests, and par is 1."

  tab.type("How many may follow", "5")
  expect cast_for_link(tab) == path(hens_first(5))
  tab.click("Skip to the end")
  expect tab.count(css(".victory")) == 0 and from_friends(tab) == []
  expect tab.stored_keys(:local) == ["puzzle_draft"]
}

test "an apprentice who fails is put on stage, and too many tests are refused" {
  set_time_limit(120s)
  tab = set_hens_first()
  tab.click(css(".trial .label", text: "2"))
  _ = cast_for_link(tab)
  tab.click("Bram reads too")
  expect not has_link(tab)
  expect cast_for_refusal(tab) == "The spell goes wrong on row 1 when Bram reads it."
  expect field(tab) == "duck, hen, duck, hen" and tab.is_visible("Bram reads charm 1")
  tab.click("Skip to the end")
  expect field(tab) == "2 ducks, 2 hens" and headline(tab) == "Oh dear."

  tab.click("Bram reads too")
  expect tab.is_visible("The wizard reads charm 1")
  tab.type("How many may follow", "7")
  expect cast_for_refusal(tab) == "There are 254 tests, and a puzzle can have 150 at most."
}

test "the link goes when anything that was cast changes, in any tab, and comes back with it" {
  set_time_limit(120s)
  tab = set_hens_first()
  before = cast_for_link(tab)
  for busy in [tab, open_tab("/puzzles/new")] {
    for (change, back) in [
      ("Add pig to the charm", "Undo"),
      ("Add pig to the row", "Erase from the row"),
      ("Add a row", "Remove row 3"),
      ("Let hens follow", "Let hens follow"),
      ("Add a barn", "Add a barn"),
      ("Pip reads too", "Pip reads too"),
    ] {
      busy.click(change)
      expect not has_link(tab)
      busy.click(back)
      expect link(tab) == before
    }
  }

  tab.reload()
  expect not has_link(tab)
}

test "two spells of one par that leave the same rows have the same link" {
  set_time_limit(120s)
  tab = set_puzzle("gd-hg.gh-dg.g-", "gddh g")
  tab.click("Bram reads too")
  add_barn(tab, "g", "dh", 3)
  first = cast_for_link(tab)
  expect verdict(tab) == "The spell holds! Your puzzle has 15 tests, and par is 3."
  expect requested(tab) == ["2 hens, duck", "nobody"]
  write(tab, "gh-dg.-.gd-hg.g-")
  expect cast_for_link(tab) == first

  friend = open_tab(first, browser: "friend")
  cast(friend, "gd-hg.gh-dg.g-")
  expect status(friend) == "All 15 rows came out right, whoever read the spell."
  expect friend.texts(css(".habit b")) == ["Bram"]

  tab.click("Pip reads too")
  expect cast_for_refusal(tab) == "The spell goes wrong on row 1 when Pip reads it."
  expect field(tab) == "goose, 2 ducks, hen" and tab.has_text(css("[aria-selected=true]"), "Pip")
}

test "a cast that earns no link says why, with the row that's to blame on stage" {
  set_time_limit(120s)
  (spell, rows, why, blamed) = each(
    ("d-dd", "d", "On row 1, the spell explodes past 120 animals.", "duck"),
    ("d-h.h-d", "d", "On row 1, the spell goes round in a loop, and never stops.", "duck"),
    ("p-d", "dh", "The spell leaves every row as it was.", "duck, hen"),
    (
      "dh-hd.m-dddd.c-hhhh",
      "p mmmmmmcccccc",
      "On row 2, the spell hasn’t stopped after 400 steps.",
      "6 moose, 6 cats",
    ),
    ("d-h", "d ", "Row 2 is empty.", "nobody"),
    ("d-h", "d p p", "Row 3 is the same as an earlier one.", "pig"),
  )
  tab = set_puzzle(spell, rows)
  expect cast_for_refusal(tab) == why and field(tab) == blamed
}

test "a test may request 24 animals, but not 30" {
  set_time_limit(120s)
  tab = set_puzzle("m-hhh.h-dd", "mmmm")
  friend = open_tab(cast_for_link(tab), browser: "friend")
  expect friend.name_of(css(".request .lineup")) == "24 ducks"

  add_barn(tab, "", "m", 5)
  expect cast_for_refusal(tab)
    == "On a row from the barn, the spell leaves 30 animals, and a test can request 24 at most."
  expect field(tab) == "5 moose" and tab.count(css(".request")) == 0

  // The row that was on stage is no longer a test.
  tab.click("Add a barn")
  expect field(tab) == "4 moose"
}

test "a copy of puzzle 1 is another puzzle, and its link carries the words that are on screen" {
  set_time_limit(120s)
  tab = set_puzzle("h-d", "hdhph h hhhh pdp")
  tab.type("Title", "No more hens")
  tab.type("Request", "Turn every hen into a duck. Leave the pigs alone.")
  add_barn(tab, "", "dhp", 4)
  expect test_count(tab) == "121 tests in all."

  other = open_tab(cast_for_link(tab))
  cast(other, "h-d")
  other.visit("/puzzles/hens")
  expect book(other) == ["nobody → nobody"] and other.count(css("#best-size")) == 0
  expect other.texts(css(".tally")) == ["0/16"]

  title = `<b>Ducks & "geese" #1?</b> 100% 🦆`
  tab.type("Title", title)
  other.visit(link(tab))
  expect other.texts(css("h1")) == [title] and book(tab) == ["hen → duck"]
  expect from_friends(other)
    == ["{title}, 121 tests, par 1", "No more hens, 121 tests, par 1, gold rosette"]

  tab.type("Title", "")
  expect not has_link(tab) and verdict(tab) == "No link yet. The title needs 1 to 40 characters."
  tab.type("Title", "🦆".repeat(40))
  expect has_link(tab)
  tab.type("Request", "a".repeat(201))
  expect not has_link(tab) and verdict(tab) == "No link yet. The request needs 1 to 200 characters."
}

test "with Par left alone, a draft gives the link that it gave before" {
  set_time_limit(120s)
  expect cast_for_link(set_hens_first()) == old_hens_first_link
}

test "par can be chosen after a cast, in any tab, and the link doesn't tell that it was" {
  set_time_limit(120s)
  tab = set_hens_first()
  tab.click("Cast the spell")
  tab.click("Skip to the end")
  tab.type("Par", "2")
  expect verdict(tab) == "The spell holds! Your puzzle has 30 tests, and par is 2."
  expect link(tab) == hens_first_link(2) and field(tab) == "2 hens, 2 ducks"

  other = open_tab("/puzzles/new")
  other.type("Par", "3")
  expect chosen_par(tab) == "3" and link(tab) == hens_first_link(3)

  tab.type("Par", "Same as my spell")
  write(tab, "ddh-hdd.dh-hd")
  expect cast_for_link(tab) == hens_first_link(2)
}

test "a chosen par outlasts a reload and a new spell, until it's taken back" {
  set_time_limit(120s)
  tab = set_hens_first()
  tab.type("Par", "12")
  tab.reload()
  for shown in [tab, open_tab("/puzzles/new")] {
    expect chosen_par(shown) == "12" and not has_link(shown)
    expect verdict(shown) == "Cast the spell to earn a link. Par will be 12."
  }

  write(tab, "ddh-hdd.dh-hd")
  expect cast_for_link(tab) == hens_first_link(12)
  tab.type("Par", "Same as my spell")
  expect link(tab) == hens_first_link(2)
}

test "a chosen par doesn't excuse an apprentice who fails" {
  set_time_limit(120s)
  tab = set_hens_first()
  tab.type("Par", "5")
  tab.click("Bram reads too")
  expect cast_for_refusal(tab) == "The spell goes wrong on row 1 when Bram reads it."
}

test "a par that the spell doesn't meet gets no link, until either is changed" {
  set_time_limit(120s)
  why = "Par is 1, but your spell has 2 charms. Choose a higher par, or shorten the spell."
  tab = set_hens_first()
  tab.type("Par", "1")
  write(tab, "ddh-hdd.-p.dh-hd")
  expect cast_for_refusal(tab) == why and chosen_par(tab) == "1"
  tab.type("Par", "2")
  expect link(tab) == hens_first_link(2)
  tab.type("Par", "1")
  expect not has_link(tab) and verdict(tab) == "No link yet. {why}"

  tab.click("Remove charm 1")
  expect cast_for_link(tab) == hens_first_link(1)
}

test "the last of 126 tests can be found, and watched in any of the puzzle's voices" {
  set_time_limit(120s)
  tab = set_hens_first()
  tab.type("How many may follow", "6")
  tab.click("Marigold reads too")
  tab.click("Bram reads too")
  expect tab.texts(css("[role=tab]")) == ["The wizard", "Marigold", "Bram"]

  tab.scroll_by(css("#all-trials"), 0.0, 20000.0)
  tab.click(css(".trial:has(.lineup:first-child[aria-label='5 hens, duck'])"))
  expect field(tab) == "5 hens, duck" and tab.count(css(".trial [aria-label='6 hens']")) == 2
  tab.click("Bram")
  tab.click("Skip to the end")
  expect field(tab) == "duck, 5 hens"
}
