// What a cast leaves in sight on a phone that's held sideways.
import test_tabs { BrowserTab, css, wait }
import ./friends/samples { path }
import ./helpers { SilentSpeaker, cast, field, headline, write }
import ./rules/challenges { Challenge, challenge }
import ./setter/filling { show_rows }
import ./sight { open_sized }
import ./speaker { Speaker }

with test_tabs, Speaker = SilentSpeaker {}

const phones = [(844, 340), (844, 390), (667, 320)]

fn open_phone(size: (Int, Int), address: Str) -> BrowserTab {
  tab = open_sized(size, address, has_touch: true)
  tab.set_frame_rate(4)
  tab
}

// The bubble, the animals and any requested row are wholly in the window and on the stage, and
// neither they nor the winner's banner cover one another.
fn expect_stage_in_sight(tab: BrowserTab, size: (Int, Int)) {
  stage = tab.bounding_box(css(".stage"))
  (top, bottom) = (max(0.0, stage.y), min(F64(size.1), stage.y + stage.height))
  parts = tab.bounding_boxes(css(".bubble, svg.field, .request, .victory"))
  for index, part in parts {
    expect part.y >= top and part.y + part.height <= bottom
    expect part.x >= stage.x and part.x + part.width <= stage.x + stage.width
    expect not parts[..index].any(other => other.overlaps(part))
  }

  // The animals haven't been shrunk to nothing to make room.
  expect tab.bounding_box(css("svg.field")).height >= 90.0
}

test "a failed cast leaves the reader's words in sight, with the animals and the requested row" {
  set_time_limit(120s)
  size = each(phones)
  tab = open_phone(size, "/puzzles/hens")
  cast(tab, "h-p")
  wait(5s)
  expect headline(tab) == "Oh dear." and field(tab) == "pig, duck, 3 pigs"
  expect tab.name_of(css(".request .lineup")) == "3 ducks, pig, duck"
  expect_stage_in_sight(tab, size)
}

test "Pip's bubble is in sight from his first word to the explosion" {
  set_time_limit(120s)
  size = each(phones)
  tab = open_phone(size, "/puzzles/moose")
  cast(tab, "m-ggg.g-dd")
  expect tab.is_visible("Pip reads charm 1")
  while headline(tab) == "" {
    expect_stage_in_sight(tab, size)
    wait(2s)
  }

  expect headline(tab) == "Too many moose!"
  expect_stage_in_sight(tab, size)
}

type Screen = puzzle | friend | setter | open_field

// Between them, these have the widest banner, the longest requested row and the longest words.
fn open_busiest(screen: Screen, size: (Int, Int)) -> BrowserTab {
  sent = Challenge { ..challenge("pppppp-{"dhcr".repeat(6)}"), readers: [:wizard, :pip] }
  (address, spell) = match screen {
    :puzzle => (Text("/puzzles/hens"), "h-d")
    :friend => (path(sent), "p-dhcr")
    :setter => (Text("/puzzles/new"), "p-dhcr")
    :open_field => (Text("/field?row=mmmm&reader=pip"), "gggg-gggg")
  }

  tab = open_phone(size, address)
  if screen == :setter { show_rows(tab, "pppppp") }
  write(tab, spell)
  tab
}

test "on every screen, and wherever it was scrolled to, a cast leaves the whole stage in sight" {
  set_time_limit(120s)
  size = each(phones[..] + [(932, 430), (1096, 411)])
  screen = each(Screen.all)
  tab = open_busiest(screen, size)
  for distance in [-5000.0, 5000.0] {
    tab.scroll_by(css(".spellbook > header"), 0.0, distance)
    tab.press("ctrl+enter")
    while headline(tab) == "" {
      expect_stage_in_sight(tab, size)
      wait(2s)
    }

    wait(1s)
    expect tab.count(css(".victory")) == if screen is :puzzle | :friend { 1 } else { 0 }
    expect_stage_in_sight(tab, size)
  }
}
