import test_tabs { BrowserTab, css, open_tab, wait }
import ./helpers { SilentSpeaker, field, headline }
import ./speaker { Speaker }

with test_tabs, Speaker = SilentSpeaker {}

// Pip reads "moose becomes three geese" as "moose becomes three moose".
fn open_explosion() -> BrowserTab { open_tab("/puzzles/moose") }

test "the apprentice's slips are shown beside the words that were written" {
  tab = open_explosion()
  expect tab.is_visible("Pip reads charm 1")
  expect tab.texts(css(".incantation")) == ["moose … become goose moose goose moose goose moose!"]
  expect tab.texts(css(".incantation del")) == ["goose", "goose", "goose"]
}

test "a parade can be stepped both ways" {
  tab = open_explosion()
  expect field(tab) == "2 moose" and tab.is_disabled("Step back")
  tab.click("Step forward")
  tab.click("Step forward")
  expect field(tab) == "6 moose" and tab.count(css(".actor")) == 6
  expect tab.count(css(".actor.matched")) == 1
  tab.click("Step back")
  expect field(tab) == "4 moose"
}

test "an explosion plays to its end, and can be rewound" {
  tab = open_explosion()
  tab.click("Play")
  wait(20s)
  expect headline(tab) == "Too many moose!" and field(tab) == "122 moose"
  expect tab.is_disabled("Step forward")
  tab.click("Rewind")
  expect field(tab) == "2 moose" and headline(tab) == ""
}

test "pausing or stepping stops the parade" {
  tab = open_explosion()
  tab.click("Play")
  wait(1100ms)
  tab.click("Pause")
  wait(5s)
  expect field(tab) == "4 moose"
  tab.click("Play")
  tab.click("Step forward")
  wait(5s)
  expect field(tab) == "6 moose"
}

test "playing from the end starts over" {
  tab = open_explosion()
  tab.click("Skip to the end")
  tab.click("Play")
  expect field(tab) == "2 moose"
}

test "the record counts the steps and the animals, and winds to any step" {
  tab = open_explosion()
  expect tab.texts(css(".figures > *")) == ["Step 0 of 60", "2 animals, peak 122"]
  expect tab.attribute(css(".chart svg"), "viewBox") == "-0.5 0 610 122"
  tab.type("Step", "25")
  expect tab.texts(css(".figures > *")) == ["Step 25 of 60", "52 animals, peak 122"]
  expect field(tab) == "52 moose" and tab.count(css(".actor")) == 52
}

test "the record draws the animals that the apprentice made, and not those that were written" {
  tab = open_explosion()
  moose = tab.attribute(css(".chart [data-animal=moose]"), "d") else ""
  expect moose.starts_with("M0 122v-2h9v2zM10 122v-4h9v4z")
  expect tab.attribute(css(".chart [data-animal=goose]"), "d") == ""
}

test "a press on the chart goes to the column under it" {
  tab = open_explosion()
  width = tab.bounding_box("Step").width
  tab.point_at("Step", width * 7.5 / 61.0, 20.0)
  tab.pointer_down()
  tab.pointer_up()
  expect tab.is_visible("Step 7 of 60")
}

test "choosing another reader stops the parade, and rewinds it" {
  tab = open_explosion()
  tab.click("Play")
  wait(2s)
  tab.click("The wizard")
  wait(2s)
  expect tab.is_visible("Step 0 of 8")
}

test "the animals are drawn in the row's order, and the needle is on the step's column" {
  tab = open_tab("/field?spell=hd-dh.p-g&row=phd")
  tab.type("Step", "1")
  wait(1s)
  lefts = ["pig", "duck", "hen"].map(
    name => tab.bounding_box(css(".actor:has([data-animal={name}]) .shadow")).x
  )
  expect lefts[0] < lefts[1] < lefts[2]
  expect tab.count(css(".matched [data-animal=pig]")) == 1

  // The part that's dimmed is the last of the three columns.
  chart = tab.bounding_box(css(".chart"))
  expect (tab.bounding_box(css(".needle")).width - chart.width / 3.0).abs() < 1.0
}
