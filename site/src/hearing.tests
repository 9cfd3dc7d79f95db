import test_tabs { open_tab, wait }
import ./helpers { SilentSpeaker, cast, headline, write }
import ./speaker { Speaker }

test "an apprentice is heard to say the wrong words" with test_tabs, Speaker = SilentSpeaker {} {
  tab = open_tab("/puzzles/moose")
  tab.click("Hear it")
  tab.click("The wizard")
  tab.click("Hear it")
  expect Speaker.speak.calls[0].args.words == "moose … become moose moose moose"
  expect Speaker.speak.calls[1].args.words == "moose … become goose goose goose"
}

test "a browser with no voice says so"
    with test_tabs, Speaker = SilentSpeaker { has_voice: false } {
  tab = open_tab("/puzzles/moose")
  tab.click("Hear it")
  expect tab.is_visible("This browser can’t read aloud.")
}

test "each step makes a noise, until they're turned off"
    with test_tabs, Speaker = SilentSpeaker {} {
  tab = open_tab("/puzzles/hens")
  cast(tab, "h-p")
  wait(5s)
  expect Speaker.play.calls.size == 3

  tab.click("Turn the noises off")
  tab.reload()
  tab.click("Cast the spell")
  wait(5s)
  expect headline(tab) == "Oh dear." and Speaker.play.calls.size == 3
}

test "the browser's own speaker plays a winning spell without a fault" with test_tabs {
  tab = open_tab("/puzzles/hens")
  write(tab, "h-d")
  tab.click("Hear it")
  tab.click("Cast the spell")
  wait(5s)
  expect tab.is_visible("The spell holds!")
}
