// A tab doesn't see what another has saved in the last few milliseconds. So here, each of the tabs
// that open together has its own copy of the storage, and then their writes land in any order.
import random
import test_tabs { BrowserTab, open_blank_tab }
import ../helpers { SilentSpeaker }
import ../rules/challenges { Challenge }
import ../speaker { Speaker }
import ./samples { from_friends, hens_first, path }

with test_tabs, Speaker = SilentSpeaker {}

fn titled(title: Str) -> Challenge { Challenge { ..hens_first(2), title } }

fn storage_of(tab: BrowserTab) -> Map<Text, Text?> {
  Map.of(tab.stored_keys(:local), key => (key, tab.stored(:local, key)))
}

// What opening this puzzle writes, in a new browser that has only seen `before`.
fn writes(title: Str, before: Map<Text, Text?>, browser: Str) -> List<(Text, Text?)> {
  tab = open_blank_tab(browser: browser)
  for key, text in before { tab.store(:local, key, text) }
  tab.visit(path(titled(title)))
  touched = (before.keys() + tab.stored_keys(:local)).filter(
    key => tab.stored(:local, key) != (before.get(key) else none)
  )
  written = touched.map(key => (key, tab.stored(:local, key)))
  tab.close()
  written
}

fn titles(tab: BrowserTab) -> List<Text> { from_friends(tab).map(line => Text(line.cut(',').0)) }

test "whichever puzzles open together, each is listed once, above the earlier ones" {
  set_time_limit(120s)
  var dice = random.new(each(0..6))
  home = open_blank_tab()
  home.visit("/puzzles/hens")
  var listed = List<Text>()
  for round in 0..5 {
    // Some have come before, and some are opened twice.
    opened = List.filled_by(1 + dice.below(4), _ => "Puzzle {dice.below(12)}")
    before = storage_of(home)
    var landing = List<(Text, Text?)>()
    for index, title in opened { landing.append(writes(title, before, "{round}.{index}")) }
    dice.shuffle(edit landing)
    for (key, text) in landing { home.store(:local, key, text) }
    if dice.below(2) == 0 { home.reload() }

    new = Set.of(opened.filter(title => not listed.has(title)))
    now = titles(home)
    expect now.size == new.size + listed.size
    expect Set.of(now[..new.size]) == new and now[new.size..] == listed
    listed = now
  }
}
