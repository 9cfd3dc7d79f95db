// Ways for a page test to work the page, and to read it.
import test_tabs { BrowserTab, css }
import ./copier { Copier }
import ./speaker { Speaker, Tone }

// This keeps a test out of Chromium, which real sound would need.
pub data SilentSpeaker { has_voice: Bool = true }

pub SilentSpeaker is Speaker {
  fn play(self, _tone: Tone) {}
  fn speak(self, _words: Str, _pitch: F64) -> Bool { @has_voice }
}

pub data RefusingCopier {}

pub RefusingCopier is Copier {
  fn write(self, _text: Str) -> Copier.write { :ok(false) }
}

pub fn field(tab: BrowserTab) -> Text {
  label = tab.attribute(css("svg.field"), "aria-label") else panic("the field has no label")
  label.strip_prefix("In the field: ") else panic("the field's label has another form")
}

pub fn headline(tab: BrowserTab) -> Text { tab.texts(css(".bubble strong")).join("") }

// The charms in the book, as in "2 ducks → hen".
pub fn book(tab: BrowserTab) -> List<Text> {
  List.filled_by(
    tab.count(css(".charm")),
    line => "{side(tab, line, "find")} → {side(tab, line, "make")}",
  )
}

fn side(tab: BrowserTab, line: Int, name: Str) -> Text {
  label =
    tab.attribute(css("#charm-{line}-{name}"), "aria-label") else panic("the slot has no label")
  label.strip_prefix("Charm {line + 1} {name}s ") else panic("the slot's label has another form")
}

// Clears the book, and types a spell that's in the letters of notation.stet.
pub fn write(tab: BrowserTab, spell: Str) {
  tab.click("Clear")
  for letter in spell.chars {
    tab.press(match letter {
      '-' => "right"
      '.' => "n"
      else => "{letter}"
    })
  }
}

pub fn cast(tab: BrowserTab, spell: Str) {
  write(tab, spell)
  tab.click("Cast the spell")
}

// The banner waits for the end of the parade.
pub fn cast_to_the_end(tab: BrowserTab, spell: Str) {
  cast(tab, spell)
  tab.click("Skip to the end")
}

pub fn banner(tab: BrowserTab) -> List<Text> { tab.texts(css(".victory p > *")) }

pub fn status(tab: BrowserTab) -> Text { tab.texts(css(".trials [role=status]")).join("") }

// The marks on the test at some position in the list, as in ["The wizard passes", "Pip fails"].
pub fn marks(tab: BrowserTab, position: Int) -> List<Text> {
  labels(tab, ".trials li:nth-child({position}) .mark")
}

// The row that a test starts from, and the row that it requests.
pub fn trial_rows(tab: BrowserTab, position: Int) -> List<Text> {
  rows = ".trials li:nth-child({position}) .lineup"
  labels(tab, "{rows}:first-child") + labels(tab, "{rows}:last-child")
}

fn labels(tab: BrowserTab, selector: Str) -> List<Text> {
  count = tab.count(css(selector))
  List.filled_by(count, i => {
    target = if count == 1 { "{selector}" } else { "{selector}:nth-child({i + 1})" }
    tab.attribute(css(target), "aria-label") else panic("it has no label")
  })
}
