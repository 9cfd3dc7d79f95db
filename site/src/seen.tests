// A plain model of Undo and Redo, which knows only what a tab has shown.
import test_tabs { BrowserTab }

// All the work that one tab has shown, and where Undo and Redo have got to in it.
pub data Seen { works: List<List<Text>>, at: Int = 0 }

pub fn Seen.now(self) -> List<Text> { @works[@at] }

pub fn Seen.note(edit self, work: List<Text>) {
  if work == @now() { return }
  @at += 1
  @works.truncate(@at)
  @works.push(work)
}

pub fn Seen.undo(edit self) { @at = max(@at - 1, 0) }

pub fn Seen.redo(edit self) { @at = min(@at + 1, @works.size - 1) }

pub fn Seen.expect_buttons(self, tab: BrowserTab) {
  expect tab.is_enabled("Undo") == (@at > 0)
  expect tab.is_enabled("Redo") == (@at < @works.size - 1)
}
