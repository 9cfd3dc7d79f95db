// Keeps charms in sight, in a window where they scroll inside the book.
import ./draft { Draft }

const charms_in_sight = 5

pub fn line_id(line: Int) -> HtmlName { "charm-{line}" }

// Shows the charm that's being read, or else the cursor's, with its nearest neighbors.
pub fn show_reading(draft: Draft, due: Size?) {
  count = min(charms_in_sight, draft.lines.size)
  first = ((due else draft.cursor.line) - count / 2).clamp(0, draft.lines.size - count)
  show(first + count - 1)
  show(first)
}

pub fn show_cursor(draft: Draft) { show(draft.cursor.line) }

// Where the desk isn't pinned, the page would scroll, and take the stage away.
fn show(line: Int) {
  if is_desk_pinned() { Window.scroll_into_view(line_id(line)) }
}

// This is the query in style.css.
pub fn is_desk_pinned() -> Bool {
  Window.matches_media("(min-width: 60rem) and (min-height: 32rem)")
}
