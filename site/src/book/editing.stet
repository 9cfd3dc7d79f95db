// Keeps a player's work while it's edited, with its undo history.
import extra/undo
import widgets/toasts
import ../rules/animals { Animal, Row }
import ../rules/charms { Spell }
import ./draft { Draft, Slot, max_side }
import ./scrolling

// All that Undo brings back: the spell with its cursor, and any rows that the screen lets
// the player edit.
data Work { draft: Draft, rows: List<Row> }

// The parts of the work that are no longer as they're kept.
pub data Change { spell: Spell?, rows: List<Row>? }

pub fn slot_id(slot: Slot) -> HtmlName { "charm-{slot.line}-{slot.side.name}" }

fn open(spell: Spell) -> Draft { Draft.of(spell) else Draft.blank() }

// `kept_spell` and `kept_rows` are the work as it's saved, or as the address has it. `on.change`
// hears each change that's made here, and has to keep it.
pub helper editor(kept_spell: Spell, kept_rows: List<Row> = [], on.change: Change) {
  live kept = Work { draft: open(kept_spell), rows: kept_rows }
  var work = @kept
  var history = undo.History<Work>.new()

  pub live draft = @work.draft
  pub live spell = @draft.spell()
  pub live rows = @work.rows
  pub live can_undo = @history.can_undo()
  pub live can_redo = @history.can_redo()

  // Another tab, a link or Back can change what's kept. That's a step to undo, like any other. It
  // isn't passed to `on.change`, since saving it again could overwrite that tab's next edit.
  task follow_kept {
    restart on kept_spell, kept_rows

    if is_same_as(@kept) { return }
    @history.record(@work)
    @work.rows = kept_rows

    // A change to the rows alone leaves the cursor where it is.
    if @kept.draft.spell() != @spell { @work.draft = @kept.draft }
  }

  pub fn select(slot: Slot) { @work.draft.select(slot) }

  pub fn move_cursor(by: Int) {
    @work.draft.move_cursor(by)
    focus_cursor()
    show_cursor()
  }

  pub fn write(animal: Animal) {
    if @draft.at_cursor().size == max_side {
      toasts.show("Each side of a charm holds {max_side} animals at most.")
    }

    make_edit(it => it.draft.write(animal))
    show_cursor()
  }

  pub fn erase() {
    make_edit(it => it.draft.erase())
    show_cursor()
  }

  pub fn add_charm() {
    make_edit(it => it.draft.add_charm())
    focus_cursor()
    show_cursor()
  }

  // A charm may be removed far from the cursor, and a jump would put another under the pointer.
  pub fn remove_charm(index: Size) { make_edit(it => it.draft.remove_charm(index)) }

  pub fn move_charm(from: Size, to: Size) {
    make_edit(it => it.draft.move_charm(from, to))
    show_cursor()
  }

  pub fn set_spell(spell: Spell) { set_spell_and_rows(spell, @rows) }

  // The rows aren't in the book, so it stays where it is.
  pub fn set_rows(rows: List<Row>) { make_edit(it => it.rows = rows) }

  pub fn set_spell_and_rows(spell: Spell, rows: List<Row>) {
    make_edit(it => it = Work { draft: open(spell), rows })
    show_cursor()
  }

  pub fn undo() {
    if @history.undo(edit @work) { report_change() }
    show_cursor()
  }

  pub fn redo() {
    if @history.redo(edit @work) { report_change() }
    show_cursor()
  }

  pub fn show_cursor() { scrolling.show_cursor(@draft) }

  fn focus_cursor() { Window.focus(slot_id(@draft.cursor)) }

  fn make_edit(change: pure fn(edit Work)) {
    before = @work
    change(edit @work)

    // A step that only moved the cursor would throw away what Redo holds, for nothing.
    if is_same_as(before) { return }
    @history.record(before)
    report_change()
  }

  // The cursor doesn't count.
  fn is_same_as(other: Work) -> Bool { other.draft.spell() == @spell and other.rows == @rows }

  fn report_change() {
    on.change(Change {
      spell: if @spell != @kept.draft.spell() { @spell } else { none },
      rows: if @rows != kept_rows { @rows } else { none },
    })
  }
}
