// Keeps a player's work while it's edited, with its undo history.
import extra/undo
import widgets/toasts
import ../rules/animals { Animal, Row }
import ../rules/charms { Spell }
import ../rules/setting { ShownRows }
import ./draft { Draft, Slot, max_side }
import ./scrolling

// All that Undo covers. Only the open field has a row to start from, and only the setter's screen
// has rows on show.
pub data Work { spell: Spell, start: Row = [], shown: ShownRows = [[]] }

pub type Edit =
  | write(Animal)
  | erase
  | add_charm
  | remove_charm(Size)
  | move_charm(from: Size, to: Size)
  | set_spell(Spell)
  | set_start(Row)
  | set_shown(ShownRows)
  | set_work(Work)
  | undo
  | redo

pub fn slot_id(slot: Slot) -> HtmlName { "charm-{slot.line}-{slot.side.name}" }

// The work with its cursor, which Undo brings back too.
data Sheet { draft: Draft, start: Row, shown: ShownRows }

fn Sheet.new(work: Work) -> Sheet {
  Sheet { draft: Draft.of(work.spell) else Draft.blank(), start: work.start, shown: work.shown }
}

fn Sheet.work(self) -> Work { Work { spell: @draft.spell(), start: @start, shown: @shown } }

// `kept` is the work as it's saved, or as the address has it. `on.change` hears each change that's
// made here, and has to keep it.
pub helper editor(kept: Work, on.change: Work) {
  var history = undo.History<Sheet>.new()
  var sheet = Sheet(kept)

  pub live draft = @sheet.draft
  pub live work = @sheet.work()
  pub live spell = @work.spell
  pub live kept_work = Sheet(kept).work()
  pub live can_undo = @history.can_undo()
  pub live can_redo = @history.can_redo()

  // Another tab, a link or Back can change what's kept. That's a step to undo, like any other. It
  // isn't passed to `on.change`, since saving it again could overwrite that tab's next edit.
  task follow_kept {
    restart on kept

    if @kept_work == @work { return }
    var next = Sheet(kept)

    // A change to the rows alone leaves the cursor where it is.
    if @kept_work.spell == @spell { next.draft = @draft }
    @history.record(replace(edit @sheet, next))
  }

  pub fn select(slot: Slot) { @sheet.draft.select(slot) }

  pub fn move_cursor(by: Int) {
    @sheet.draft.move_cursor(by)
    Window.focus(slot_id(@draft.cursor))
    scrolling.show_cursor(@draft)
  }

  pub fn apply(change: Edit) {
    if change is :write(_) and @draft.at_cursor().size == max_side {
      toasts.show("Each side of a charm holds {max_side} animals at most.")
    }

    before = @sheet
    match change {
      :write(animal) => @sheet.draft.write(animal)
      :erase => @sheet.draft.erase()
      :add_charm => @sheet.draft.add_charm()
      :remove_charm(index) => @sheet.draft.remove_charm(index)
      :move_charm(from, to) => @sheet.draft.move_charm(from, to)
      :set_spell(other) => @sheet = Sheet(Work { ..@work, spell: other })
      :set_start(row) => @sheet.start = row
      :set_shown(rows) => @sheet.shown = rows
      :set_work(other) => @sheet = Sheet(other)
      :undo => @history.undo(edit @sheet)
      :redo => @history.redo(edit @sheet)
    }

    if change == :add_charm { Window.focus(slot_id(@draft.cursor)) }

    // A charm may be removed far from the cursor, and a jump would put another under the pointer.
    // The rows on show aren't in the book at all.
    if change is not :remove_charm(_) | :set_shown(_) { scrolling.show_cursor(@draft) }

    // A step that only moved the cursor would throw away what Redo holds, for nothing.
    if @work == before.work() { return }
    if change is not :undo | :redo { @history.record(before) }
    on.change(@work)
  }
}
