// Keeps a draft while it's edited, with its undo history.
import extra/undo
import widgets/toasts
import ../rules/animals { Animal }
import ../rules/charms { Spell }
import ./draft { Draft, Slot, max_side }

pub type Edit =
  | write(Animal)
  | erase
  | add_charm
  | remove_charm(Size)
  | move_charm(from: Size, to: Size)
  | replace(Spell)
  | undo
  | redo

pub fn slot_id(slot: Slot) -> HtmlName { "charm-{slot.line}-{slot.side.name}" }

fn open(spell: Spell) -> Draft { Draft.of(spell) else Draft.blank() }

// `kept` is the spell as it's saved, or as the address has it. `on.change` hears each spell that's
// written here, and has to keep it.
pub helper editor(kept: Spell, on.change: Spell) {
  var history = undo.History<Draft>.new()
  pub var draft = open(kept)

  pub live spell = @draft.spell()
  pub live can_undo = @history.can_undo()
  pub live can_redo = @history.can_redo()

  // Another tab, a link or Back can change what's kept. That's a step to undo, like any other. It
  // isn't passed to `on.change`, since saving it again could overwrite that tab's next edit.
  task follow_kept {
    restart on kept

    if open(kept).spell() != @spell { @history.change(edit @draft, it => it = open(kept)) }
  }

  pub fn select(slot: Slot) { @draft.select(slot) }

  pub fn move_cursor(by: Int) {
    @draft.move_cursor(by)
    Window.focus(slot_id(@draft.cursor))
  }

  pub fn apply(change: Edit) {
    if change is :write(_) and @draft.at_cursor().size == max_side {
      toasts.show("Each side of a charm holds {max_side} animals at most.")
    }

    before = @draft.spell()
    match change {
      :write(animal) => @history.change(edit @draft, it => it.write(animal))
      :erase => @history.change(edit @draft, it => it.erase())
      :add_charm => @history.change(edit @draft, it => it.add_charm())
      :remove_charm(index) => @history.change(edit @draft, it => it.remove_charm(index))
      :move_charm(from, to) => @history.change(edit @draft, it => it.move_charm(from, to))
      :replace(other) => @history.change(edit @draft, it => it = open(other))
      :undo => @history.undo(edit @draft)
      :redo => @history.redo(edit @draft)
    }

    if change == :add_charm { Window.focus(slot_id(@draft.cursor)) }
    if @spell != before { on.change(@spell) }
  }
}
