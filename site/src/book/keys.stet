// What the keyboard does in the spellbook.
import widgets/shortcuts { Command }
import ../rules/animals { Animal }
import ./editing { Edit }

pub type Order = change(Edit) | move_cursor(Int) | cast

pub fn commands(kinds: [Animal]) -> List<Command<Order>> {
  writing = kinds.map(animal => Command {
    id: Order.change(:write(animal)),
    label: "Add a {animal.name}",
    keys: "{animal.letter}",
  })

  writing + [
    Command { id: Order.change(:erase), label: "Erase an animal", keys: "backspace" },
    Command { id: Order.move_cursor(1), label: "Next side", keys: "right" },
    Command { id: Order.move_cursor(-1), label: "Previous side", keys: "left" },
    Command { id: Order.change(:add_charm), label: "New charm", keys: "n" },
    Command { id: Order.change(:undo), label: "Undo", keys: "mod+z" },
    Command { id: Order.change(:redo), label: "Redo", keys: "mod+shift+z" },
    Command { id: Order.cast, label: "Cast the spell", keys: "mod+enter" },
  ]
}
