// What the keyboard does in the spellbook.
import widgets/shortcuts { Command }
import ../rules/animals { Animal }

pub type Order = write(Animal) | erase | move_cursor(Int) | add_charm | undo | redo | cast

pub fn commands(kinds: [Animal]) -> List<Command<Order>> {
  writing = kinds.map(animal => Command {
    id: Order.write(animal),
    label: "Add a {animal.name}",
    keys: "{animal.letter}",
  })

  writing + [
    Command { id: Order.erase, label: "Erase an animal", keys: "backspace" },
    Command { id: Order.move_cursor(1), label: "Next side", keys: "right" },
    Command { id: Order.move_cursor(-1), label: "Previous side", keys: "left" },
    Command { id: Order.add_charm, label: "New charm", keys: "n" },
    Command { id: Order.undo, label: "Undo", keys: "mod+z" },
    Command { id: Order.redo, label: "Redo", keys: "mod+shift+z" },
    Command { id: Order.cast, label: "Cast the spell", keys: "mod+enter" },
  ]
}
