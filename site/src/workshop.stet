// The frame of a screen on which a spell is written. It hears the keyboard.
import widgets/shortcuts { Command }
import ./book/editing { Edit, editor }
import ./rules/animals { Animal }

pub type Order = change(Edit) | move_cursor(Int) | cast

pub fn commands(kinds: [Animal]) -> List<Command<Order>> {
  writing = kinds.map(animal => Command {
    id: Order.change(:write(animal)),
    label: "Add a {animal.name}",
    keys: "{animal.letter}",
  })

  writing + [
    Command { id: Order.change(:erase), label: "Erase an animal", keys: "backspace" },
    Command { id: Order.move_cursor(1), label: "Next side", keys: "right" },
    Command { id: Order.move_cursor(-1), label: "Previous side", keys: "left" },
    Command { id: Order.change(:add_charm), label: "New charm", keys: "n" },
    Command { id: Order.change(:undo), label: "Undo", keys: "mod+z" },
    Command { id: Order.change(:redo), label: "Redo", keys: "mod+shift+z" },
    Command { id: Order.cast, label: "Cast the spell", keys: "mod+enter" },
  ]
}

pub view Workshop(editor: editor, kinds: [Animal], on.cast, children: view()) {
  var listener = shortcuts.Listener()

  fn obey(order: Order) {
    match order {
      :change(change) => editor.apply(change)
      :move_cursor(by) => editor.move_cursor(by)
      :cast => on.cast()
    }
  }

  <main
    class="workshop"
    on.keydown={if @listener.press(event, commands(kinds)) is some(order) { obey(order) }}
  >
    children()
  </main>
}
