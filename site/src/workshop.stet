// The frame of a screen on which a spell is written. It hears the keyboard.
import widgets/shortcuts
import ./book/editing { editor }
import ./book/keys { Order, commands }
import ./masthead { Masthead }
import ./rules/animals { Animal }

pub view Workshop(editor: editor, kinds: [Animal], on.cast, children: view()) {
  var listener = shortcuts.Listener()

  fn obey(order: Order) {
    match order {
      :write(animal) => editor.write(animal)
      :erase => editor.erase()
      :move_cursor(by) => editor.move_cursor(by)
      :add_charm => editor.add_charm()
      :undo => editor.undo()
      :redo => editor.redo()
      :cast => on.cast()
    }
  }

  // The masthead is inside the handler, so the keys still work after one of its buttons is pressed.
  <div
    class="screen"
    on.keydown={if @listener.press(event, commands(kinds)) is some(order) { obey(order) }}
  >
    <Masthead/>
    <main class="workshop">children()</main>
  </div>
}
