// The frame of a screen on which a spell is written: the book on the desk, and the stage in the
// yard. It hears the keyboard.
import widgets/shortcuts
import ./book/editing { editor }
import ./book/keys { Order, commands }
import ./book/spellbook { Spellbook }
import ./masthead { Masthead }
import ./performing { performance }
import ./rules/animals { Animal, Row }
import ./rules/readers { Reader }
import ./stage/theater { Theater }

// `on.cast` hears of a cast before it's played. `tools` go beside Undo, and `buttons` beside Clear.
// `banner` goes on the stage once the parade is over, and `children` go below it.
pub view Workshop<Key: Copy + Equal>(
  book: editor,
  show: performance<Key>,
  kinds: [Animal],
  voices: [Reader],
  wanted: Row?,
  on.cast,
  on.choose_reader: Reader,
  brief: view(),
  tools: view(),
  buttons: view(),
  above_stage: view(),
  banner: view(),
  children: view(),
) {
  var listener = shortcuts.Listener()

  fn obey(order: Order) {
    match order {
      :write(animal) => book.write(animal)
      :erase => book.erase()
      :move_cursor(by) => book.move_cursor(by)
      :add_charm => book.add_charm()
      :undo => book.undo()
      :redo => book.redo()
      :cast => cast()
    }
  }

  fn cast() {
    on.cast()
    show.replay()
  }

  fn choose_reader(reader: Reader) {
    on.choose_reader(reader)
    show.wind_back()
  }

  // The masthead is inside the handler, so the keys still work after one of its buttons is pressed.
  <div
    class="screen"
    on.keydown={if @listener.press(event, commands(kinds)) is some(order) { obey(order) }}
  >
    <Masthead/>
    <main class="workshop">
      <div class="desk">
        brief()
        <Spellbook
          editor={book}
          kinds={kinds}
          reader={show.voice}
          due={show.due}
          tools={tools}
          on.cast={cast()}
        >
          <button class="ghost small" on.click={book.set_spell([])}>"Clear"</button>
          buttons()
        </Spellbook>
      </div>
      <div class="yard">
        above_stage()
        <Theater
          parade={show.parade}
          written={book.spell}
          wanted={wanted}
          player={show.player}
          voices={voices}
          reader={show.voice}
          on.choose={choose_reader(value)}
        >
          if show.player.is_over { banner() }
        </Theater>
        children()
      </div>
    </main>
  </div>
}
