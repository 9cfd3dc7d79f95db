// The open field: any spell, on any row, with any reader. All three are kept in the address.
import router
import widgets/toasts
import ../book/editing { editor }
import ../book/scrolling
import ../book/spellbook { Spellbook }
import ../copy_button { CopyButton }
import ../rules/animals { Animal, Row }
import ../rules/notation
import ../rules/parade { Parade }
import ../rules/readers { Reader }
import ../stage/playback { player }
import ../stage/theater { Theater }
import ../workshop { Workshop }
import ./curiosities { Curiosity }
import ./links
import ./starting_row { StartingRow }

const refusal = "This browser wouldn’t copy it. Share the page’s address instead."

pub view FieldScreen(edit spell: Text, edit row: Text, edit reader: Reader) {
  live link = links.open(@spell, @row, router.query("reader"))
  live book = editor(@link.spell, kept_rows: [@link.start], on.change: keep())
  live start = @book.rows[0]
  live parade = Parade(@reader.read_aloud(@book.spell), @start)
  live show = player(@parade, on.read: scrolling.show_reading(@book.draft, value))

  task rewind {
    restart on @book.spell, @start, @reader

    @show.reset()
  }

  // Both are written, whichever changed, so that an edit mends a link that couldn't all be read.
  fn keep() {
    @spell = notation.write(@book.spell)
    @row = animals.letters(@start)
  }

  fn cast() {
    @show.seek(0)
    @show.play()
    theater.bring_into_view()
  }

  // Unlike an edit to a setter's rows, this brings the cursor into sight.
  fn set_start(start: Row) {
    @book.set_rows([start])
    @book.show_cursor()
  }

  fn load(curiosity: Curiosity) {
    @book.set_spell_and_rows(notation.spell(curiosity.spell), [animals.row(curiosity.start)])
  }

  <Workshop editor={@book} kinds={Animal.all} on.cast={cast()}>
    <title>"The open field · Too Many Ducks"</title>
    <div class="desk">
      <section class="brief paper">
        <h1>"The open field"</h1>
        <p>"No requests and no tests. Write what you like, or borrow from the wizard’s shelf."</p>
        for warning in @link.warnings { <p class="alert warning" role="alert">{warning}</p> }
        <div class="row shelf">
          for curiosity in Curiosity.all {
            <button class="small" on.click={load(curiosity)}>{curiosity.title}</button>
          }
        </div>
        <p class="habit"><b>{@reader.title}</b>" {@reader.habit}."</p>
      </section>
      <Spellbook
        editor={@book}
        kinds={Animal.all}
        reader={@reader}
        due={@parade.moves.get(@show.step)?.charm}
        on.cast={cast()}
      >
        <button class="ghost small" on.click={@book.set_spell([])}>"Clear"</button>
        // The browser's own address can be behind the screen after many quick edits, so it isn't
        // copied.
        <CopyButton
          class="ghost small"
          path={links.path(@book.spell, @start, @reader)}
          what="spell"
          on.refuse={toasts.show(refusal, kind: :error)}
        >
          "Copy link"
        </CopyButton>
      </Spellbook>
    </div>
    <div class="yard">
      <Theater
        parade={@parade}
        written={@book.spell}
        wanted={none}
        player={@show}
        voices={Reader.all}
        reader={@reader}
        on.choose={
          @reader = value
          @show.seek(0)
        }
      />
      <StartingRow row={@start} on.change={set_start(value)}/>
    </div>
  </Workshop>
}
