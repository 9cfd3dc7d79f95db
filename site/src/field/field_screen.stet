// The open field: any spell, on any row, with any reader. All three are kept in the address.
import router
import widgets/toasts
import ../book/editing { editor }
import ../copy_button { CopyButton }
import ../performing { performance }
import ../rules/animals { Animal, Row }
import ../rules/charms { Spell }
import ../rules/notation
import ../rules/readers { Reader }
import ../workshop { Workshop }
import ./curiosities { Curiosity }
import ./links
import ./starting_row { StartingRow }

pub view FieldScreen(edit spell: Text, edit row: Text, edit reader: Reader) {
  live link = links.open(@spell, @row, router.query("reader"))
  live book = editor(@link.spell, kept_rows: [@link.start], on.change: keep())
  live start = @book.rows[0]

  // The reader is in the address, so a link or Back can change it too.
  live show =
    performance(@book, @reader, @start, also_rewinds_on: @reader, scrolls_to_verdict: :no_verdict)

  // Both are written, whichever changed, so that an edit mends a link that couldn't all be read.
  fn keep() {
    @spell = notation.write(@book.spell)
    @row = animals.letters(@start)
  }

  // Unlike an edit to a setter's rows, this brings the cursor into sight.
  fn set_start(start: Row) {
    @book.set_rows([start])
    @book.show_cursor()
  }

  fn load(curiosity: Curiosity) {
    @book.set_spell_and_rows(notation.spell(curiosity.spell), [animals.row(curiosity.start)])
  }

  <title>"The open field · Too Many Ducks"</title>
  <Workshop
    book={@book}
    show={@show}
    kinds={Animal.all}
    voices={Reader.all}
    wanted={none}
    on.choose_reader={@reader = value}
  >
    view brief() {
      <section class="brief paper">
        <h1>"The open field"</h1>
        <p>"No requests and no tests. Write what you like, or borrow from the wizard’s shelf."</p>
        for warning in @link.warnings { <p class="alert warning" role="alert">{warning}</p> }
        <div class="row shelf">
          for curiosity in Curiosity.all {
            <button class="small" on.click={load(curiosity)}>{curiosity.title}</button>
          }
        </div>
        <p class="habit"><b>{@reader.title}</b>" {@reader.habit}."</p>
      </section>
    }
    view buttons() {
      <CopyFieldLink spell={@book.spell} start={@start} reader={@reader}/>
    }
    <StartingRow row={@start} on.change={set_start(value)}/>
  </Workshop>
}

const refusal = "This browser wouldn’t copy it. Share the page’s address instead."

// The browser's own address can be behind the screen after many quick edits, so it isn't copied.
view CopyFieldLink(spell: Spell, start: Row, reader: Reader) {
  <CopyButton
    class="ghost small"
    path={links.path(spell, start, reader)}
    what="spell"
    on.refuse={toasts.show(refusal, kind: :error)}
  >
    "Copy link"
  </CopyButton>
}
