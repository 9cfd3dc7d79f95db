// Has a book's spell read aloud over a row, and keeps the book and the stage in step.
import ./book/editing { editor }
import ./book/scrolling
import ./rules/animals { Row }
import ./rules/parade { Parade }
import ./rules/readers { Reader }
import ./stage/playback
import ./stage/theater

// Whether a replay scrolls to the screen's verdict, as well as to the stage.
pub type VerdictScroll = always | if_desk_pinned | no_verdict

type Cue = wind_back | replay

// An edit to the book's spell or rows stops the parade and rewinds it. So does a change to
// `also_rewinds_on`.
pub helper performance<Key: Copy + Equal>(
  book: editor,
  reader: Reader,
  start: Row,
  also_rewinds_on: Key,
  scrolls_to_verdict: VerdictScroll,
) {
  pub live voice = reader
  pub live parade = Parade(reader.read_aloud(book.spell), start)
  pub live player = playback.player(@parade, on.read: scrolling.show_reading(book.draft, value))

  // The position of the charm that's being read.
  pub live due = @parade.moves.get(@player.step)?.charm

  // A handler that has just chosen another reader or row still sees the old parade. So it leaves a
  // cue for a task, which sees the new one.
  var cue: Cue? = none

  pub fn wind_back() { @cue = :wind_back }

  pub fn replay() { @cue = :replay }

  task take_cue {
    run while @cue is some(given)

    @cue = none
    @player.seek(0)
    if given == :replay {
      @player.play()
      bring_into_view()
    }
  }

  task rewind {
    restart on book.spell, book.rows, also_rewinds_on

    @player.reset()
  }

  // The stage goes last, so it wins if there isn't room for both.
  fn bring_into_view() {
    wants_verdict = match scrolls_to_verdict {
      :always => true
      :if_desk_pinned => scrolling.is_desk_pinned()
      :no_verdict => false
    }

    if wants_verdict { Window.scroll_into_view("verdict") }
    theater.bring_into_view()
  }
}
