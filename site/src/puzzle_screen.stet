// One puzzle: its request, the spellbook and the parade.
import ./book/editing { editor }
import ./book/spellbook { Spellbook }
import ./rules/animals
import ./rules/notation
import ./rules/parade { Parade }
import ./rules/puzzles { Puzzle }
import ./rules/readers { Reader }
import ./rules/trials { trials_of }
import ./stage/playback { player }
import ./stage/theater { Theater }
import ./workshop { Workshop }

pub view PuzzleScreen(puzzle: Puzzle) {
  live voices = puzzles.readers(puzzle.chapter)
  live kinds = animals.row(puzzle.tray)
  live trial = trials_of(puzzle)[0]

  var reader = @voices[@voices.size - 1]

  live book = editor(notation.spell(puzzle.starter), on.change: @show.seek(0))
  live parade = Parade(@reader.read_aloud(@book.spell), @trial.start)
  live show = player(@parade)

  fn watch(voice: Reader) {
    @reader = voice
    @show.seek(0)
  }

  fn cast() {
    @show.seek(0)
    @show.play()
  }

  <Workshop editor={@book} kinds={@kinds} on.cast={cast()}>
    <title>"{puzzle.title} · Too Many Ducks"</title>
    <div class="desk">
      <section class="brief paper">
        <h1>{puzzle.title}</h1>
        <p>{puzzles.request(puzzle)}</p>
      </section>
      <Spellbook
        editor={@book}
        kinds={@kinds}
        reader={@reader}
        due={@parade.moves.get(@show.step)?.charm}
        on.cast={cast()}
      >
        <button
          class="ghost small"
          on.click={@book.apply(:replace(notation.spell(puzzle.starter)))}
        >
          "Start over"
        </button>
      </Spellbook>
    </div>
    <div class="yard">
      <Theater
        parade={@parade}
        written={@book.spell}
        wanted={@trial.wanted}
        player={@show}
        voices={@voices}
        reader={@reader}
        on.choose={watch(value)}
      />
    </div>
  </Workshop>
}
