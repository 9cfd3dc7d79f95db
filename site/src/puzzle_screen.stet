// One puzzle: its request, the spellbook, the parade and the tests.
import ./best_spell { BestSpell }
import ./book/editing { editor }
import ./book/scrolling
import ./book/spellbook { Spellbook }
import ./brief { Brief }
import ./examining { examiner }
import ./friends/sharing { CopyLink }
import ./rules/any_puzzle { AnyPuzzle }
import ./rules/notation
import ./rules/parade { Parade }
import ./saved
import ./stage/playback { player }
import ./stage/theater { Theater }
import ./trial_list { TrialList }
import ./victory { Victory }
import ./workshop { Workshop }

pub view PuzzleScreen(puzzle: AnyPuzzle, on.win) {
  live kinds = puzzle.tray()
  live starter = notation.spell(puzzle.starter())
  live kept = saved.current.spell(puzzle)
  live book = editor(@kept, on.change: keep())
  live exam = examiner(puzzle, @book.spell)
  live trial = @exam.trials[@exam.watched]
  live parade = Parade(@exam.reader.read_aloud(@book.spell), @trial.start)
  live show = player(@parade, on.read: scrolling.show_reading(@book.draft, value))

  task rewind {
    restart on @book.spell

    @show.reset()
  }

  fn keep() { saved.keep_spell(puzzle, @book.spell) }

  fn cast() {
    @exam.judge_spell()
    if @exam.verdict is :passed(win) {
      saved.record_win(win)
      on.win()
    }

    replay()
  }

  fn replay() {
    @show.seek(0)
    @show.play()

    // The stage goes last, so it wins if there isn't room for both.
    if scrolling.is_desk_pinned() { Window.scroll_into_view("verdict") }
    theater.bring_into_view()
  }

  <Workshop editor={@book} kinds={@kinds} on.cast={cast()}>
    <title>"{puzzle.title()} · Too Many Ducks"</title>
    <div class="desk">
      <Brief puzzle={puzzle}/>
      <Spellbook
        editor={@book}
        kinds={@kinds}
        reader={@exam.reader}
        due={@parade.moves.get(@show.step)?.charm}
        on.cast={cast()}
      >
        view tools() {
          <BestSpell puzzle={puzzle} on.choose={@book.set_spell(value)}/>
        }
        <button class="ghost small" on.click={@book.set_spell([])}>"Clear"</button>
        if not @starter.is_empty() {
          <button class="ghost small" on.click={@book.set_spell(@starter)}>"Start over"</button>
        }
        if puzzle is :from_friend(challenge) {
          <CopyLink class="ghost small" challenge={challenge}>"Copy puzzle link"</CopyLink>
        }
      </Spellbook>
    </div>
    <div class="yard">
      <Theater
        parade={@parade}
        written={@book.spell}
        wanted={@trial.wanted}
        player={@show}
        voices={@exam.voices}
        reader={@exam.reader}
        on.choose={
          @exam.choose_reader(value)
          @show.seek(0)
        }
      >
        if @exam.verdict is :passed(win) and @show.is_over { <Victory win={win}/> }
      </Theater>
      <TrialList
        exam={@exam}
        on.choose={
          @exam.choose_trial(value)
          replay()
        }
      />
    </div>
  </Workshop>
}
