// One puzzle: its request, the spellbook, the parade and the tests.
import ./best_spell { BestSpell }
import ./book/editing { editor }
import ./brief { Brief }
import ./friends/sharing { CopyPuzzleLink }
import ./performing { performance }
import ./puzzle_exam { puzzle_exam }
import ./rules/any_puzzle { AnyPuzzle }
import ./rules/notation
import ./saved
import ./trial_list { TrialList }
import ./victory { Victory }
import ./workshop { Workshop }

pub view PuzzleScreen(puzzle: AnyPuzzle, on.win) {
  live kinds = puzzle.tray()
  live starter = notation.spell(puzzle.starter())
  live kept = saved.progress.spell(puzzle)
  live book = editor(@kept, on.change: keep())
  live exam = puzzle_exam(puzzle, @book.spell)
  live trial = @exam.trials[@exam.watched]

  // A new row or reader doesn't rewind the parade by itself, since a cast chooses them, and then
  // plays. A small window scrolls only to the stage.
  live show = performance(
    @book,
    @exam.reader,
    @trial.start,
    also_rewinds_on: (),
    scrolls_to_verdict: :if_desk_pinned,
  )

  fn keep() { saved.keep_spell(puzzle, @book.spell) }

  fn judge() {
    @exam.judge_spell()
    if @exam.verdict is :passed(win) {
      saved.record_win(win)
      on.win()
    }
  }

  <title>"{puzzle.title()} · Too Many Ducks"</title>
  <Workshop
    book={@book}
    show={@show}
    kinds={@kinds}
    voices={@exam.voices}
    wanted={@trial.wanted}
    on.cast={judge()}
    on.choose_reader={@exam.choose_reader(value)}
  >
    view brief() { <Brief puzzle={puzzle}/> }
    view tools() {
      <BestSpell puzzle={puzzle} on.choose={@book.set_spell(value)}/>
    }
    view buttons() {
      if not @starter.is_empty() {
        <button class="ghost small" on.click={@book.set_spell(@starter)}>"Start over"</button>
      }
      if puzzle is :from_friend(challenge) {
        <CopyPuzzleLink class="ghost small" challenge={challenge}>
          "Copy puzzle link"
        </CopyPuzzleLink>
      }
    }
    view banner() {
      if @exam.verdict is :passed(win) { <Victory win={win}/> }
    }
    <TrialList
      exam={@exam}
      on.choose={
        @exam.choose_trial(value)
        @show.replay()
      }
    />
  </Workshop>
}
