// Puts a spell to a puzzle's tests, and chooses which reading to put on stage.
import ./rules/any_puzzle { AnyPuzzle }
import ./rules/charms { Spell }
import ./rules/judge { Failure }
import ./rules/readers { Reader }
import ./rules/wins { Win }

pub type Verdict = uncast | failed(Failure) | passed(Win)

pub helper puzzle_exam(puzzle: AnyPuzzle, written: Spell) {
  pub live trials = puzzle.trials()
  pub live shown_count = puzzle.shown_count()
  pub live voices = puzzle.readers()
  pub live spell = written

  // The trial and the reader that are on stage.
  pub var watched: Size = 0
  pub var reader = @voices[@voices.size - 1]

  // A row from the barn stays out while the spell is being mended.
  var from_barn: List<Size> = []
  pub live listed = List.filled_by(@shown_count, index => Size(index)) + @from_barn

  // A verdict is kept with the spell that earned it, so it can't be shown for any other.
  var latest: (Spell, Verdict)? = none

  pub live verdict = if @latest is some((judged, found)) and judged == written {
    found
  } else {
    Verdict.uncast
  }

  pub fn judge_spell() {
    match wins.attempt(puzzle, written) {
      :won(win) => @latest = (win.spell, :passed(win))
      :lost(first) => stage_failure(first)
    }
  }

  // A failure that's on stage already is preferred to the first.
  fn stage_failure(first: Failure) {
    if passes_on_stage() {
      @watched = first.trial
      @reader = first.reader
    }

    if @watched >= @shown_count { @from_barn = [@watched] }
    @latest = (written, :failed(Failure { trial: @watched, reader: first_to_fail() else @reader }))
  }

  pub fn choose_reader(voice: Reader) { @reader = voice }

  // Someone who picks a row that's marked as failing wants to see it fail.
  pub fn choose_trial(index: Size) {
    @watched = index
    if @verdict != :uncast and passes_on_stage() { @reader = first_to_fail() else @reader }
  }

  fn passes_on_stage() -> Bool { judge.passes(written, @reader, @trials[@watched]) }

  // The wizard comes first, so an apprentice isn't blamed for a row that he gets wrong too.
  fn first_to_fail() -> Reader? {
    judge.first_failure(written, @voices, [@trials[@watched]])?.reader
  }
}
