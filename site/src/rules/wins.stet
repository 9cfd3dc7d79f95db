// Judges a spell on a whole puzzle. The page names the puzzle, and has no say in its tests or its
// readers.
import ./any_puzzle { AnyPuzzle }
import ./charms { Charm, Spell }
import ./judge { Failure, first_failure, passes }

// The spell passes every one of the puzzle's tests, in every one of its readers' voices.
pub spec fn solves(spell: [Charm], puzzle: AnyPuzzle) -> Bool {
  every trial in puzzle.trials() {
    every reader in puzzle.readers() { passes(spell, reader, trial) }
  }
}

// Only this file can make a Win, and it takes one to show a pass or to save a rosette.
pub type Win { pub readonly puzzle: AnyPuzzle, pub readonly spell: Spell }
  claim solves(@spell, @puzzle)

pub type Outcome = won(Win) | lost(Failure)

pub fn attempt(puzzle: AnyPuzzle, spell: [Charm]) -> Outcome {
  claim (result is :won(_)) == solves(spell, puzzle)
  claim if result is :won(win) { win.puzzle == puzzle and win.spell == spell }

  // The row and the reader that get the blame are the puzzle's own, and do fail.
  claim if result is :lost(failure) {
    failure.trial < puzzle.trials().size
      and puzzle.readers().has(failure.reader)
      and not passes(spell, failure.reader, puzzle.trials()[failure.trial])
  }

  match first_failure(spell, puzzle.readers(), puzzle.trials()) {
    some(failure) => :lost(failure)
    none => :won(Win { puzzle, spell })
  }
}
