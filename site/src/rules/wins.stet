// Judges a spell on a whole puzzle. The page names the puzzle, and has no say in its tests or its
// readers.
import ./charms { Charm, Spell }
import ./judge { Failure, first_failure, passes }
import ./puzzles { Puzzle, readers }
import ./trials { trials_of }

// The spell passes every one of the puzzle's tests, in every one of its readers' voices.
pub spec fn solves(spell: [Charm], puzzle: Puzzle) -> Bool {
  every trial in trials_of(puzzle) {
    every reader in readers(puzzle.chapter) { passes(spell, reader, trial) }
  }
}

// Only this file can make a Win, and it takes one to show a pass or to save a rosette.
pub type Win { pub readonly puzzle: Puzzle, pub readonly spell: Spell }
  claim solves(@spell, @puzzle)

pub type Outcome = won(Win) | lost(Failure)

pub fn attempt(puzzle: Puzzle, spell: [Charm]) -> Outcome {
  claim (result is :won(_)) == solves(spell, puzzle)
  claim if result is :won(win) { win.puzzle == puzzle and win.spell == spell }

  // The row and the reader that get the blame are the puzzle's own, and do fail.
  claim if result is :lost(failure) {
    failure.trial < trials_of(puzzle).size
      and readers(puzzle.chapter).has(failure.reader)
      and not passes(spell, failure.reader, trials_of(puzzle)[failure.trial])
  }

  match first_failure(spell, readers(puzzle.chapter), trials_of(puzzle)) {
    some(failure) => :lost(failure)
    none => :won(Win { puzzle, spell })
  }
}
