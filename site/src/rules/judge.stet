// Decides whether a spell passes.
import ./animals { Animal, Row }
import ./charms { Charm, Move, is_at_rest, next_move }
import ./parade { Ending, Parade, is_step, max_animals, max_steps }
import ./readers { Reader }

// One test: a row to start from, and the row that's requested.
pub data Trial { start: Row, wanted: Row }

// A reading that went wrong, by its trial's position.
pub data Failure { trial: Size, reader: Reader }

// The row after some steps, by the rule alone. It stays put once no charm applies, or once it's too
// long. This knows nothing of loops, so it also checks that the parade is right to cut them short.
spec fn row_after(spell: [Charm], start: [Animal], steps: Int) -> [Animal] {
  if steps <= 0 { return start }
  row = row_after(spell, start, steps - 1)
  if row.size > max_animals { return row }
  move = next_move(spell, row) else return row
  charm = spell[move.charm]
  row[..move.at] + charm.make + row[move.at + charm.find.size..]
}

// Within the limits, the spell reaches exactly the requested row, and there no charm applies.
spec fn stops_as_wanted(spell: [Charm], trial: Trial) -> Bool {
  row_after(spell, trial.start, max_steps) == trial.wanted and is_at_rest(spell, trial.wanted)
}

pub fn is_success(parade: Parade, wanted: [Animal]) -> Bool {
  claim result == stops_as_wanted(parade.spell, Trial { start: parade.rows[0], wanted })

  proof follows_the_rule(parade, max_steps)
  parade.ending == :stopped and parade.last_row() == wanted
}

pub fn passes(spell: [Charm], reader: Reader, trial: Trial) -> Bool {
  claim result == stops_as_wanted(reader.read_aloud(spell), trial)

  is_success(Parade(reader.read_aloud(spell), trial.start), trial.wanted)
}

// Returns none if the spell passes, which takes every trial in every reader's voice.
pub fn first_failure(spell: [Charm], readers: [Reader], trials: [Trial]) -> Failure? {
  claim (result is none) == (every trial in trials {
    every reader in readers { passes(spell, reader, trial) }
  })

  claim if result is some(failure) {
    failure.trial < trials.size
      and readers.has(failure.reader)
      and not passes(spell, failure.reader, trials[failure.trial])
  }

  for index, trial in trials {
    for reader in readers {
      if not passes(spell, reader, trial) { return Failure { trial: index, reader } }
    }
  }

  none
}

// Which of a parade's rows it would be on after some steps, if a loop were left to go round.
spec fn position_after(parade: Parade, steps: Int) -> Int {
  claim 0 <= result <= parade.moves.size
  claim if steps >= 0 and parade.ending is not :looping(_) {
    result == min(steps, parade.moves.size)
  }

  if steps <= 0 { return 0 }
  before = position_after(parade, steps - 1)
  if before < parade.moves.size { return before + 1 }
  if parade.ending is :looping(since) { since + 1 } else { before }
}

proof fn follows_the_rule(parade: Parade, steps: Int) {
  require 0 <= steps <= max_steps
  claim row_after(parade.spell, parade.rows[0], steps) == parade.rows[position_after(parade, steps)]

  if steps > 0 { follows_the_rule(parade, steps - 1) }
}
