// The player's progress, as this browser keeps it.
import storage
import ./rules/any_puzzle { AnyPuzzle }
import ./rules/arrivals { Arrivals }
import ./rules/best_spells { BestSpells }
import ./rules/challenges { Challenge }
import ./rules/charms { Spell }
import ./rules/progress { Progress }
import ./rules/setting { Setting }
import ./rules/wins { Win }

live slot = storage.slot("progress", Progress())

// These have their own slot, since a tab that still runs the first version would drop them from
// Progress at its next edit.
live best_slot = storage.slot("best_spells", BestSpells())

live arrivals_slot = storage.slot("from_friends", Arrivals())
live draft_slot = storage.slot("puzzle_draft", Setting {})

pub live current = @slot.value
pub live best = @best_slot.value
pub live arrivals = @arrivals_slot.value
pub live draft = @draft_slot.value

pub fn keep_spell(puzzle: AnyPuzzle, spell: Spell) {
  @slot.change(it => it.keep_spell(puzzle, spell))
}

pub fn record_win(win: Win) {
  @slot.change(it => it.record_win(win))
  @best_slot.change(it => it.record_win(win))
}

pub fn receive(challenge: Challenge) { @arrivals_slot.change(it => it.add(challenge)) }

pub fn change_draft(change: pure fn(edit Setting)) { @draft_slot.change(change) }
