// The player's progress, as this browser keeps it.
import storage
import ./rules/charms { Spell }
import ./rules/progress { Progress }
import ./rules/puzzles { Puzzle }

live slot = storage.slot("progress", Progress())

pub live current = @slot.value

pub fn keep_spell(puzzle: Puzzle, spell: Spell) { @slot.change(it => it.keep_spell(puzzle, spell)) }

pub fn record_win(puzzle: Puzzle, spell: Spell) {
  @slot.change(it => it.record_win(puzzle, progress.count_charms(spell)))
}
