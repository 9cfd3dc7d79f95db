// The player's progress, as this browser keeps it.
import storage
import ./rules/charms { Spell }
import ./rules/progress { Progress }
import ./rules/puzzles { Puzzle }
import ./rules/wins { Win }

live slot = storage.slot("progress", Progress())

pub live current = @slot.value

pub fn keep_spell(puzzle: Puzzle, spell: Spell) { @slot.change(it => it.keep_spell(puzzle, spell)) }

pub fn record_win(win: Win) { @slot.change(it => it.record_win(win)) }
