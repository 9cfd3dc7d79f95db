// Each puzzle's best winning spell. They're saved in the browser, under the puzzles' names.
import json { Json }
import ./any_puzzle { AnyPuzzle, name_is_unique }
import ./charms { Spell, count_charms }
import ./notation
import ./wins { Win, solves }

pub type BestSpells { spells: Map<Text, Text> = Map() }
  // No puzzle's best spell is ever lost, or swapped for a longer one.
  claim every method {
    every puzzle: AnyPuzzle {
      if old @spell(puzzle) is some(before) and @spell(puzzle) returns after {
        after is some(now) and count_charms(now) <= count_charms(before)
      }
    }
  }

pub BestSpells is Json

pub fn BestSpells.new() -> BestSpells {
  claim every puzzle: AnyPuzzle { result.spell(puzzle) is none }

  BestSpells {}
}

// What's saved is judged again. If it had been damaged, it could otherwise pass for a short win,
// which no real one would replace.
pub fn BestSpells.spell(self, puzzle: AnyPuzzle) -> Spell? {
  claim if result is some(best) { solves(best, puzzle) }

  kept = try notation.parse(try @spells.get(puzzle.name()))
  if wins.attempt(puzzle, kept) is :won(_) { kept } else { none }
}

pub fn BestSpells.record_win(edit self, win: Win) {
  spec was = old @spell(win.puzzle)
  spec is_longer = was is some(best) and count_charms(win.spell) > count_charms(best)
  claim if @spell(win.puzzle) returns now {
    if is_longer { now == was } else { now == win.spell }
  }

  claim every other: AnyPuzzle { other == win.puzzle or @spell(other) == old @spell(other) }

  if @spell(win.puzzle) is some(best) and count_charms(best) < count_charms(win.spell) { return }

  proof notation.reads_back(win.spell)
  proof name_is_unique(win.puzzle)
  @spells[win.puzzle.name()] = notation.write(win.spell)
}
