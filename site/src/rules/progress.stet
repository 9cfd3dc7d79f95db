// What a player has written and won. It's saved in the browser, under the puzzles' names.
import json { Json }
import ./any_puzzle { AnyPuzzle, name_is_unique }
import ./charms { Charm, Spell, count_charms }
import ./notation
import ./puzzles { Puzzle }
import ./wins { Win }

pub type Progress { spells: Map<Text, Text> = Map(), fewest_charms: Map<Text, Int> = Map() }
  // No win, on any puzzle, is ever lost or made worse.
  claim every method {
    every name, count in old @fewest_charms {
      @fewest_charms.get(name) is some(now) and now <= count
    }
  }
  claim every method except [record_win] { @fewest_charms == old @fewest_charms }

pub Progress is Json

// Gold is for a spell that's no longer than par.
pub type Rosette = blue | gold

pub fn Progress.new() -> Progress {
  claim every puzzle: AnyPuzzle { result.shortest_win(puzzle) is none }

  Progress {}
}

// The spell as it was left, or else the puzzle's starter.
pub fn Progress.spell(self, puzzle: AnyPuzzle) -> Spell {
  saved = @spells.get(puzzle.name()) else puzzle.starter()
  notation.parse(saved) else notation.spell(puzzle.starter())
}

pub fn Progress.keep_spell(edit self, puzzle: AnyPuzzle, spell: [Charm]) {
  claim @spell(puzzle) == spell
  claim every other: AnyPuzzle {
    other == puzzle or @spells.get(other.name()) == (old @spells).get(other.name())
  }

  proof notation.reads_back(spell)
  proof name_is_unique(puzzle)
  @spells[puzzle.name()] = notation.write(spell)
}

// The fewest charms that the puzzle has been solved in.
pub fn Progress.shortest_win(self, puzzle: AnyPuzzle) -> Int? { @fewest_charms.get(puzzle.name()) }

pub fn Progress.record_win(edit self, win: Win) {
  spec used = count_charms(win.spell)
  claim @shortest_win(win.puzzle) == min(used, old @shortest_win(win.puzzle) else used)
  claim every other: AnyPuzzle {
    other == win.puzzle or @shortest_win(other) == old @shortest_win(other)
  }

  claim @spells == old @spells

  proof name_is_unique(win.puzzle)
  charm_count = count_charms(win.spell)
  @fewest_charms[win.puzzle.name()] = min(charm_count, @shortest_win(win.puzzle) else charm_count)
}

pub fn Progress.rosette(self, puzzle: AnyPuzzle) -> Rosette? {
  claim (result is none) == (@shortest_win(puzzle) is none)
  claim (result == :gold) == (@shortest_win(puzzle) is some(fewest) and fewest <= puzzle.par())

  // For a friend's puzzle, that's the par in its link.
  claim if puzzle is :from_friend(sent) {
    (result == :gold) == (@shortest_win(puzzle) is some(fewest) and fewest <= sent.par)
  }

  rosette_for(puzzle, try @shortest_win(puzzle))
}

pub fn rosette_for(puzzle: AnyPuzzle, charm_count: Int) -> Rosette {
  if charm_count <= puzzle.par() { :gold } else { :blue }
}

// Friends' puzzles don't count toward the sixteen, or their ending.
pub fn Progress.solved_count(self) -> Int {
  Puzzle.all.count(puzzle => @shortest_win(:built_in(puzzle)) is not none)
}

pub fn Progress.first_unsolved(self) -> Puzzle? {
  claim (result is none) == (every puzzle: Puzzle { @shortest_win(:built_in(puzzle)) is not none })
  claim if result is some(puzzle) { @shortest_win(:built_in(puzzle)) is none }

  Puzzle.all.first_where(puzzle => @shortest_win(:built_in(puzzle)) is none)
}
