// The puzzles that have come from friends. Each is known by its code, and has a turn, which is
// higher for a later arrival. Those that arrive together, in different tabs, may share one.
import json { Json }
import ./challenge_codes
import ./challenges { Challenge }

// Earlier versions saved them all in one list, latest first.
pub data OldArrivals is Json { codes: List<Text> = [] }

pub data Arrivals { turns: Map<Text, Int> = Map() }

// What a browser has saved: the old list, and each later puzzle's turn, or none if that's damaged.
pub fn Arrivals.from_saved(old_list: OldArrivals, saved_turns: Map<Text, u32?>) -> Arrivals {
  var turns = Map<Text, Int>()

  // New turns count up from 1. So the old list counts down from 0, which keeps it in its order and
  // below them all, with no need to save it again.
  for index, code in old_list.codes { turns[code] = -index }

  // A puzzle whose turn is damaged loses only its place, and goes level with the old list's top.
  for code, turn in saved_turns { turns[code] = turn else 0 }

  Arrivals { turns }
}

// Puzzles that there was no room to save go above the rest, as if they had just come in this order.
pub fn Arrivals.with_unsaved(take self, codes: [Text]) -> Arrivals {
  for code in codes { _ = @add(code) }
  self
}

// A puzzle that has come before keeps its turn. Returns the puzzle's turn.
pub fn Arrivals.add(edit self, code: Str) -> Int {
  claim @turns.get(code) == result
  claim every other: Text {
    other == code or @turns.get(other) == (old @turns).get(other)
  }

  claim if (old @turns).get(code) is some(turn) {
    result == turn
  } else {
    every _, earlier in old @turns { earlier < result }
  }

  if @turns.get(code) is some(turn) { return turn }
  next = (@turns.values().max() else 0) + 1
  @turns[code] = next
  next
}

// Each code once, latest first. A tie goes by the code, so that every tab shows the same order.
fn Arrivals.codes(self) -> List<Text> {
  claim is_permutation(result, @turns.keys())
  claim every i in 1..result.size {
    (above, below) = (result[i - 1], result[i])
    @turns[above] > @turns[below] or (@turns[above] == @turns[below] and above <= below)
  }

  @turns.keys().sorted_by(code => (-@turns[code], code[..]))
}

// One that's been damaged in storage is left out, and spoils no other.
pub fn Arrivals.challenges(self) -> List<Challenge> {
  @codes().filter_map(code => challenge_codes.open(code))
}
