// The puzzles that have come from friends. Each is known by its code, and has a turn, which is
// higher for a later arrival. Those that arrive together, in different tabs, may share one.
import json { Json }
import ./challenge_codes
import ./challenges { Challenge }

// Earlier versions saved them all in one list, latest first.
pub data OldArrivals is Json { codes: List<Text> = [] }

pub data Arrivals { turns: Map<Text, Int> = Map() }

// A puzzle that has come before keeps its turn. Returns the puzzle's turn.
pub fn Arrivals.add(edit self, code: Str) -> Int {
  claim @turns.get(code) == result
  claim every other: Text {
    other == code or @turns.get(other) == (old @turns).get(other)
  }

  claim if (old @turns).get(code) is some(turn) {
    result == turn
  } else {
    every _, earlier in old @turns { earlier < result }
  }

  if @turns.get(code) is some(turn) { return turn }
  next = (@turns.values().max() else 0) + 1
  @turns[code] = next
  next
}

// Each code once, latest first. A tie goes by the code, so that every tab shows the same order.
fn Arrivals.codes(self) -> List<Text> {
  claim is_permutation(result, @turns.keys())
  claim every i in 1..result.size {
    (above, below) = (result[i - 1], result[i])
    @turns[above] > @turns[below] or (@turns[above] == @turns[below] and above <= below)
  }

  @turns.keys().sorted_by(code => (-@turns[code], code[..]))
}

// One that's been damaged in storage is left out, and spoils no other.
pub fn Arrivals.challenges(self) -> List<Challenge> {
  @codes().filter_map(code => challenge_codes.open(code))
}
