// A spell cast on one row, with a record of every step until it ends.
import ./animals { Animal, Row, stands_at }
import ./charms { Charm, Move, Spell, is_at_rest, is_due, is_rewritten, next_move }

// Nobody can tell in general whether a spell will stop, so it's called off past these limits.
pub const max_steps = 400
pub const max_animals = 120

// The other claims name these, so this holds them to the numbers in the rules.
claim max_steps == 400 and max_animals == 120

// A spell is `looping` once its last row repeats the one at an earlier step.
pub type Ending = stopped | looping(since: Size) | exploded | exhausted

pub spec fn is_step(spell: [Charm], before: [Animal], move: Move, after: [Animal]) -> Bool {
  is_due(spell, before, move) and is_rewritten(spell[move.charm], move.at, before, after)
}

// `moves[i]` leads from `rows[i]` to `rows[i + 1]`.
pub type Parade {
  pub readonly spell: Spell,
  pub readonly rows: List<Row>,
  pub readonly moves: List<Move>,
  pub readonly ending: Ending,
}
  claim @rows.size == @moves.size + 1 and @moves.size <= max_steps
  claim every i in 0..@moves.size { is_step(@spell, @rows[i], @moves[i], @rows[i + 1]) }
  claim (@ending == :stopped) == is_at_rest(@spell, @rows[@moves.size])
  claim if @ending is :looping(since) { since < @moves.size and @rows[since] == @rows[@moves.size] }
  claim if @ending == :exploded { @rows[@moves.size].size > max_animals }
  claim if @ending == :exhausted { @moves.size == max_steps }
  // An explosion is called off at once, so it can't fill the browser's memory.
  claim every i in 0..@moves.size { @rows[i].size <= max_animals }
  // So is a loop, at the first row that comes round again.
  claim every i in 0..@moves.size { not @rows[..i].has(@rows[i]) }

pub fn Parade.new(spell: [Charm], start: [Animal]) -> Parade {
  claim result.spell == spell and result.rows[0] == start
  claim terminates

  var rows: List<Row> = [start], moves = List<Move>()
  loop {
    decreases max_steps - moves.size

    row = rows[moves.size]
    move = next_move(spell, row) else return Parade { spell, rows, moves, ending: :stopped }
    if reason_to_call_off(rows) is some(ending) { return Parade { spell, rows, moves, ending } }
    rows.push(spell[move.charm].rewrite(row, move.at))
    moves.push(move)
  }
}

fn reason_to_call_off(rows: [Row]) -> Ending? {
  steps = rows.size - 1
  last = rows[steps]
  if last.size > max_animals { return :exploded }
  repeated = rows[..steps].find_where(row => row.size == last.size and stands_at(last, row, 0))
  if repeated is some(since) { return :looping(since) }
  if steps >= max_steps { return :exhausted }
  none
}

pub fn Parade.last_row(self) -> read Row { @rows[@moves.size] }

// The size of the longest row.
pub fn Parade.peak(self) -> Int { @rows.map(row => row.size).max() else 0 }
