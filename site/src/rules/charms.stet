// Charms, spells and steps. A step uses the first charm that applies, at its leftmost match.
import ./animals { Animal, Row, stands_at }

// A charm with nothing to find is unfinished, and never applies.
pub data Charm { find: Row = [], make: Row = [] }

// A spell is its charms, in order.
pub type Spell = List<Charm>

// Unfinished charms do nothing, so they aren't counted.
pub fn count_charms(spell: [Charm]) -> Int {
  claim result == spell.size - spell.count(charm => charm.find.size == 0)

  spell.count(charm => not charm.find.is_empty())
}

// Which charm of a spell a step uses, and where in the row its match begins.
pub data Move { charm: Size, at: Size }

pub spec fn matches_at(charm: Charm, row: [Animal], at: Int) -> Bool {
  charm.find.size > 0
    and 0 <= at
    and at + charm.find.size <= row.size
    and row[at..at + charm.find.size] == charm.find
}

pub spec fn applies(charm: Charm, row: [Animal]) -> Bool {
  any at in 0..row.size { matches_at(charm, row, at) }
}

pub spec fn is_at_rest(spell: [Charm], row: [Animal]) -> Bool {
  every index in 0..spell.size { not applies(spell[index], row) }
}

// The move's charm matches there, it matches nowhere further left, and no earlier charm applies.
pub spec fn is_due(spell: [Charm], row: [Animal], move: Move) -> Bool {
  move.charm < spell.size
    and matches_at(spell[move.charm], row, move.at)
    and (every at in 0..move.at { not matches_at(spell[move.charm], row, at) })
    and (every index in 0..move.charm { not applies(spell[index], row) })
}

// The match gives way to what the charm makes, and the animals on either side stay as they were.
pub spec fn is_rewritten(charm: Charm, at: Int, before: [Animal], after: [Animal]) -> Bool {
  matches_at(charm, before, at)
    and after == before[..at] + charm.make + before[at + charm.find.size..]
}

fn Charm.leftmost_match(self, row: [Animal]) -> Size? {
  claim (result is none) == not applies(self, row)
  claim if result is some(at) {
    matches_at(self, row, at) and (every earlier in 0..at { not matches_at(self, row, earlier) })
  }

  if @find.is_empty() { return none }
  for at in 0..row.size - @find.size + 1 {
    if stands_at(@find, row, at) { return at }
  }

  none
}

pub fn next_move(spell: [Charm], row: [Animal]) -> Move? {
  claim (result is none) == is_at_rest(spell, row)
  claim if result is some(move) { is_due(spell, row, move) }

  for index, charm in spell {
    if charm.leftmost_match(row) is some(at) { return Move { charm: index, at } }
  }

  none
}

pub fn Charm.rewrite(self, row: [Animal], at: Size) -> Row {
  proved require matches_at(self, row, at)
  claim is_rewritten(self, at, row, result)

  row[..at] + @make + row[at + @find.size..]
}
