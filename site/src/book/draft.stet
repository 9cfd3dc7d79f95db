// A spell that's being written, and the place where the next animal will go.
import ../rules/animals { Animal, Row }
import ../rules/charms { Charm, Spell }

pub const max_charms = 12
pub const max_side = 4

pub type Side = find | make

// One side of the charm at some position.
pub data Slot { line: Size, side: Side }

// The id stays with a charm as it's dragged about.
pub data Line { key id: Int, charm: Charm }

fn fits(charm: Charm) -> Bool { charm.find.size <= max_side and charm.make.size <= max_side }

// The limits as the rules give them. The numbers are repeated so that the code isn't its own judge.
spec fn is_within_limits(spell: [Charm]) -> Bool {
  spell.size <= 12 and (every charm in spell { charm.find.size <= 4 and charm.make.size <= 4 })
}

// There's always a charm to write in, even if it's blank.
pub type Draft { pub readonly lines: List<Line>, pub readonly cursor: Slot, next_id: Int }
  claim @cursor.line < @lines.size
  claim is_within_limits(@lines.map(line => line.charm))
  // The page finds a charm by its id, so a shared id would have it edit the wrong one.
  claim every later, line in @lines {
    line.id < @next_id and (every earlier in 0..later { @lines[earlier].id != line.id })
  }

pub fn Draft.blank() -> Draft {
  claim result.spell() == [Charm {}]

  Draft {
    lines: [Line { id: 0, charm: Charm {} }],
    cursor: Slot { line: 0, side: :find },
    next_id: 1,
  }
}

// Returns none if the spell is too large for the book.
pub fn Draft.of(spell: [Charm]) -> Draft? {
  claim (result is not none) == is_within_limits(spell)
  claim if result is some(draft) {
    if spell.is_empty() { draft.spell() == [Charm {}] } else { draft.spell() == spell }
  }

  if spell.is_empty() { return Draft.blank() }
  if spell.size > max_charms or not spell.all(fits) { return none }

  lines = List.filled_by(spell.size, id => Line { id, charm: spell[id] })
  Draft { lines, cursor: Slot { line: 0, side: :find }, next_id: spell.size }
}

pub fn Draft.spell(self) -> Spell {
  claim result.size == @lines.size and (every i, line in @lines { result[i] == line.charm })

  @lines.map(line => line.charm)
}

pub fn side_of(charm: Charm, side: Side) -> edit Row {
  match side {
    :find => charm.find
    :make => charm.make
  }
}

pub fn Draft.at_cursor(self) -> read Row { side_of(@lines[@cursor.line].charm, @cursor.side) }

// The side at the cursor now holds `row`. The cursor and every other side are as they were.
spec fn is_side_set(before: Draft, after: Draft, row: [Animal]) -> Bool {
  at = before.cursor.line
  (was, now) = (before.lines[at].charm, after.lines[at].charm)
  is_set = match before.cursor.side {
    :find => now.find == row and now.make == was.make
    :make => now.make == row and now.find == was.find
  }

  is_set and after.cursor == before.cursor and after.spell() == before.spell().with_item_at(at, now)
}

pub fn Draft.write(edit self, animal: Animal) {
  spec was = old @at_cursor()
  claim is_side_set(old self, self, if was.size < 4 { was + [animal] } else { was })

  edit row = side_of(edit @lines[@cursor.line].charm, @cursor.side)
  if row.size < max_side { row.push(animal) }
}

pub fn Draft.erase(edit self) {
  spec was = old @at_cursor()
  claim is_side_set(old self, self, was[..max(was.size - 1, 0)])

  edit row = side_of(edit @lines[@cursor.line].charm, @cursor.side)
  _ = row.pop()
}

pub fn Draft.select(edit self, slot: Slot) {
  claim @lines == old @lines

  if slot.line < @lines.size { @cursor = slot }
}

// Moves the cursor through the slots in reading order, and stops at either end.
pub fn Draft.move_cursor(edit self, by: Int) {
  claim @lines == old @lines

  place = (2 * @cursor.line + Int(@cursor.side) + by).clamp(0, 2 * @lines.size - 1)
  @cursor = Slot { line: place / 2, side: Side.all[place % 2] }
}

pub fn Draft.add_charm(edit self) {
  spec was = old @spell()
  claim if was.size < 12 { @spell() == was + [Charm {}] } else { @spell() == was }

  if @lines.size == max_charms { return }

  @lines.push(Line { id: @next_id, charm: Charm {} })
  @next_id += 1
  @cursor = Slot { line: @lines.size - 1, side: :find }
}

pub fn Draft.remove_charm(edit self, index: Size) {
  spec was = old @spell()
  claim if was.size > 1 { @spell() == was.without(index) } else { @spell() == [Charm {}] }

  if @lines.size == 1 {
    self = Draft.blank()
    return
  }

  _ = @lines.remove(index)
  if @cursor.line > index or @cursor.line == @lines.size { @cursor.line -= 1 }
}

// The cursor goes to the charm that was moved.
pub fn Draft.move_charm(edit self, from: Size, to: Size) {
  claim is_permutation(@lines, old @lines) and @lines[to] == old @lines[from]

  // Order decides which charm is used, so the others have to keep theirs.
  claim @lines.without(to) == (old @lines).without(from)

  line = @lines.remove(from)
  @lines.insert(to, line)
  @cursor.line = to
}
