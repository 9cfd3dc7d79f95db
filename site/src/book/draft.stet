// A spell that's being written, and the place where the next animal will go.
import ../rules/animals { Animal, Row }
import ../rules/charms { Charm, Spell }

pub const max_charms = 12
pub const max_side = 4

pub type Side = find | make

// One side of the charm at some position.
pub data Slot { line: Size, side: Side }

// The id stays with a charm as it's dragged about.
pub data Line { key id: Int, charm: Charm }

fn fits(charm: Charm) -> Bool { charm.find.size <= max_side and charm.make.size <= max_side }

// There's always a charm to write in, even if it's blank.
pub type Draft { pub readonly lines: List<Line>, pub readonly cursor: Slot, next_id: Int }
  claim @cursor.line < @lines.size <= max_charms
  claim every line in @lines { fits(line.charm) }

pub fn Draft.blank() -> Draft {
  Draft {
    lines: [Line { id: 0, charm: Charm {} }],
    cursor: Slot { line: 0, side: :find },
    next_id: 1,
  }
}

// Returns none if the spell is too large for the book.
pub fn Draft.of(spell: [Charm]) -> Draft? {
  if spell.is_empty() { return Draft.blank() }
  if spell.size > max_charms or not spell.all(fits) { return none }

  lines = List.filled_by(spell.size, id => Line { id, charm: spell[id] })
  Draft { lines, cursor: Slot { line: 0, side: :find }, next_id: spell.size }
}

pub fn Draft.spell(self) -> Spell { @lines.map(line => line.charm) }

pub fn side_of(charm: Charm, side: Side) -> edit Row {
  match side {
    :find => charm.find
    :make => charm.make
  }
}

pub fn Draft.at_cursor(self) -> read Row { side_of(@lines[@cursor.line].charm, @cursor.side) }

pub fn Draft.write(edit self, animal: Animal) {
  edit row = side_of(edit @lines[@cursor.line].charm, @cursor.side)
  if row.size < max_side { row.push(animal) }
}

pub fn Draft.erase(edit self) {
  edit row = side_of(edit @lines[@cursor.line].charm, @cursor.side)
  _ = row.pop()
}

pub fn Draft.select(edit self, slot: Slot) {
  if slot.line < @lines.size { @cursor = slot }
}

// Moves the cursor through the slots in reading order, and stops at either end.
pub fn Draft.move_cursor(edit self, by: Int) {
  place = (2 * @cursor.line + Int(@cursor.side) + by).clamp(0, 2 * @lines.size - 1)
  @cursor = Slot { line: place / 2, side: Side.all[place % 2] }
}

pub fn Draft.add_charm(edit self) {
  if @lines.size == max_charms { return }

  @lines.push(Line { id: @next_id, charm: Charm {} })
  @next_id += 1
  @cursor = Slot { line: @lines.size - 1, side: :find }
}

pub fn Draft.remove_charm(edit self, index: Size) {
  if @lines.size == 1 {
    self = Draft.blank()
    return
  }

  _ = @lines.remove(index)
  if @cursor.line > index or @cursor.line == @lines.size { @cursor.line -= 1 }
}

// The cursor goes to the charm that was moved.
pub fn Draft.move_charm(edit self, from: Size, to: Size) {
  claim is_permutation(@lines, old @lines) and @lines[to] == old @lines[from]

  line = @lines.remove(from)
  @lines.insert(to, line)
  @cursor.line = to
}
