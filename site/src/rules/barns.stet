// The barn of a puzzle that a player sets.
import json { Json }
import ./animals { Animal, Row, every_row, letters }

pub const max_beginning = 2
pub const max_following = 10

pub type Beginning = Row where it.size <= max_beginning
pub type Following = Int where 0 <= it <= max_following

// It holds each row that has `beginning`, and then up to `following` animals of these kinds, apart
// from an empty one and those on show.
pub data Barn is Json { beginning: Beginning = [], kinds: Row = [], following: Following = 0 }

// The shortest are first. There can be millions, so ask for the count before calling this.
pub fn Barn.rows(self, shown: [Row]) -> List<Row> {
  every_row(letters(@beginning), letters(@kinds_in_order()), @following)
    .filter(row => not shown.has(row))
}

pub fn Barn.count(self, shown: [Row]) -> Int {
  kinds = @kinds_in_order().size
  var fitting = if @beginning.is_empty() { 0 } else { 1 }
  for size in 1..=@following { fitting += kinds.pow(size) }
  fitting - Set.of(shown.filter(row => @fits(row))).size
}

// The order in which kinds were chosen mustn't change a puzzle.
fn Barn.kinds_in_order(self) -> Row { Animal.all.filter(kind => @kinds.has(kind)) }

fn Barn.fits(self, row: [Animal]) -> Bool {
  from = @beginning.size
  max(from, 1) <= row.size <= from + @following
    and row[..from] == @beginning
    and row[from..].all(animal => @kinds.has(animal))
}

// Whether some barn has just these rows, in this order.
pub fn is_barn(rows: [Row], shown: [Row]) -> Bool {
  longest = rows.last() else return true
  for from in 0..=min(max_beginning, longest.size) {
    barn = Barn {
      beginning: longest[..from],
      kinds: Animal.all.filter(kind => rows.any(row => row.size > from and row[from..].has(kind))),
      following: Following.of(longest.size - from) else continue,
    }

    if barn.count(shown) == rows.size and barn.rows(shown) == rows { return true }
  }

  false
}
