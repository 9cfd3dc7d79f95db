// Where each animal stands on the stage. Animals keep their ids from step to step, so that they can
// be seen to walk to their new places.
import ../rules/animals { Animal }
import ../rules/parade { Parade }

pub const field_width = 800.0
pub const field_height = 190.0
const largest_size = 112.0

// An animal is `matched` if the next step will replace it, and `gone` if the last one did.
pub type Part = waiting | matched | gone

// The top left corner and the side of the square that an animal fills.
pub data Spot { x: F64, y: F64, size: F64 }

pub data Actor { key id: Int, animal: Animal, part: Part, spot: Spot }

data Marcher { id: Int, animal: Animal }

// The actors are in order of id, since a browser doesn't animate an element that's been reordered.
pub fn actors(parade: Parade, step: Int) -> List<Actor> {
  now = marchers(parade, step)
  var found = List<Actor>()
  for place, marcher in now {
    part = if is_matched(parade, step, place) { Part.matched } else { Part.waiting }
    found.push(Actor { id: marcher.id, animal: marcher.animal, part, spot: spot(place, now.size) })
  }

  before = marchers(parade, max(step - 1, 0))
  for place, marcher in before {
    if now.has(marcher) { continue }
    found.push(Actor {
      id: marcher.id,
      animal: marcher.animal,
      part: :gone,
      spot: spot(place, before.size),
    })
  }

  found.sorted_by(actor => actor.id)
}

fn is_matched(parade: Parade, step: Int, place: Int) -> Bool {
  move = parade.moves.get(step) else return false
  move.at <= place < move.at + parade.spell[move.charm].find.size
}

// An animal that a charm both finds and makes is the same animal, so a swap looks like a swap.
fn marchers(parade: Parade, step: Int) -> List<Marcher> {
  var line = List<Marcher>()
  for id, animal in parade.rows[0] { line.push(Marcher { id, animal }) }

  var next_id = line.size
  for move in parade.moves[..step] {
    charm = parade.spell[move.charm]
    var found: List<Marcher> = copy line[move.at..move.at + charm.find.size]
    line.remove_range(move.at, move.at + charm.find.size)
    for offset, animal in charm.make {
      if found.find_where(marcher => marcher.animal == animal) is some(index) {
        line.insert(move.at + offset, found.remove(index))
      } else {
        line.insert(move.at + offset, Marcher { id: next_id, animal })
        next_id += 1
      }
    }
  }

  line
}

// A long row wraps like text, onto as many lines as let the animals be largest.
fn spot(place: Int, count: Int) -> Spot {
  var lines = 1
  for more in 2..=8 {
    if size_on(more, count) > size_on(lines, count) * 1.15 { lines = more }
  }

  size = size_on(lines, count)
  columns = count.ceil_div(lines)
  left = (field_width - F64(columns) * size) / 2.0
  top = (field_height - F64(count.ceil_div(columns)) * size) / 2.0
  Spot { x: left + F64(place % columns) * size, y: top + F64(place / columns) * size, size }
}

fn size_on(lines: Int, count: Int) -> F64 {
  min(largest_size, min(field_width / F64(count.ceil_div(lines)), field_height / F64(lines)))
}
