// The shapes of the record. Each step is a column, with its row stood on end: the leftmost animal
// is at the bottom, and each animal is one unit high. So a column's height is the population.
import ../rules/animals { Animal }
import ../rules/parade { Parade }

pub const column_width = 10

// The chart is at least this many animals high, so that two ducks don't fill it.
const least_height = 6

pub fn height(parade: Parade) -> Int { max(parade.peak(), least_height) }

// One path for all the animals of a kind, since an explosion has too many to draw one by one.
pub fn outline(parade: Parade, kind: Animal) -> Text {
  // Narrow columns touch, or their gaps would shimmer.
  width = if parade.rows.size > 70 { column_width } else { column_width - 1 }
  floor = height(parade)
  var path = ""
  for step, row in parade.rows {
    for run in animals.runs(row) {
      if run.animal != kind { continue }
      path.add("M{step * column_width} {floor - run.from}v-{run.size}h{width}v{run.size}z")
    }
  }

  path
}
