import ../rules/animals
import ../rules/notation
import ../rules/parade { Parade }

fn cast(curiosity: Curiosity) -> Parade {
  Parade(notation.spell(curiosity.spell), animals.row(curiosity.start))
}

// The number of birds each time that the cat sets out from the left.
fn generations(curiosity: Curiosity) -> List<Int> {
  cast(curiosity).rows.filter(row => row[0] == :cat).map(row => row.size - 1)
}

test "the curiosities do what their names say" {
  expect generations(:fibonacci) == [1, 2, 3, 5, 8, 13, 21, 34, 55, 89]
  expect generations(:hailstones) == [7, 11, 17, 26, 13, 20, 10, 5, 8, 4, 2, 1, 2]
  expect animals.letters(cast(:sorting).last_row()) == "dddhhhgggmmppp"
  expect animals.describe(cast(:geese).last_row()) == "64 ducks"
}
