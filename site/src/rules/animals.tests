test "a row's letters read back as the same row" (animals: List<Animal>) {
  expect parse_row(letters(animals)) == animals
}

test "a letter that's no animal's spoils the row" {
  expect parse_row("ddx") is none
  expect parse_row("d h") is none
}

test "a row is described by its runs" {
  expect describe(row("")) == "nobody"
  expect describe(row("ddhggd")) == "2 ducks, hen, 2 geese, duck"
}

// The tests' rows and the chart are both drawn from runs.
test "a row's runs make up the row, and no two could be joined" (animals: List<Animal>) {
  var rebuilt = Row()
  for run in runs(animals) {
    expect run.from == rebuilt.size and run.size > 0 and rebuilt.last() != run.animal
    rebuilt.grow_by(run.size, run.animal)
  }

  expect rebuilt == animals
}

test "the barn has every short row" {
  expect every_row("g", "dh", 2).map(start => letters(start))
    == ["g", "gd", "gh", "gdd", "gdh", "ghd", "ghh"]
}
