test "a rosette goes by the shortest winning spell" {
  var progress = Progress()
  expect progress.rosette(:goose) is none
  progress.record_win(:goose, 4)
  expect progress.rosette(:goose) == :blue
  progress.record_win(:goose, 3)
  progress.record_win(:goose, 5)
  expect progress.rosette(:goose) == :gold and progress.solved_count() == 1
}

test "a saved spell that can't be read gives way to the starter" {
  progress = Progress { spells: Map.of(["moose"], name => ("{name}", "nonsense")) }
  expect notation.write(progress.spell(:moose)) == "m-ggg.g-dd"
}
