import ../rules/notation

test "each run of animals is a block in its step's column" {
  // The rows are "gd", "ddg" and "dd", and the floor is at 6.
  parade = Parade(notation.spell("gd-ddg.g-"), animals.row("gd"))
  expect outline(parade, :goose) == "M0 6v-1h9v1z" + "M10 4v-1h9v1z"
  expect outline(parade, :duck) == "M0 5v-1h9v1z" + "M10 6v-2h9v2z" + "M20 6v-2h9v2z"
  expect outline(parade, :hen) == ""
}

test "the chart is as high as the longest row, wherever that comes" {
  expect height(Parade(notation.spell("m-ggg.g-"), animals.row("mmm"))) == 9
}
