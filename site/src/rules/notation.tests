test "a written spell reads back the same" (charms: List<Charm>) {
  expect parse(write(charms)) == charms
}

test "text that isn't a spell is refused" {
  expect parse(each("d", "d-h.", "d-x", "d-h-g", ".")) is none
}
