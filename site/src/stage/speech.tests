import ../rules/notation

fn remark(spell: Str, start: Str, wanted: Str?) -> Remark {
  parade = Parade(notation.spell(spell), animals.row(start))
  closing_remark(parade, wanted.map(letters => animals.row(letters)))
}

test "each way of ending has its own remark" {
  expect remark("h-d", "h", "d").headline == "Ta-da!"
  expect remark("h-g", "h", "d").headline == "Oh dear."
  expect remark("h-g", "h", none).headline == "All quiet."
  expect remark("-d", "h", "d").headline == "Ready when you are."
  expect remark("g-gg", "ddg", "d").headline == "Too many geese!"
  expect remark("h-d.d-d", "h", "d").detail
    == "This is the same row as at step 1, so the spell will never stop."
  expect remark("hd-dh", "h".repeat(21) + "d".repeat(21), none).headline == "I’ve lost my voice!"
}
