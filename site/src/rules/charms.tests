import ./notation

fn step(written: Str, letters: Str) -> Text? {
  spell = notation.spell(written)
  row = animals.row(letters)
  move = try next_move(spell, row)
  animals.letters(spell[move.charm].rewrite(row, move.at))
}

test "only the leftmost match changes" {
  expect step("dh-dd", "gdhdh") == "gdddh"
  expect step("dd-g", "ddd") == "gd"
}

test "an earlier charm wins, even if a later one matches further left" {
  expect step("h-g.d-p", "ddh") == "ddg"
  expect step("d-p.h-g", "ddh") == "pdh"
}

test "a charm can make nobody, and can match the whole row" { expect step("dh-", "dh") == "" }

test "a charm doesn't match backward, across a gap or past the end" {
  expect step("dh-g", each("hd", "dph", "d", "")) is none
}

test "a charm with nothing to find is passed over" {
  expect step("-g", "d") is none
  expect step("-g.d-h", "d") == "h"
}
