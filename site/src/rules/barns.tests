import random
import ./animals { row }

fn rows(text: Str) -> List<Row> { text.words().list().map(word => row(word)) }

fn barn(beginning: Str, kinds: Str, following: Following) -> Barn {
  Barn { beginning: row(beginning), kinds: row(kinds), following }
}

test "a barn has each row that isn't empty or on show, shortest first" {
  expect barn("", each("dh", "hd"), 2).rows(rows("dd p")) == rows("d h dh hd hh")
  expect barn("g", "d", 2).rows([]) == rows("g gd gdd")
  expect barn("gc", "", 10).rows([]) == rows("gc")
  expect barn("", "dh", 0).rows([]) == [] and barn("", "", 10).rows([]) == []
}

test "a barn is counted without being built" {
  expect barn("", "dh", 7).count(rows("dhdh ddh")) == 252
  expect barn("g", "dh", 3).count(rows("gddh g g gdddd")) == 13
  expect barn("dd", "dhgmcrp", 10).count([]) == 329_554_457
}

// The rule for a barn, as README.md gives it, tried on one row.
fn belongs(chosen: Barn, shown: [Row], start: Row) -> Bool {
  rest = letters(start).strip_prefix(letters(chosen.beginning)) else return false
  rest.size <= chosen.following
    and row(rest).all(animal => chosen.kinds.has(animal))
    and not start.is_empty()
    and not shown.has(start)
}

test "any small barn has the rows that its choices give, counts them, and is known by them" {
  var dice = random.new(each(0..20))
  candidates = [Row()] + every_row("", "dhp", 5)
  for _ in 0..30 {
    beginning = candidates[dice.below(13)]
    chosen = Barn { beginning, kinds: candidates[dice.below(40)], following: dice.below(4) }

    // Rows on show that would be in the barn can hide a whole kind, or its longest rows.
    shown = List.filled_by(4, _ => beginning + candidates[dice.below(13)])
    expected = candidates.filter(start => belongs(chosen, shown, start))
    expect chosen.rows(shown) == expected and chosen.count(shown) == expected.size
    expect is_barn(expected, shown)
  }
}

test "rows that no barn could have are told from those that one has" {
  expect is_barn(barn("gc", "d", 10).rows([]), [])
  expect not is_barn(rows(each("h d", "d d", "d h dd", "ddh", "d dd ddd dddddddddddd")), [])
  expect not is_barn(every_row("", "d", 12), []) and not is_barn([Row()], [])
  expect not is_barn(rows("d h"), rows("d"))
}
