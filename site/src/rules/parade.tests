import ./notation

fn cast(spell: Str, start: Str) -> Parade { Parade(notation.spell(spell), animals.row(start)) }

fn record(parade: Parade) -> List<Text> { parade.rows.map(row => animals.letters(row)) }

test "charms repeat until none applies, and every row is kept" {
  parade = cast("gd-ddg.g-", "gdd")
  expect record(parade) == ["gdd", "ddgd", "ddddg", "dddd"]
  expect parade.ending == :stopped and parade.peak() == 5
}

test "a spell with no charms stops at once" {
  expect record(cast("", "dh")) == ["dh"] and cast("", "dh").ending == :stopped
}

test "a row that comes round again is a loop" {
  parade = cast("p-d.d-h.h-d", "p")
  expect record(parade) == ["p", "d", "h", "d"]
  expect parade.ending == :looping(1)
}

test "a population explosion is called off at the first row that's too long" {
  parade = cast("d-dd", "d")
  expect parade.ending == :exploded
  expect parade.moves.size == 120 and parade.last_row().size == 121
}

test "a spell may take 400 steps, but not 401" {
  // Each hen passes each duck once.
  queue = "h".repeat(20) + "d".repeat(20)
  expect cast("hd-dh", queue).ending == :stopped and cast("hd-dh", queue).moves.size == 400
  expect cast("hd-dh.p-", queue + "p").ending == :exhausted
}

test "a spell that stops just past the limit on animals isn't called off" {
  parade = cast("p-dd", "d".repeat(119) + "p")
  expect parade.ending == :stopped and parade.last_row().size == 121
}

type Bird = Animal where it is :duck | :hen | :goose
type Few = List<Bird> where it.size <= 3
type Flock = List<Bird> where it.size <= 12

// This model works on text, and shares no code with the rules.
fn model_step(spell: [(Text, Text)], row: Str) -> Text? {
  for (find, make) in spell {
    if find.is_empty() { continue }
    if row.cut_text(find) is (before, some(after)) { return "{before}{make}{after}" }
  }

  none
}

test "a parade agrees with find-and-replace on text" (pairs: List<(Few, Few)>, start: Flock) {
  parade = Parade(pairs.map(((find, make)) => Charm { find, make }), start)
  model = pairs.map(((find, make)) => (animals.letters(find), animals.letters(make)))
  rows = record(parade)
  for i in 1..rows.size { expect model_step(model, rows[i - 1]) == rows[i] }
  expect (parade.ending == :stopped) == (model_step(model, rows[rows.size - 1]) is none)
}
