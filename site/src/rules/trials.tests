import ./judge { first_failure }
import ./notation { spell }
import ./solutions { solution }

test "each puzzle has a solution in par, from the animals in its tray" {
  puzzle = each(Puzzle.all)
  charms = spell(solution(puzzle))
  expect first_failure(charms, puzzles.readers(puzzle.chapter), trials_of(puzzle)) is none
  expect charms.size == puzzle.par
  expect charms.all(charm => (charm.find + charm.make).all(animal => row(puzzle.tray).has(animal)))
}

test "no puzzle is solved by an empty spell, or by part of its solution" {
  puzzle = each(Puzzle.all)
  for index in 0..puzzle.par {
    var charms = spell(solution(puzzle))
    _ = charms.remove(index)
    expect first_failure(charms, puzzles.readers(puzzle.chapter), trials_of(puzzle)) is not none
  }
}

test "a starter works for the wizard, and the apprentice ruins it on the first row" {
  puzzle = each(Puzzle.all.filter(puzzle => puzzle.starter != ""))
  charms = spell(puzzle.starter)
  expect first_failure(charms, [:wizard], trials_of(puzzle)) is none
  expect first_failure(charms, puzzles.readers(puzzle.chapter), trials_of(puzzle))?.trial == 0
}

test "each puzzle shows four rows, has more in the barn, and repeats none" {
  puzzle = each(Puzzle.all)
  starts = trials_of(puzzle).map(trial => trial.start)
  expect examples(puzzle).words().list().size == shown_count
  expect starts.size > shown_count and Set.of(starts).size == starts.size
}

// The rows on show and their answers, which were worked out by hand from each request's words.
table worked_examples(puzzle: Puzzle) -> Str {
  :hens      => "hdhph>dddpd h>d hhhh>dddd pdp>pdp"
  :ducks     => "dddddd>d dd>d ddpdddd>dpd pdpdd>pdpd"
  :influence => "hhdhphh>ddddphh dh>dd hhhd>dddd hphdph>hpddph"
  :sorting   => "hdhhdd>dddhhh hd>dh hhhd>dhhh ddh>ddh"
  :goose     => "dhhdd>g d>g hh>g hdhdhd>g"
  :doubling  => "gddd>dddddd gd>dd gdddd>dddddddd g>"
  :moose     => "mm>dddddddddddd m>dddddd mmm>dddddddddddddddddd mmmm>dddddddddddddddddddddddd"
  :friends   => "gdhhghd>gdgh ghh>gh ggdd>ggd ghdhdg>ghg"
  :queue     => "chddd>dddh cdhh>hhd cdhdhh>hdhhd ch>h"
  :cat       => "dchhc>c cd>c ccc>c hdhc>c"
  :ratter    => "crdrrd>ddc cr>c cddd>dddc cdrdr>ddc"
  :times     => "cchhh>dddddd ch>d ccch>ddd cchh>dddd"
  :eggs      => "gdddd>hhhh gd>h gdd>hh g>"
  :election  => "hddhd>d d>d hhddd>d ddhdhdh>d"
  :leader    => "gdhhdh>dd gdh>d gddd>ddd gdhdhd>ddd"
  :reversal  => "cddhdh>hdhdd cdh>hd chhd>dhh cd>d"
}

test "the rows on show request what was worked out by hand" {
  puzzle = each(Puzzle.all)
  shown = trials_of(puzzle)[..shown_count]
    .map(trial => "{animals.letters(trial.start)}>{animals.letters(trial.wanted)}")
  expect shown.join(" ") == worked_examples(puzzle)
}

// Each request, done to a row's letters as its words say. This shares no code with `wanted`, and
// casts no spell.
fn as_requested(puzzle: Puzzle, start: Str) -> Text {
  match puzzle {
    :hens => start.replace("h", "d")
    :ducks => until_settled(start, [("dd", "d")])
    :influence => until_settled(start, [("hd", "dd"), ("dh", "dd")])
    :sorting => start.replace("h", "") + start.replace("d", "")
    :goose => "g"
    :doubling => start.replace("d", "dd").replace("g", "")
    :moose => start.replace("m", "dddddd")
    :friends => start.split('g').list().map(birds => "{birds.first_bytes(1)}").join("g")
    :queue => {
      (before, some(birds)) = start.cut('c') else panic("there's no cat")
      "{before}{birds[1..]}{birds[..1]}"
    }
    :cat => "c"
    :ratter => start.replace("c", "").replace("r", "") + "c"
    :times => start.replace("c", "").replace("h", "d").repeat(tally(start, 'c'))
    :eggs => start.replace("d", "h").replace("g", "")
    :election => "d"
    :leader => start.replace("h", "").replace("g", "")
    :reversal => {
      var backward = ""
      for letter in start.replace("c", "").chars { backward = "{letter}{backward}" }
      backward
    }
  }
}

fn until_settled(start: Str, swaps: [(Str, Str)]) -> Text {
  var text = "{start}"
  while swaps.first_where(swap => text.contains(swap.0)) is some((from, to)) {
    text = text.replace(from, to)
  }

  text
}

test "every requested row, on show or in the barn, is what the request says" {
  puzzle = each(Puzzle.all)
  for trial in trials_of(puzzle) {
    expect animals.letters(trial.wanted) == as_requested(puzzle, animals.letters(trial.start))
  }
}

// The most animals in a row from each puzzle's barn, as README.md gives them.
table longest(puzzle: Puzzle) -> Int {
  :hens or :influence or :cat    => 4
  :friends                       => 5
  :ducks or :sorting or :goose   => 6
  :queue or :ratter or :election => 7
  :reversal                      => 7
  :moose or :times or :leader    => 8
  :doubling or :eggs             => 13
}

// The animals that each puzzle's rows are made of.
table cast_of(puzzle: Puzzle) -> Str {
  :hens or :influence             => "dhp"
  :ducks                          => "dp"
  :sorting or :goose or :election => "dh"
  :doubling or :eggs              => "dg"
  :moose                          => "m"
  :friends or :leader             => "dhg"
  :queue or :cat or :reversal     => "dhc"
  :ratter                         => "dcr"
  :times                          => "ch"
}

fn tally(text: Str, letter: u8) -> Int { text.bytes.count(other => other == letter) }

fn is_led_by_the_only(letter: u8, text: Str) -> Bool {
  text[0] == letter and tally(text, letter) == 1
}

// Whether a row of a puzzle's animals fits its story. The barn builds its rows, and this sifts
// them.
fn fits_story(puzzle: Puzzle, text: Str) -> Bool {
  match puzzle {
    :hens | :ducks | :influence | :sorting | :goose | :moose => true
    :doubling | :eggs => is_led_by_the_only('g', text)
    :friends => text.starts_with("g")
    :queue => is_led_by_the_only('c', text) and text != "c"
    :cat => text.has('c')
    :ratter | :reversal => is_led_by_the_only('c', text)
    :times => text.has('c') and text.has('h') and not text.contains("hc")
    :election => tally(text, 'd') > tally(text, 'h')
    :leader => is_led_by_the_only('g', text) and text.starts_with("gd")
  }
}

// Every text of some size, found by counting with the letters as digits.
fn every_text(digits: Str, size: Int) -> List<Text> {
  List.filled_by(digits.size.pow(size), number => {
    var text = ""
    for place in 0..size {
      text.push_char(Char(digits[number / digits.size.pow(place) % digits.size]))
    }

    text
  })
}

test "a puzzle's tests are its examples, and every short row that fits its story" {
  puzzle = each(Puzzle.all)
  var expected = Set<Text>()
  for text in examples(puzzle).words() {
    expect fits_story(puzzle, text) and text.bytes.all(letter => cast_of(puzzle).has(letter))
    expected.add(text)
  }

  for size in 1..=longest(puzzle) {
    for text in every_text(cast_of(puzzle), size) {
      if fits_story(puzzle, text) { expected.add(text) }
    }
  }

  found = Set.of(trials_of(puzzle).map(trial => animals.letters(trial.start)))
  for text in expected { expect found.has(text) }
  expect found.size == expected.size
}

// Whether the animals stand as a request's words say. If it says nothing, any order will do.
fn stands_as_said(request: Str, text: Str) -> Bool {
  meanings = [
    ("goose comes first", text.starts_with("g")),
    ("begins with a goose", text.starts_with("g")),
    ("with a duck just after it", text.contains("gd")),
    ("cat comes first", text.starts_with("c")),
    ("cats all stand before the hens", not text.contains("hc")),
  ]
  meanings.all(((words, is_so)) => is_so or not request.contains(words))
}

// A short row that has the same animals as a tested one, and on which the words and the barn
// differ.
fn misleading_row(puzzle: Puzzle) -> Text? {
  tested = trials_of(puzzle).map(trial => animals.letters(trial.start))
  flocks = Set.of(tested.map(text => text.bytes.sorted()))
  for size in 1..=min(longest(puzzle), 5) {
    for text in every_text(cast_of(puzzle), size) {
      if not flocks.has(text.bytes.sorted()) { continue }
      if tested.has(text) != stands_as_said(puzzles.request(puzzle), text) { return text }
    }
  }

  none
}

test "a barn has its animals in just the orders that the request's words allow" {
  expect Puzzle.all.filter_map(puzzle => "{puzzle.name}: {try misleading_row(puzzle)}") == []
}
