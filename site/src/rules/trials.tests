import ./judge { first_failure }
import ./notation { spell }
import ./solutions { solution }

test "each puzzle has a solution in par, from the animals in its tray" {
  puzzle = each(Puzzle.all)
  charms = spell(solution(puzzle))
  expect first_failure(charms, puzzles.readers(puzzle.chapter), trials_of(puzzle)) is none
  expect charms.size == puzzle.par
  expect charms.all(charm => (charm.find + charm.make).all(animal => row(puzzle.tray).has(animal)))
}

test "no puzzle is solved by an empty spell, or by part of its solution" {
  puzzle = each(Puzzle.all)
  for index in 0..puzzle.par {
    var charms = spell(solution(puzzle))
    _ = charms.remove(index)
    expect first_failure(charms, puzzles.readers(puzzle.chapter), trials_of(puzzle)) is not none
  }
}

test "a starter works for the wizard, and the apprentice ruins it on the first row" {
  puzzle = each(Puzzle.all.filter(puzzle => puzzle.starter != ""))
  charms = spell(puzzle.starter)
  expect first_failure(charms, [:wizard], trials_of(puzzle)) is none
  expect first_failure(charms, puzzles.readers(puzzle.chapter), trials_of(puzzle))?.trial == 0
}

test "each puzzle shows four rows, has more in the barn, and repeats none" {
  puzzle = each(Puzzle.all)
  starts = trials_of(puzzle).map(trial => trial.start)
  expect examples(puzzle).words().list().size == shown_count
  expect starts.size > shown_count and Set.of(starts).size == starts.size
}

// These were worked out by hand, from each request's words.
table first_answer(puzzle: Puzzle) -> Str {
  :hens               => "dddpd"
  :ducks or :election => "d"
  :influence          => "ddddphh"
  :sorting            => "dddhhh"
  :goose              => "g"
  :doubling or :times => "dddddd"
  :moose              => "dddddddddddd"
  :friends            => "gdgh"
  :queue              => "dddh"
  :cat                => "c"
  :ratter             => "ddc"
  :eggs               => "hhhh"
  :leader             => "dd"
  :reversal           => "hdhdd"
}

test "the requested row is what the request says" {
  puzzle = each(Puzzle.all)
  expect animals.letters(trials_of(puzzle)[0].wanted) == first_answer(puzzle)
}

// The most animals in a row from each puzzle's barn, as README.md gives them.
table longest(puzzle: Puzzle) -> Int {
  :hens or :influence or :cat    => 4
  :friends                       => 5
  :ducks or :sorting or :goose   => 6
  :queue or :ratter or :election => 7
  :reversal                      => 7
  :moose or :times or :leader    => 8
  :doubling or :eggs             => 13
}

// The animals that each puzzle's rows are made of.
table cast_of(puzzle: Puzzle) -> Str {
  :hens or :influence             => "dhp"
  :ducks                          => "dp"
  :sorting or :goose or :election => "dh"
  :doubling or :eggs              => "dg"
  :moose                          => "m"
  :friends or :leader             => "dhg"
  :queue or :cat or :reversal     => "dhc"
  :ratter                         => "dcr"
  :times                          => "ch"
}

fn tally(text: Str, letter: u8) -> Int { text.bytes.count(other => other == letter) }

fn is_led_by_the_only(letter: u8, text: Str) -> Bool {
  text[0] == letter and tally(text, letter) == 1
}

// Whether a row of a puzzle's animals fits its story. The barn builds its rows, and this sifts
// them.
fn fits_story(puzzle: Puzzle, text: Str) -> Bool {
  match puzzle {
    :hens | :ducks | :influence | :sorting | :goose | :moose => true
    :doubling | :eggs => is_led_by_the_only('g', text)
    :friends => text.starts_with("g")
    :queue => is_led_by_the_only('c', text) and text != "c"
    :cat => text.has('c')
    :ratter | :reversal => is_led_by_the_only('c', text)
    :times => text.has('c') and text.has('h') and not text.contains("hc")
    :election => tally(text, 'd') > tally(text, 'h')
    :leader => is_led_by_the_only('g', text) and text.starts_with("gd")
  }
}

// Every text of some size, found by counting with the letters as digits.
fn every_text(digits: Str, size: Int) -> List<Text> {
  List.filled_by(digits.size.pow(size), number => {
    var text = ""
    for place in 0..size {
      text.push_char(Char(digits[number / digits.size.pow(place) % digits.size]))
    }

    text
  })
}

test "a puzzle's tests are its examples, and every short row that fits its story" {
  puzzle = each(Puzzle.all)
  var expected = Set<Text>()
  for text in examples(puzzle).words() {
    expect fits_story(puzzle, text) and text.bytes.all(letter => cast_of(puzzle).has(letter))
    expected.add(text)
  }

  for size in 1..=longest(puzzle) {
    for text in every_text(cast_of(puzzle), size) {
      if fits_story(puzzle, text) { expected.add(text) }
    }
  }

  found = Set.of(trials_of(puzzle).map(trial => animals.letters(trial.start)))
  for text in expected { expect found.has(text) }
  expect found.size == expected.size
}

test "the barn has every short row" {
  expect every_row("g", "dh", 2).map(start => animals.letters(start))
    == ["g", "gd", "gh", "gdd", "gdh", "ghd", "ghh"]
}
