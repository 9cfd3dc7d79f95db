import ./judge { first_failure }
import ./notation { spell }
import ./solutions { solution }

test "each puzzle has a solution in par, from the animals in its tray" {
  puzzle = each(Puzzle.all)
  charms = spell(solution(puzzle))
  expect first_failure(charms, puzzles.readers(puzzle.chapter), trials_of(puzzle)) is none
  expect charms.size == puzzle.par
  expect charms.all(charm => (charm.find + charm.make).all(animal => row(puzzle.tray).has(animal)))
}

test "no puzzle is solved by an empty spell, or by part of its solution" {
  puzzle = each(Puzzle.all)
  for index in 0..puzzle.par {
    var charms = spell(solution(puzzle))
    _ = charms.remove(index)
    expect first_failure(charms, puzzles.readers(puzzle.chapter), trials_of(puzzle)) is not none
  }
}

test "a starter works for the wizard, and the apprentice ruins it on the first row" {
  puzzle = each(Puzzle.all.filter(puzzle => puzzle.starter != ""))
  charms = spell(puzzle.starter)
  expect first_failure(charms, [:wizard], trials_of(puzzle)) is none
  expect first_failure(charms, puzzles.readers(puzzle.chapter), trials_of(puzzle))?.trial == 0
}

test "each puzzle shows four rows, has more in the barn, and repeats none" {
  puzzle = each(Puzzle.all)
  starts = trials_of(puzzle).map(trial => trial.start)
  expect examples(puzzle).words().list().size == shown_count
  expect starts.size > shown_count and Set.of(starts).size == starts.size
}

// These were worked out by hand, from each request's words.
table first_answer(puzzle: Puzzle) -> Str {
  :hens               => "dddpd"
  :ducks or :election => "d"
  :influence          => "ddddphh"
  :sorting            => "dddhhh"
  :goose              => "g"
  :doubling or :times => "dddddd"
  :moose              => "dddddddddddd"
  :friends            => "gdgh"
  :queue              => "dddh"
  :cat                => "c"
  :ratter             => "ddc"
  :eggs               => "hhhh"
  :leader             => "dd"
  :reversal           => "hdhdd"
}

test "the requested row is what the request says" {
  puzzle = each(Puzzle.all)
  expect animals.letters(trials_of(puzzle)[0].wanted) == first_answer(puzzle)
}

test "the barn has every short row" {
  expect every_row("g", "dh", 2).map(start => animals.letters(start))
    == ["gd", "gh", "gdd", "gdh", "ghd", "ghh"]
}
