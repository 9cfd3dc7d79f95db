// The rows that each puzzle is tested on, and the row that's requested for each.
import ./animals { Animal, Row, every_row, row }
import ./judge { Trial }
import ./puzzles { Puzzle }

// The first trials are on show. The rest wait in the barn, and come out if they fail.
pub const shown_count = 4

pub fn trials_of(puzzle: Puzzle) -> List<Trial> {
  shown = examples(puzzle).words().list().map(letters => row(letters))
  others = herd(puzzle).filter(start => not shown.has(start))
  (shown + others).map(start => Trial { start, wanted: wanted(puzzle, start) })
}

table examples(puzzle: Puzzle) -> Str {
  :hens      => "hdhph h hhhh pdp"
  :ducks     => "dddddd dd ddpdddd pdpdd"
  :influence => "hhdhphh dh hhhd hphdph"
  :sorting   => "hdhhdd hd hhhd ddh"
  :goose     => "dhhdd d hh hdhdhd"
  :doubling  => "gddd gd gdddd g"
  :moose     => "mm m mmm mmmm"
  :friends   => "gdhhghd ghh ggdd ghdhdg"
  :queue     => "chddd cdhh cdhdhh ch"
  :cat       => "dchhc cd ccc hdhc"
  :ratter    => "crdrrd cr cddd cdrdr"
  :times     => "cchhh ch ccch cchh"
  :eggs      => "gdddd gd gdd g"
  :election  => "hddhd d hhddd ddhdhdh"
  :leader    => "gdhhdh gdh gddd gdhdhd"
  :reversal  => "cddhdh cdh chhd cd"
}

// Every row that fits the puzzle's story, up to some length, so a spell can't just learn the
// examples.
fn herd(puzzle: Puzzle) -> List<Row> {
  match puzzle {
    :hens | :influence => every_row("", "dhp", 4)
    :ducks => every_row("", "dp", 6)
    :sorting | :goose => every_row("", "dh", 6)
    :doubling | :eggs => every_row("g", "d", 12)
    :moose => every_row("", "m", 8)
    :friends => every_row("g", "dhg", 4)
    :queue => every_row("c", "dh", 6).filter(start => start != [:cat])
    :reversal => every_row("c", "dh", 6)
    :cat => every_row("", "dhc", 4).filter(start => start.has(:cat))
    :ratter => every_row("c", "dr", 6)
    :times => every_row("c", "ch", 7).filter(start => animals.runs(start).size == 2)
    :election => every_row("", "dh", 7).filter(start => count(start, :duck) > count(start, :hen))
    :leader => every_row("gd", "dh", 6)
  }
}

fn wanted(puzzle: Puzzle, start: [Animal]) -> Row {
  (ducks, hens) = (count(start, :duck), count(start, :hen))
  match puzzle {
    :hens => start.map(animal => if animal == :hen { Animal.duck } else { animal })
    :ducks => without_followers(start, [:duck])
    :influence => with_ducks_spread(start)
    :sorting => flock(:duck, ducks) + flock(:hen, hens)
    :goose => [:goose]
    :doubling => flock(:duck, 2 * ducks)
    :moose => flock(:duck, 6 * start.size)
    :friends => without_followers(start, [:duck, :hen])
    :queue => start[2..] + [start[1]]
    :cat => [:cat]
    :ratter => flock(:duck, ducks) + [:cat]
    :times => flock(:duck, count(start, :cat) * hens)
    :eggs => flock(:hen, ducks)
    :election => [:duck]
    :leader => flock(:duck, ducks)
    :reversal => start[1..].reversed()
  }
}

fn count(start: [Animal], kind: Animal) -> Int { start.count(animal => animal == kind) }

fn flock(animal: Animal, size: Int) -> Row { List.filled(size, animal) }

// Wherever animals of these kinds stand together, only the first is kept.
fn without_followers(start: [Animal], kinds: [Animal]) -> Row {
  var kept = Row()
  for at, animal in start {
    is_follower = at > 0 and kinds.has(animal) and kinds.has(start[at - 1])
    if not is_follower { kept.push(animal) }
  }

  kept
}

// Each stretch between pigs becomes all ducks, if it has any.
fn with_ducks_spread(start: [Animal]) -> Row {
  stretches = animals.letters(start).split('p').list()
  row(
    stretches
      .map(birds => if birds.has('d') { "d".repeat(birds.size) } else { "{birds}" })
      .join("p")
  )
}
