// The animals, and the letters that stand for them on the keyboard and in links.

pub table Animal | letter: Char | plural: Str {
  duck           | 'd'          | "ducks"
  hen            | 'h'          | "hens"
  goose          | 'g'          | "geese"
  moose          | 'm'          | "moose"
  cat            | 'c'          | "cats"
  rat            | 'r'          | "rats"
  pig            | 'p'          | "pigs"
}

pub type Row = List<Animal>

pub fn from_letter(letter: Char) -> Animal? {
  Animal.all.first_where(animal => animal.letter == letter)
}

pub spec fn spelled(animals: [Animal]) -> [u8] {
  animals.map(animal => u8.wrap(Int(animal.letter)))
}

// Reads letters such as "ddh", and returns none if one of them isn't an animal's.
pub fn parse_row(letters: Str) -> Row? {
  claim every animals: Row {
    if letters == spelled(animals) { result == animals }
  }

  var row = Row()
  for letter in letters.chars {
    invariant letters == spelled(row) + _rest

    row.push(try from_letter(letter))
  }

  row
}

// This is for rows that are written in the source, where a wrong letter is a bug.
pub fn row(letters: Str) -> Row { parse_row(letters) else panic("a letter isn't an animal's") }

pub fn letters(animals: [Animal]) -> Text {
  claim result == spelled(animals)

  animals.map(animal => "{animal.letter}").join("")
}

// A cast spends most of its time here. In a browser, `==` on rows is slower, and its speed varies
// with whatever else the page has compared.
pub fn stands_at(part: [Animal], whole: [Animal], at: Size) -> Bool {
  require at + part.size <= whole.size
  claim result == (whole[at..at + part.size] == part)

  for index, animal in part {
    if whole[at + index] != animal { return false }
  }

  true
}

// Names a row for a person, as in "2 ducks, hen".
pub fn describe(animals: [Animal]) -> Text {
  if animals.is_empty() { return "nobody" }

  runs(animals)
    .map(run => if run.size == 1 { "{run.animal.name}" } else { "{run.size} {run.animal.plural}" })
    .join(", ")
}

// Neighbors of one kind, of which the first is at `from`.
pub data Run { animal: Animal, from: Int, size: Int }

pub fn runs(animals: [Animal]) -> List<Run> {
  var found = List<Run>()
  for at, animal in animals {
    if at > 0 and animals[at - 1] == animal {
      found[found.size - 1].size += 1
    } else {
      found.push(Run { animal, from: at, size: 1 })
    }
  }

  found
}

// The rows that have `head`, and then up to `longest` animals of these kinds. None is empty. Short
// ones are first, since they make the clearest failures.
pub fn every_row(head: Str, kinds: Str, longest: Int) -> List<Row> {
  var latest: List<Row> = [row(head)]
  var rows = latest.filter(start => not start.is_empty())
  for _ in 0..longest {
    latest = latest.flat_map(start => row(kinds).map(animal => start + [animal]))
    rows.extend(latest)
  }

  rows
}
