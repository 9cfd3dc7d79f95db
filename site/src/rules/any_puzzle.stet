// What's needed to play a puzzle, whether it's one of the sixteen or came from a friend.
import ./animals { Animal, Row }
import ./challenge_names
import ./challenges { Challenge }
import ./judge { Trial }
import ./puzzles { Puzzle }
import ./readers { Reader }
import ./trials

pub type AnyPuzzle = built_in(Puzzle) | from_friend(Challenge)

// Spells and wins are saved under this.
pub fn AnyPuzzle.name(self) -> Text {
  match self {
    :built_in(puzzle) => puzzle.name
    :from_friend(challenge) => challenge_names.name(challenge)
  }
}

pub fn AnyPuzzle.title(self) -> Text {
  match self {
    :built_in(puzzle) => puzzle.title
    :from_friend(challenge) => challenge.title
  }
}

pub fn AnyPuzzle.request(self) -> Text {
  match self {
    :built_in(puzzle) => puzzles.request(puzzle)
    :from_friend(challenge) => challenge.request
  }
}

pub fn AnyPuzzle.readers(self) -> List<Reader> {
  match self {
    :built_in(puzzle) => puzzles.readers(puzzle.chapter)
    :from_friend(challenge) => challenge.readers
  }
}

pub fn AnyPuzzle.trials(self) -> List<Trial> {
  match self {
    :built_in(puzzle) => trials.trials_of(puzzle)
    :from_friend(challenge) => challenge.trials
  }
}

pub fn AnyPuzzle.shown_count(self) -> Int {
  if self is :from_friend(challenge) { challenge.shown_count } else { trials.shown_count }
}

pub fn AnyPuzzle.par(self) -> Int {
  match self {
    :built_in(puzzle) => puzzle.par
    :from_friend(challenge) => challenge.par
  }
}

// Whose par it is.
pub fn AnyPuzzle.author(self) -> Text {
  if self is :built_in(_) { "wizard" } else { "setter" }
}

pub fn AnyPuzzle.tray(self) -> Row {
  if self is :built_in(puzzle) { animals.row(puzzle.tray) } else { Animal.all }
}

pub fn AnyPuzzle.starter(self) -> Text {
  if self is :built_in(puzzle) { puzzle.starter } else { "" }
}

// So a spell or a win that's saved for one puzzle is never taken for another's.
pub proof fn name_is_unique(puzzle: AnyPuzzle) {
  claim every other: AnyPuzzle { other == puzzle or other.name() != puzzle.name() }

  prove every other: AnyPuzzle { other == puzzle or other.name() != puzzle.name() } by {
    names_differ(other, puzzle)
  }
}

proof fn names_differ(one: AnyPuzzle, other: AnyPuzzle) {
  claim (one.name() == other.name()) == (one == other)

  if one is :from_friend(first) and other is :from_friend(second) {
    challenge_names.names_differ(first, second)
  }
}
