// The name that a challenge's spells and wins are saved under. It has the whole puzzle in it, and
// not a hash, so that no other can have the same.
import ./challenges { Challenge }
import ./notation
import ./readers { Reader }

pub fn name(challenge: Challenge) -> Text {
  pair(counts(challenge), pair(tests(challenge), words(challenge)))
}

fn counts(challenge: Challenge) -> Text { "{challenge.par} {challenge.shown_count}" }

fn tests(challenge: Challenge) -> Text {
  pair(digits(challenge.readers), notation.write(challenge.pairs()))
}

fn words(challenge: Challenge) -> Text { pair(challenge.title, challenge.request) }

// The first text's size tells where it ends, whatever is in it.
fn pair(first: Str, second: Str) -> Text { "{first.size}:{first}{second}" }

fn digits(readers: [Reader]) -> Text {
  claim result == readers.map(digit)

  readers.map(reader => "{Char(digit(reader))}").join("")
}

fn digit(reader: Reader) -> u8 { '0' + u8(Int(reader)) }

pub proof fn names_differ(one: Challenge, other: Challenge) {
  // None of the sixteen has a colon in its name.
  claim name(one).has(':')
  claim if name(one) == name(other) { one == other }

  pairs_differ(
    counts(one),
    pair(tests(one), words(one)),
    counts(other),
    pair(tests(other), words(other)),
  )
  pairs_differ(tests(one), words(one), tests(other), words(other))
  pairs_differ(
    digits(one.readers),
    notation.write(one.pairs()),
    digits(other.readers),
    notation.write(other.pairs()),
  )
  pairs_differ(one.title, one.request, other.title, other.request)
  notation.reads_back(one.pairs())
  notation.reads_back(other.pairs())
}

proof fn pairs_differ(a: Str, b: Str, c: Str, d: Str) {
  claim if pair(a, b) == pair(c, d) { a == c and b == d }
}
