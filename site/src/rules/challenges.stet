// A puzzle that one player has set for another.
import unicode
import ./animals { Row }
import ./barns { is_barn }
import ./charms { Charm, Spell }
import ./judge { Trial }
import ./readers { Reader }

pub const max_title = 40
pub const max_request = 200
pub const max_shown = 4
pub const max_row = 12
pub const max_wanted = 24
pub const max_trials = 150
pub const max_par = 12

// The other claims name these, so this holds them to the numbers in the rules.
claim max_title == 40 and max_request == 200 and max_shown == 4 and max_row == 12
claim max_wanted == 24 and max_trials == 150 and max_par == 12

// The first `shown_count` trials are on show. Two challenges are the same puzzle exactly when
// they're equal, so nothing else belongs here, not even how the barn was described.
pub data Challenge {
  title: Text,
  request: Text,
  readers: List<Reader>,
  trials: List<Trial>,
  shown_count: Int,
  par: Int,
}

pub fn is_title(text: Str) -> Bool { has_words(text) and text.char_count() <= max_title }

pub fn is_request(text: Str) -> Bool { has_words(text) and text.char_count() <= max_request }

fn has_words(text: Str) -> Bool { not unicode.trim(text).is_empty() }

// The wizard and these apprentices, once each and always in the same order.
pub fn readers_with(apprentices: [Reader]) -> List<Reader> {
  claim every reader: Reader {
    result.has(reader) == (reader == :wizard or apprentices.has(reader))
  }

  Reader.all.filter(reader => reader == :wizard or apprentices.has(reader))
}

pub fn Challenge.is_within_limits(self) -> Bool {
  is_title(@title)
    and is_request(@request)
    and @readers == readers_with(@readers)
    and 1 <= @par <= max_par
    and 1 <= @shown_count <= max_shown
    and @shown_count <= @trials.size <= max_trials
    and @trials.all(trial => 1 <= trial.start.size <= max_row and trial.wanted.size <= max_wanted)
    and @trials.any(trial => trial.wanted != trial.start)
    and are_rows_allowed(@trials.map(trial => trial.start), @shown_count)
}

fn are_rows_allowed(starts: [Row], shown_count: Size) -> Bool {
  shown = starts[..shown_count]
  Set.of(shown).size == shown_count and is_barn(starts[shown_count..], shown)
}

// The tests, to be written as charms are, with the requested row after the dash.
pub fn Challenge.pairs(self) -> Spell {
  claim result.size == @trials.size
  claim every i, trial in @trials { result[i] == Charm { find: trial.start, make: trial.wanted } }

  @trials.map(trial => Charm { find: trial.start, make: trial.wanted })
}
