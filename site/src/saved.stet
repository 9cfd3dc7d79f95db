// The player's progress, as this browser keeps it.
import json
import storage
import ./rules/any_puzzle { AnyPuzzle }
import ./rules/arrivals { Arrivals, OldArrivals }
import ./rules/best_spells { BestSpells }
import ./rules/challenge_codes
import ./rules/challenges { Challenge }
import ./rules/charms { Spell }
import ./rules/progress { Progress }
import ./rules/setting { Setting }
import ./rules/wins { Win }

live slot = storage.slot("progress", Progress())

// These have their own slot, since a tab that still runs the first version would drop them from
// Progress at its next edit.
live best_slot = storage.slot("best_spells", BestSpells())

live draft_slot = storage.slot("puzzle_draft", Setting {})

pub live current = @slot.value
pub live best = @best_slot.value
pub live draft = @draft_slot.value

pub fn keep_spell(puzzle: AnyPuzzle, spell: Spell) {
  @slot.change(it => it.keep_spell(puzzle, spell))
}

pub fn record_win(win: Win) {
  @slot.change(it => it.record_win(win))
  @best_slot.change(it => it.record_win(win))
}

pub fn change_draft(change: pure fn(edit Setting)) { @draft_slot.change(change) }

// A browser has no lock on its storage, so tabs that opened together would overwrite one another's
// additions to a shared list. Each puzzle from a friend has a key to itself, which holds its turn.
const arrival_prefix = "from_friends/"

live old_arrivals_slot =
  storage.slot("from_friends", OldArrivals {}, on.outside_change: read_arrivals())

live arrivals_watch = storage.watch(arrival_prefix, on.outside_change: read_arrivals())

// A puzzle that there was no room to save is still listed in the tab that opened it.
var unsaved_codes = List<Text>()

pub var arrivals = Arrivals {}

task load_arrivals { read_arrivals() }

fn read_arrivals() {
  @arrivals = stored_arrivals()
  for code in @unsaved_codes { _ = @arrivals.add(code) }
}

fn stored_arrivals() -> Arrivals {
  var found = Arrivals {}
  for index, code in @old_arrivals_slot.value.codes { found.turns[code] = -index }
  for key in Storage.keys(:local) {
    // A puzzle whose turn has been damaged loses only its place in the order.
    if key.strip_prefix(arrival_prefix) is some(code) { found.turns[code] = turn_at(key) else 0 }
  }

  found
}

fn turn_at(key: Str) -> u32? { json.try_decode<u32>(try Storage.get(:local, key)) }

// A slot reads its key once, so this needs a view that's keyed by the puzzle.
pub helper arrival(challenge: Challenge) {
  live code = challenge_codes.write(challenge)
  live turn_slot = storage.slot("{arrival_prefix}{@code}", 0)

  pub fn list_if_missing() {
    @old_arrivals_slot.read_again()
    var stored = stored_arrivals()
    if not stored.turns.has(@code) {
      @turn_slot.set(stored.add(@code))
      @unsaved_codes.retain(other => other != @code)
      if @turn_slot.has_failed { @unsaved_codes.push(@code) }
    }

    read_arrivals()
  }
}
