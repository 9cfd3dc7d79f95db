// What this browser keeps: the player's progress and best spells, the puzzle that's being set, and
// the puzzles from friends.
import json
import storage
import ./rules/any_puzzle { AnyPuzzle }
import ./rules/arrivals { Arrivals, OldArrivals }
import ./rules/best_spells { BestSpells }
import ./rules/charms { Spell }
import ./rules/progress { Progress }
import ./rules/setting { Setting }
import ./rules/wins { Win }

live progress_slot = storage.slot("progress", Progress())

// These have their own slot, since a tab that still runs the first version would drop them from
// Progress at its next edit.
live best_spells_slot = storage.slot("best_spells", BestSpells())

live setting_slot = storage.slot("puzzle_draft", Setting {})

pub live progress = @progress_slot.value
pub live best_spells = @best_spells_slot.value
pub live setting = @setting_slot.value

pub fn keep_spell(puzzle: AnyPuzzle, spell: Spell) {
  @progress_slot.change(it => it.keep_spell(puzzle, spell))
}

pub fn record_win(win: Win) {
  @progress_slot.change(it => it.record_win(win))
  @best_spells_slot.change(it => it.record_win(win))
}

pub fn change_setting(change: pure fn(edit Setting)) { @setting_slot.change(change) }

// A browser has no lock on its storage, so tabs that opened together would overwrite one another's
// additions to a shared list. Each puzzle from a friend has a key to itself, which holds its turn.
const turn_prefix = "from_friends/"

// The saved list of puzzles from friends.
pub helper arrival_store(on.outside_change) {
  live old_slot =
    storage.slot("from_friends", OldArrivals {}, on.outside_change: on.outside_change())

  live other_tabs = storage.watch(turn_prefix, on.outside_change: on.outside_change())

  pub fn arrivals() -> Arrivals {
    var turns = Map<Text, u32?>()
    for key in Storage.keys(:local) {
      if key.strip_prefix(turn_prefix) is some(code) { turns[code] = turn_at(key) }
    }

    Arrivals.from_saved(@old_slot.value, turns)
  }

  // Takes in any change to the old list that this tab hasn't yet heard of.
  pub fn catch_up() { @old_slot.read_again() }
}

fn turn_at(key: Str) -> u32? { json.try_decode<u32>(try Storage.get(:local, key)) }

// Saves one puzzle's turn. It uses a slot, since that warns the player if there's no room.
pub helper turn_store(code: Text) {
  live slot = storage.slot("{turn_prefix}{code}", 0)

  // Returns false if there was no room.
  pub fn save(turn: Int) -> Bool {
    @slot.set(turn)
    not @slot.has_failed
  }
}
