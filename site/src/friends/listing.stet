// The list under "From friends", as this tab shows it. Its order is in rules/arrivals.stet.
import ../rules/arrivals { Arrivals }
import ../rules/challenge_codes
import ../rules/challenges { Challenge }
import ../saved

live store = saved.arrival_store(on.outside_change: refresh())

// A puzzle that there was no room to save is still listed in the tab that opened it.
var unsaved_codes = List<Text>()

pub var arrivals = @store.arrivals()

fn refresh() { @arrivals = @store.arrivals().with_unsaved(@unsaved_codes) }

// One puzzle's place in the list. A slot reads its key once, so this needs a view that's keyed by
// the puzzle.
pub helper entry(challenge: Challenge) {
  live code = challenge_codes.write(challenge)
  live turn = saved.turn_store(@code)

  // Storage is read twice. The first reading decides whether to save, and with what turn, since
  // `arrivals` has unsaved puzzles in it, and may be behind another tab. The second shows what the
  // save really left there.
  pub fn list_if_missing() {
    @store.catch_up()
    var stored = @store.arrivals()
    if not stored.turns.has(@code) {
      is_saved = @turn.save(stored.add(@code))
      @unsaved_codes.retain(other => other != @code)
      if not is_saved { @unsaved_codes.push(@code) }
    }

    refresh()
  }
}
