// Puts a setter's spell to their own tests, and chooses which reading to put on stage.
import ../rules/charms { Spell }
import ../rules/readers { Reader }
import ../rules/setting { Outcome, Plan }

pub helper setter_exam(plan: Plan, written: Spell) {
  pub live spell = written
  pub live starts = plan.starts()
  pub live shown_count = plan.shown.size
  pub live voices = plan.voices()

  var chosen_trial: Size = 0
  var chosen_reader = Reader.wizard

  // The trial and the reader that are on stage. Those that were chosen may have been taken away.
  pub live watched: Size = if @chosen_trial < @starts.size { @chosen_trial } else { 0 }
  pub live reader = if @voices.has(@chosen_reader) { @chosen_reader } else { Reader.wizard }

  // A verdict is kept with what was cast, so a link can't be offered for anything else.
  var latest: (Spell, Plan, Outcome)? = none

  pub live verdict: Outcome? = if @latest is some((spell, cast_on, found))
      and spell == written
      and cast_on == plan {
    found
  } else {
    none
  }

  pub fn judge_spell() {
    found = setting.cast(written, plan)
    @latest = (written, plan, found)
    :refused(why) = found else return
    match why {
      :empty_row(trial) | :repeated_row(trial) | :no_request(trial) => watch(trial, :wizard)
      :misread(failure) => watch(failure.trial, failure.reader)
      :too_many_tests | :changes_nothing => watch(@watched, :wizard)
    }
  }

  pub fn choose_reader(voice: Reader) { watch(@watched, voice) }

  // Unlike on a puzzle's screen, the reader stays, even if it's another who fails this row.
  pub fn choose_trial(index: Size) { watch(index, @reader) }

  fn watch(trial: Size, voice: Reader) {
    @chosen_trial = trial
    @chosen_reader = voice
  }
}
