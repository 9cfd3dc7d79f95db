// Casts a setter's spell on their own tests, and chooses which reading to put on stage.
import ../rules/charms { Spell }
import ../rules/readers { Reader }
import ../rules/setting { Outcome, Plan }

pub helper tryout(plan: Plan, written: Spell) {
  pub live spell = written
  pub live starts = plan.starts()
  pub live shown_count = plan.shown.size
  pub live voices = plan.voices()

  var chosen_trial: Size = 0
  var chosen_reader = Reader.wizard

  // The trial and the reader that are on stage. Those that were chosen may have been taken away.
  pub live watched: Size = if @chosen_trial < @starts.size { @chosen_trial } else { 0 }
  pub live reader = if @voices.has(@chosen_reader) { @chosen_reader } else { Reader.wizard }

  // An outcome is kept with what was cast, so a link can't be offered for anything else.
  var latest: (Spell, Plan, Outcome)? = none

  pub live outcome: Outcome? = if @latest is some((spell, cast_on, found))
      and spell == written
      and cast_on == plan {
    found
  } else {
    none
  }

  pub fn judge_spell() {
    found = setting.cast(written, plan)
    @latest = (written, plan, found)
    :refused(why) = found else return
    match why {
      :empty_row(trial) | :repeated_row(trial) | :no_request(trial) => watch(trial, :wizard)
      :misread(failure) => watch(failure.trial, failure.reader)
      :too_many_tests | :changes_nothing => watch(@watched, :wizard)
    }
  }

  pub fn watch(trial: Size, voice: Reader) {
    @chosen_trial = trial
    @chosen_reader = voice
  }
}
