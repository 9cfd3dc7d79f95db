// What a setter's cast has earned: the link, or the reason why there's none.
import icons { Icon }
import ../friends/sharing { CopyLink }
import ../rules/challenges { is_request, is_title, max_request, max_title, max_trials, max_wanted }
import ../rules/charms { count_charms }
import ../rules/parade { Parade, max_animals, max_steps }
import ../rules/setting { Refusal }
import ../saved
import ../trial_list { row_name }
import ./trying_out { tryout }

pub view Verdict(tryout: tryout) {
  live par = setting.par_for(tryout.spell, saved.setting.chosen_par)

  live challenge = if tryout.outcome is some(:earned(earned)) {
    earned.challenge(saved.setting.title, saved.setting.request, saved.setting.chosen_par)
  } else {
    none
  }

  live status = match tryout.outcome {
    none => "Cast the spell to earn a link. Par will be {@par}."
    some(:refused(why)) => "No link yet. {reason(why)}"
    some(:earned(_)) => if @challenge is some(challenge) {
      "The spell holds! Your puzzle has {tryout.starts.size.with_noun("test", "tests")}, and par is {challenge.par}."
    } else if not is_title(saved.setting.title) {
      "No link yet. The title needs 1 to {max_title} characters."
    } else if not is_request(saved.setting.request) {
      "No link yet. The request needs 1 to {max_request} characters."
    } else {
      "No link yet. Par is {@par}, but your spell has {count_charms(tryout.spell)} charms. Choose a higher par, or shorten the spell."
    }
  }

  fn reason(why: Refusal) -> Text {
    match why {
      :empty_row(trial) => "Row {trial + 1} is empty."
      :repeated_row(trial) => "Row {trial + 1} is the same as an earlier one."
      :too_many_tests => "There are {saved.setting.plan.test_count().with_commas()} tests, and a puzzle can have {max_trials} at most."
      :no_request(trial) => "On {row_name(trial, tryout.shown_count)}, {mishap(Parade(tryout.spell, tryout.starts[trial]))}"
      :changes_nothing => "The spell leaves every row as it was."
      :misread(failure) => "The spell goes wrong on {row_name(failure.trial, tryout.shown_count)} when {failure.reader.title} reads it."
    }
  }

  <section id="verdict" class="verdict paper" aria-label="Puzzle link">
    <p
      role="status"
      class.failed={tryout.outcome is not none and @challenge is none}
      class.passed={@challenge is not none}
    >
      {@status}
    </p>
    if @challenge is some(challenge) {
      <div class="offer">
        <CopyLink class="gold" challenge={challenge}>
          <Icon name={icons.link}/>"Copy puzzle link"
        </CopyLink>
      </div>
    }
  </section>
}

// Why the wizard's parade can't give a test its requested row.
fn mishap(parade: Parade) -> Text {
  match parade.ending {
    :stopped => "the spell leaves {parade.last_row().size} animals, and a test can request {max_wanted} at most."
    :looping(_) => "the spell goes round in a loop, and never stops."
    :exploded => "the spell explodes past {max_animals} animals."
    :exhausted => "the spell hasn’t stopped after {max_steps} steps."
  }
}
