// What a setter's cast has earned: the link, or the reason why there's none.
import icons { Icon }
import ../friends/sharing { CopyPuzzleLink }
import ../rules/challenges { is_request, is_title, max_request, max_title, max_trials, max_wanted }
import ../rules/charms { count_charms }
import ../rules/parade { Parade, max_animals, max_steps }
import ../rules/setting { Refusal }
import ../saved
import ../trial_list { row_name }
import ./setter_exam { setter_exam }

pub view LinkOffer(exam: setter_exam) {
  live par = setting.par_for(exam.spell, saved.setting.chosen_par)

  live challenge = if exam.verdict is some(:earned(earned)) {
    earned.challenge(saved.setting.title, saved.setting.request, saved.setting.chosen_par)
  } else {
    none
  }

  live status = match exam.verdict {
    none => "Cast the spell to earn a link. Par will be {@par}."
    some(:refused(why)) => "No link yet. {reason(why)}"
    some(:earned(_)) => if @challenge is some(challenge) {
      "The spell holds! Your puzzle has {exam.starts.size.with_noun("test", "tests")}, and par is {challenge.par}."
    } else if not is_title(saved.setting.title) {
      "No link yet. The title needs 1 to {max_title} characters."
    } else if not is_request(saved.setting.request) {
      "No link yet. The request needs 1 to {max_request} characters."
    } else {
      "No link yet. Par is {@par}, but your spell has {count_charms(exam.spell)} charms. Choose a higher par, or shorten the spell."
    }
  }

  fn reason(why: Refusal) -> Text {
    match why {
      :empty_row(trial) => "Row {trial + 1} is empty."
      :repeated_row(trial) => "Row {trial + 1} is the same as an earlier one."
      :too_many_tests => "There are {saved.setting.plan.test_count().with_commas()} tests, and a puzzle can have {max_trials} at most."
      :no_request(trial) =>
        "On {row_name(trial, exam.shown_count)}, {mishap(Parade(exam.spell, exam.starts[trial]))}"
      :changes_nothing => "The spell leaves every row as it was."
      :misread(failure) => "The spell goes wrong on {row_name(failure.trial, exam.shown_count)} when {failure.reader.title} reads it."
    }
  }

  <section id="verdict" class="verdict paper" aria-label="Puzzle link">
    <p
      role="status"
      class.failed={exam.verdict is not none and @challenge is none}
      class.passed={@challenge is not none}
    >
      {@status}
    </p>
    if @challenge is some(challenge) {
      <div class="offer">
        <CopyPuzzleLink class="gold" challenge={challenge}>
          <Icon name={icons.link}/>"Copy puzzle link"
        </CopyPuzzleLink>
      </div>
    }
  </section>
}

// Why the wizard's parade can't give a test its requested row.
fn mishap(parade: Parade) -> Text {
  match parade.ending {
    :stopped => "the spell leaves {parade.last_row().size} animals, and a test can request {max_wanted} at most."
    :looping(_) => "the spell goes round in a loop, and never stops."
    :exploded => "the spell explodes past {max_animals} animals."
    :exhausted => "the spell hasn’t stopped after {max_steps} steps."
  }
}
