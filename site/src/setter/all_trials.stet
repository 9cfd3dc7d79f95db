// Every test of a puzzle that's being set, with the row that the spell now leaves.
import ../rules/judge { Trial }
import ../rules/setting
import ../trial_list { Marks, TrialButton }
import ./setter_exam { setter_exam }

pub view AllTrials(exam: setter_exam, on.choose: Size) {
  <section class="trials paper" aria-label="Tests">
    <header>
      <h2>"Tests"</h2>
      <p>"Each requests the row that the wizard leaves. Pick one to watch it."</p>
    </header>
    // Only the tests that are in sight are worked out again at each edit.
    <ul id="all-trials">
      for index in 0..exam.starts.size row_height 48 {
        <li><TrialLine exam={exam} index={index} on.choose={on.choose(index)}/></li>
      }
    </ul>
  </section>
}

view TrialLine(exam: setter_exam, index: Size, on.choose) {
  live start = exam.starts[index]
  live wanted = setting.requested(exam.spell, @start)

  <TrialButton
    index={index}
    shown_count={exam.shown_count}
    start={@start}
    wanted={@wanted}
    aria-pressed={index == exam.watched}
    on.click={on.choose()}
  >
    if exam.verdict is not none and @wanted is some(wanted) {
      <Marks spell={exam.spell} voices={exam.voices} trial={Trial { start: @start, wanted }}/>
    }
  </TrialButton>
}
