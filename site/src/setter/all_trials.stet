// Every test of a puzzle that's being set, with the row that the spell now leaves.
import ../rules/judge { Trial }
import ../rules/setting
import ../trial_list { Marks, TrialButton }
import ./trying_out { tryout }

pub view AllTrials(tryout: tryout, on.choose: Size) {
  <section class="trials paper" aria-label="Tests">
    <header>
      <h2>"Tests"</h2>
      <p>"Each requests the row that the wizard leaves. Pick one to watch it."</p>
    </header>
    // Only the tests that are in sight are worked out again at each edit.
    <ul id="all-trials">
      for index in 0..tryout.starts.size row_height 48 {
        <li><TrialLine tryout={tryout} index={index} on.choose={on.choose(index)}/></li>
      }
    </ul>
  </section>
}

view TrialLine(tryout: tryout, index: Size, on.choose) {
  live start = tryout.starts[index]
  live wanted = setting.requested(tryout.spell, @start)

  <TrialButton
    index={index}
    shown_count={tryout.shown_count}
    start={@start}
    wanted={@wanted}
    aria-pressed={index == tryout.watched}
    on.click={on.choose()}
  >
    if tryout.outcome is not none and @wanted is some(wanted) {
      <Marks spell={tryout.spell} voices={tryout.voices} trial={Trial { start: @start, wanted }}/>
    }
  </TrialButton>
}
