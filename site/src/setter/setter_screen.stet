// Where a player sets a puzzle for a friend.
import ../book/editing { Change, editor }
import ../performing { performance }
import ../rules/animals { Animal }
import ../rules/charms { count_charms }
import ../rules/notation
import ../rules/setting
import ../saved
import ../workshop { Workshop }
import ./all_trials { AllTrials }
import ./barn_form { BarnForm }
import ./link_offer { LinkOffer }
import ./setter_exam { setter_exam }
import ./shown_rows { RowsOnShow }
import ./words { Words }

pub view SetterScreen() {
  live plan = saved.setting.plan
  live kept = notation.parse(saved.setting.spell) else []
  live book = editor(@kept, kept_rows: @plan.shown, on.change: keep(value))
  live exam = setter_exam(@plan, @book.spell)
  live start = @exam.starts[@exam.watched]

  // The plan has the barn and the apprentices. The words and the par leave a parade playing.
  // The verdict is just below the stage, and has the link, so even a phone scrolls to it.
  live show =
    performance(@book, @exam.reader, @start, also_rewinds_on: @plan, scrolls_to_verdict: :always)

  // A blank book would request the row as it stands, and be cheered for it.
  live wanted = if count_charms(@book.spell) > 0 {
    setting.requested(@book.spell, @start)
  } else {
    none
  }

  // Only the part that changed is saved, since another tab may just have changed the other.
  fn keep(change: Change) {
    saved.change_setting(it => {
      if change.spell is some(spell) { it.spell = notation.write(spell) }
      if change.rows is some(rows) { it.plan.shown = rows }
    })
  }

  <title>"Set a puzzle · Too Many Ducks"</title>
  <Workshop
    book={@book}
    show={@show}
    kinds={Animal.all}
    voices={@exam.voices}
    wanted={@wanted}
    on.cast={@exam.judge_spell()}
    on.choose_reader={@exam.choose_reader(value)}
  >
    view brief() { <Words/> }
    view above_stage() {
      <section class="plan paper" aria-label="Rows and barn">
        <RowsOnShow rows={@plan.shown} on.change={@book.set_rows(value)}/>
        <BarnForm/>
      </section>
    }
    <LinkOffer exam={@exam}/>
    <AllTrials
      exam={@exam}
      on.choose={
        @exam.choose_trial(value)
        @show.replay()
      }
    />
  </Workshop>
}
