// Where a player sets a puzzle for a friend.
import ../book/editing { Change, editor }
import ../performing { performance }
import ../rules/animals { Animal }
import ../rules/charms { count_charms }
import ../rules/notation
import ../rules/setting
import ../saved
import ../workshop { Workshop }
import ./all_trials { AllTrials }
import ./barn_form { BarnForm }
import ./shown_rows { RowsOnShow }
import ./trying_out { tryout }
import ./verdict { Verdict }
import ./words { Words }

pub view SetterScreen() {
  live plan = saved.setting.plan
  live kept = notation.parse(saved.setting.spell) else []
  live book = editor(@kept, kept_rows: @plan.shown, on.change: keep(value))
  live trying = tryout(@plan, @book.spell)
  live start = @trying.starts[@trying.watched]

  // The plan has the barn and the apprentices. The words and the par leave a parade playing.
  live show =
    performance(@book, @trying.reader, @start, also_rewinds_on: @plan, scrolls_to_verdict: :always)

  // A blank book would request the row as it stands, and be cheered for it.
  live wanted = if count_charms(@book.spell) > 0 {
    setting.requested(@book.spell, @start)
  } else {
    none
  }

  // Only the part that changed is saved, since another tab may just have changed the other.
  fn keep(change: Change) {
    saved.change_setting(it => {
      if change.spell is some(spell) { it.spell = notation.write(spell) }
      if change.rows is some(rows) { it.plan.shown = rows }
    })
  }

  <title>"Set a puzzle · Too Many Ducks"</title>
  <Workshop
    book={@book}
    show={@show}
    kinds={Animal.all}
    voices={@trying.voices}
    wanted={@wanted}
    on.cast={@trying.judge_spell()}
    on.choose_reader={@trying.watch(@trying.watched, value)}
  >
    view brief() { <Words/> }
    view above_stage() {
      <section class="plan paper" aria-label="Rows and barn">
        <RowsOnShow rows={@plan.shown} on.change={@book.set_rows(value)}/>
        <BarnForm/>
      </section>
    }
    <Verdict tryout={@trying}/>
    <AllTrials
      tryout={@trying}
      on.choose={
        @trying.watch(value, @trying.reader)
        @show.replay()
      }
    />
  </Workshop>
}
