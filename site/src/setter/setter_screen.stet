// Where a player sets a puzzle for a friend.
import ../book/editing { Change, editor }
import ../book/scrolling
import ../book/spellbook { Spellbook }
import ../rules/animals { Animal }
import ../rules/notation
import ../rules/parade { Parade }
import ../rules/progress { count_charms }
import ../rules/setting
import ../saved
import ../stage/playback { player }
import ../stage/theater { Theater }
import ../workshop { Workshop }
import ./all_trials { AllTrials }
import ./barn_form { BarnForm }
import ./shown_rows { RowsOnShow }
import ./trying_out { tryout }
import ./verdict { Verdict }
import ./words { Words }

pub view SetterScreen() {
  live plan = saved.draft.plan
  live kept = notation.parse(saved.draft.spell) else []
  live book = editor(@kept, kept_rows: @plan.shown, on.change: keep(value))
  live trying = tryout(@plan, @book.spell)
  live start = @trying.starts[@trying.watched]
  live parade = Parade(@trying.reader.read_aloud(@book.spell), @start)
  live show = player(@parade, on.read: scrolling.show_reading(@book.draft, value))

  // A blank book would request the row as it stands, and be cheered for it.
  live wanted = if count_charms(@book.spell) > 0 {
    setting.requested(@book.spell, @start)
  } else {
    none
  }

  task rewind {
    restart on @book.spell, @plan

    @show.reset()
  }

  // Only the part that changed is saved, since another tab may just have changed the other.
  fn keep(change: Change) {
    saved.change_draft(it => {
      if change.spell is some(spell) { it.spell = notation.write(spell) }
      if change.rows is some(rows) { it.plan.shown = rows }
    })
  }

  fn cast() {
    @trying.judge_spell()
    replay()
  }

  fn replay() {
    @show.seek(0)
    @show.play()
    Window.scroll_into_view("verdict")
    theater.bring_into_view()
  }

  <Workshop editor={@book} kinds={Animal.all} on.cast={cast()}>
    <title>"Set a puzzle · Too Many Ducks"</title>
    <div class="desk">
      <Words/>
      <Spellbook
        editor={@book}
        kinds={Animal.all}
        reader={@trying.reader}
        due={@parade.moves.get(@show.step)?.charm}
        on.cast={cast()}
      >
        <button class="ghost small" on.click={@book.set_spell([])}>"Clear"</button>
      </Spellbook>
    </div>
    <div class="yard">
      <section class="plan paper" aria-label="Rows and barn">
        <RowsOnShow rows={@plan.shown} on.change={@book.set_rows(value)}/>
        <BarnForm/>
      </section>
      <Theater
        parade={@parade}
        written={@book.spell}
        wanted={@wanted}
        player={@show}
        voices={@trying.voices}
        reader={@trying.reader}
        on.choose={
          @trying.watch(@trying.watched, value)
          @show.seek(0)
        }
      />
      <Verdict tryout={@trying}/>
      <AllTrials
        tryout={@trying}
        on.choose={
          @trying.watch(value, @trying.reader)
          replay()
        }
      />
    </div>
  </Workshop>
}
