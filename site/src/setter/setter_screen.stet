// Where a player sets a puzzle for a friend.
import ../book/editing { Work, editor }
import ../book/scrolling
import ../book/spellbook { Spellbook }
import ../rules/animals { Animal }
import ../rules/notation
import ../rules/parade { Parade }
import ../rules/readers { Reader }
import ../saved
import ../stage/playback { player }
import ../stage/theater { Theater }
import ../workshop { Workshop }
import ./barn_form { BarnForm }
import ./shown_rows { RowsOnShow }
import ./words { Words }

pub view SetterScreen() {
  live plan = saved.draft.plan
  live kept = Work { spell: notation.parse(saved.draft.spell) else [] }
  live book =
    editor(@kept, on.change: saved.change_draft(it => it.spell = notation.write(value.spell)))
  live parade = Parade(@book.spell, @plan.shown[0])
  live show = player(@parade, on.read: scrolling.show_reading(@book.draft, value))

  task rewind {
    restart on @book.spell, @plan

    @show.reset()
  }

  fn cast() {
    @show.seek(0)
    @show.play()
    Window.scroll_into_view("theater")
  }

  <Workshop editor={@book} kinds={Animal.all} on.cast={cast()}>
    <title>"Set a puzzle · Too Many Ducks"</title>
    <div class="desk">
      <Words/>
      <Spellbook
        editor={@book}
        kinds={Animal.all}
        reader={:wizard}
        due={@parade.moves.get(@show.step)?.charm}
        on.cast={cast()}
      >
        <button class="ghost small" on.click={@book.apply(:set_spell([]))}>"Clear"</button>
      </Spellbook>
    </div>
    <div class="yard">
      <section class="plan paper" aria-label="Rows and barn">
        <RowsOnShow
          rows={@plan.shown}
          on.change={saved.change_draft(it => it.plan.shown = copy value)}
        />
        <BarnForm/>
      </section>
      <Theater
        parade={@parade}
        written={@book.spell}
        wanted={none}
        player={@show}
        voices={[Reader.wizard]}
        reader={:wizard}
        on.choose={@show.seek(0)}
      />
    </div>
  </Workshop>
}
