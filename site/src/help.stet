// The rules of the game, and its keys.
import icons { Icon }
import widgets/dialog
import widgets/shortcuts
import ./art/creatures { Lineup }
import ./book/keys
import ./rules/animals { Animal, row }
import ./rules/parade { max_animals, max_steps }

pub view Help() {
  var is_open = false

  <button
    class="icon ghost"
    aria-label="How to play"
    data-tip="How to play"
    on.click={@is_open = true}
  >
    <Icon name={icons.circle_question_mark}/>
  </button>
  if @is_open {
    <dialog.Dialog class="help scroll light" aria-label="The rules" on.close={@is_open = false}>
      <header>
        <h2>"How to play"</h2>
        <button class="icon ghost" aria-label="Close" on.click={@is_open = false}>
          <Icon name={icons.x}/>
        </button>
      </header>
      <Rules/>
      <h3 class="wide-only">"Keys"</h3>
      <shortcuts.Sheet class="keys wide-only" commands={keys.commands(Animal.all)}/>
    </dialog.Dialog>
  }
}

view Rules() {
  <ol>
    <li>
      <b>"A charm finds some neighbors, and replaces them. "</b>
      "This one turns a duck and then a hen into two ducks."
      <span class="example">
        <Lineup row={row("dh")}/><Icon name={icons.arrow_right}/><Lineup row={row("dd")}/>
      </span>
    </li>
    <li>
      <b>"Order matters. "</b>
      "Each step uses the first charm that applies, at its leftmost match, and then starts again from the top. Drag a charm’s handle to move it."
    </li>
    <li>
      <b>"The spell has to stop, "</b>
      "with exactly the requested row, on every test. It’s called off if it repeats a row, passes {max_animals} animals, or needs more than {max_steps} steps."
    </li>
    <li>
      <b>"Apprentices misread. "</b>
      "Each confuses the same two words every time, on both sides of every charm. Your spell has to work for them, and for the wizard too."
    </li>
    <li>
      <b>"Every step is on record. "</b>
      "Each column of the chart is one step’s row, stood on end. Drag along it to rewind."
    </li>
  </ol>
}
