// The banner for a spell that has passed.
import icons { Icon }
import ./art/prizes { Prize }
import ./rules/any_puzzle { AnyPuzzle }
import ./rules/charms { count_charms }
import ./rules/progress
import ./rules/wins { Win }
import ./saved
import ./sound

pub view Victory(win: Win) {
  live charm_count = count_charms(win.spell)
  live unsolved = saved.progress.first_unsolved()
  live is_ending = win.puzzle is :built_in(_) and @unsolved is none
  live onward = if win.puzzle is :built_in(own) { own.next() else @unsolved } else { none }

  task celebrate { sound.fanfare() }

  <div class="victory">
    <span class="prize"><Prize rosette={progress.rosette_for(win.puzzle, @charm_count)}/></span>
    <p>
      <b>
        if @is_ending { "Best in show! Every puzzle is solved." } else { "The spell holds!" }
      </b>
      <span>
        "{@charm_count.with_noun("charm", "charms")}. {against_par(@charm_count, win.puzzle)}"
      </span>
    </p>
    if @onward is some(next) {
      <a class="button gold" href="/puzzles/{next.name}">
        "Next puzzle"<Icon name={icons.arrow_right}/>
      </a>
    }
  </div>
}

fn against_par(charm_count: Int, puzzle: AnyPuzzle) -> Text {
  par = puzzle.par()
  if charm_count > par { return "Do it in {par} for a gold rosette." }

  // A setter may have chosen the par, so it says nothing of their own spell.
  match (puzzle, charm_count == par) {
    (:built_in(_), true) => "That’s as short as the wizard’s own."
    (:built_in(_), false) => "That beats the wizard’s {par}!"
    (:from_friend(_), true) => "That’s the setter’s par."
    (:from_friend(_), false) => "That beats the setter’s par of {par}!"
  }
}
