// The page's addresses, and the frame round every screen.
import router
import widgets/toasts
import widgets/tooltips
import ./copier { BrowserCopier, Copier }
import ./field/curiosities { Curiosity }
import ./field/field_screen { FieldScreen }
import ./friends/friend_screen { FriendScreen }
import ./masthead { Masthead }
import ./puzzle_screen { PuzzleScreen }
import ./rules/puzzles { Puzzle }
import ./rules/readers { Reader }
import ./saved
import ./setter/setter_screen { SetterScreen }
import ./speaker { BrowserSpeaker, Speaker }

with Speaker = BrowserSpeaker {}, Copier = BrowserCopier {}

view Layout(children: view()) {
  <div class="site light">
    children()
    <toasts.ToastList/>
    <tooltips.Tooltips/>
  </div>
}

view Home() at "/" in Layout {
  task resume {
    puzzle = saved.progress.first_unsolved() else Puzzle.all[0]
    router.replace("/puzzles/{puzzle.name}")
  }

  <title>"Too Many Ducks"</title>
}

view Play(puzzle: Puzzle) at "/puzzles/{puzzle}" in Layout {
  <PuzzleScreen puzzle={:built_in(puzzle)}/>
}

// The puzzle is after the "#", so it's never sent to a server, which might refuse so long an
// address.
view PlaySent() at "/puzzles/sent" in Layout { <FriendScreen code={router.fragment()}/> }

view SetPuzzle() at "/puzzles/new" in Layout { <SetterScreen/> }

view Field(
  edit spell: Text = Curiosity.fibonacci.spell,
  edit row: Text = Curiosity.fibonacci.start,
  edit reader: Reader = :wizard,
) at "/field" in Layout {
  <FieldScreen spell={edit @spell} row={edit @row} reader={edit @reader}/>
}

view NotFound() at else in Layout {
  <title>"Too Many Ducks"</title>
  <Masthead/>
  <main class="brief paper">
    <h1>"Not enough ducks"</h1>
    <p>"There’s nothing at this address. " <a href="/">"Go back to the farm"</a></p>
  </main>
}
