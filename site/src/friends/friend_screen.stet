// The puzzle that a friend's link holds.
import ../masthead { Masthead }
import ../puzzle_screen { PuzzleScreen }
import ../rules/challenge_codes
import ../rules/challenges { Challenge }
import ./listing

pub view FriendScreen(code: Text) {
  live opened = challenge_codes.open(code)

  if @opened is some(challenge) {
    // Links differ only after their "#", which alone wouldn't start the screen afresh.
    <SentPuzzle key={code} challenge={challenge}/>
  } else {
    <title>"Too Many Ducks"</title>
    <Masthead/>
    <main class="brief paper">
      <h1>"This puzzle link is broken"</h1>
      <p role="alert">
        "It’s cut short, unreadable or past the game’s limits, so no puzzle was opened and nothing was saved. Ask your friend to send it again."
      </p>
      <p><a href="/">"Go back to the farm"</a></p>
    </main>
  }
}

view SentPuzzle(challenge: Challenge) {
  live entry = listing.entry(challenge)

  task arrive { @entry.list_if_missing() }

  <PuzzleScreen puzzle={:from_friend(challenge)} on.win={@entry.list_if_missing()}/>
}
