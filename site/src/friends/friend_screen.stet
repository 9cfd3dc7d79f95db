// The puzzle that a friend's link holds.
import ../masthead { Masthead }
import ../puzzle_screen { PuzzleScreen }
import ../rules/challenge_codes
import ../saved

pub view FriendScreen(code: Text) {
  live opened = challenge_codes.open(code)

  task arrive {
    restart on code

    if @opened is some(challenge) { saved.receive(challenge) }
  }

  if @opened is some(challenge) {
    // Links differ only after their "#", which alone wouldn't start the screen afresh.
    <PuzzleScreen key={code} puzzle={:from_friend(challenge)}/>
  } else {
    <title>"Too Many Ducks"</title>
    <Masthead/>
    <main class="brief paper">
      <h1>"This puzzle link is broken"</h1>
      <p role="alert">
        "It’s cut short, unreadable or past the game’s limits, so no puzzle was opened and nothing was saved. Ask your friend to send it again."
      </p>
      <p><a href="/">"Go back to the farm"</a></p>
    </main>
  }
}
