// The link to a puzzle, and the button that copies it.
import widgets/dialog
import ../copy_button { CopyButton }
import ../rules/challenge_codes
import ../rules/challenges { Challenge }

pub fn path(challenge: Challenge) -> Href { "/puzzles/sent#{challenge_codes.write(challenge)}" }

pub view CopyPuzzleLink(challenge: Challenge, children: view(), ...button) {
  // The link needn't be the page's address, so one that can't be copied has to be shown.
  var uncopied: Text? = none

  <CopyButton path={path(challenge)} what="puzzle" on.refuse={@uncopied = value} ...>
    children()
  </CopyButton>
  if @uncopied is some(link) {
    <dialog.Dialog class="scroll light stack" aria-label="Puzzle link" on.close={@uncopied = none}>
      <label>
        "This browser wouldn’t copy it. Select all of this, and copy it yourself."
        <input readonly value={link}/>
      </label>
      <button on.click={@uncopied = none}>"Done"</button>
    </dialog.Dialog>
  }
}
