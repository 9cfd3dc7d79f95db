// The link to a puzzle, and the button that copies it.
import browser
import widgets/dialog
import widgets/toasts
import ../rules/challenge_codes
import ../rules/challenges { Challenge }
import ./copier { Copier }

pub fn path(challenge: Challenge) -> Href { "/puzzles/sent#{challenge_codes.write(challenge)}" }

pub view CopyLink(challenge: Challenge, children: view(), ...button) {
  // The link needn't be the page's address, so one that can't be copied has to be shown.
  var uncopied: Text? = none

  fn copy_link() {
    link = "{window.location.origin}{path(challenge)}"
    if await Copier.write(link) is :ok(true) {
      toasts.show("Copied a link to this puzzle.", kind: :success)
    } else {
      @uncopied = link
    }
  }

  <button on.click={await copy_link()} ...>children()</button>
  if @uncopied is some(link) {
    <dialog.Dialog class="scroll light stack" aria-label="Puzzle link" on.close={@uncopied = none}>
      <label>
        "This browser wouldn’t copy it. Select all of this, and copy it yourself."
        <input readonly value={link}/>
      </label>
      <button on.click={@uncopied = none}>"Done"</button>
    </dialog.Dialog>
  }
}
