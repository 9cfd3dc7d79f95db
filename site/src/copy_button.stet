// The button that copies a link. It says so beside itself, for as long as it offers that link.
import browser
import ./copier { Copier }

// The clipboard holds one link, so a copy ends what any other button has said.
var last_copied: Text? = none

// `what` is for a screen reader, as in "Copied a link to this spell". `on.refuse` hears the whole
// link, if the browser wouldn't copy it.
pub view CopyButton(path: Str, what: Str, on.refuse: Text, children: view(), ...button) {
  var copied: Text? = none

  task forget {
    restart on path

    @copied = none
  }

  fn copy_link() {
    // The path may change while the browser is copying.
    offered = Text(path)
    link = "{window.location.origin}{offered}"
    @copied = none
    if await Copier.write(link) is :ok(true) {
      @copied = offered
      @last_copied = offered
    } else {
      await on.refuse(link)
    }
  }

  <button on.click={await copy_link()} ...>children()</button>
  <span class="copied" role="status">
    if @copied == path and @last_copied == path {
      "Copied"<span class="sr-only">" a link to this {what}."</span>
    }
  </span>
}
