// Plays a parade, and winds it back and forth.
import ../rules/parade { Parade }
import ../sound

// `on.read` hears the position of the charm to look at, whenever the parade is played or wound.
pub helper player(parade: Parade, on.read: Size?) {
  var position = 0

  pub live last_step = parade.moves.size
  pub live step = min(@position, @last_step)
  pub live is_over = @step == @last_step
  pub live is_playing = run.running

  // A parade starts slowly enough to follow, and gathers speed, so that no explosion drags.
  pub live beat = Duration.from_ms(if @is_playing { max(30, 6000 / (@step + 6)) } else { 400 })

  pub fn seek(to: Int) {
    run.stop()
    go_to(to.clamp(0, @last_step))
  }

  // This is for after an edit, so it doesn't call the writer away to look at another charm.
  pub fn reset() {
    run.stop()
    @position = 0
  }

  pub fn pause() { run.stop() }

  pub fn play() {
    go_to(if @is_over { 0 } else { @step })
    run()
  }

  fn go_to(to: Int) {
    @position = to
    on.read(if @is_over { parade.moves.last()?.charm } else { parade.moves[@step].charm })
  }

  action run() {
    restart if running

    while not @is_over {
      await sleep(@beat)
      if parade.moves.get(@step) is some(move) { sound.announce(parade.spell[move.charm].make) }
      go_to(@step + 1)
    }
  }
}
