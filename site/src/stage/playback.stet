// Plays a parade, and winds it back and forth.
import ../rules/parade { Parade }
import ../sound

pub helper player(parade: Parade) {
  var position = 0

  pub live last_step = parade.moves.size
  pub live step = min(@position, @last_step)
  pub live is_over = @step == @last_step
  pub live is_playing = run.running

  // A parade starts slowly enough to follow, and gathers speed, so that no explosion drags.
  pub live beat = Duration.from_ms(if @is_playing { max(30, 6000 / (@step + 6)) } else { 400 })

  pub fn seek(to: Int) {
    run.stop()
    @position = to.clamp(0, @last_step)
  }

  pub fn pause() { run.stop() }

  pub fn play() {
    if @is_over { @position = 0 }
    run()
  }

  action run() {
    restart if running

    while not @is_over {
      await sleep(@beat)
      if parade.moves.get(@step) is some(move) { sound.announce(parade.spell[move.charm].make) }
      @position = @step + 1
    }
  }
}
