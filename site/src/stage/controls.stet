// The buttons that play and rewind a parade.
import icons { Icon }
import ./playback { player }

pub view Controls(player: player) {
  <div class="row controls" role="group" aria-label="Playback">
    <button
      class="icon ghost"
      aria-label="Rewind"
      data-tip="Rewind"
      disabled={player.step == 0}
      on.click={player.seek(0)}
    >
      <Icon name={icons.skip_back}/>
    </button>
    <button
      class="icon ghost"
      aria-label="Step back"
      data-tip="Step back"
      disabled={player.step == 0}
      on.click={player.seek(player.step - 1)}
    >
      <Icon name={icons.step_back}/>
    </button>
    <button
      class="icon gold"
      aria-label={if player.is_playing { "Pause" } else { "Play" }}
      disabled={player.last_step == 0}
      on.click={if player.is_playing { player.pause() } else { player.play() }}
    >
      <Icon name={if player.is_playing { icons.pause } else { icons.play }}/>
    </button>
    <button
      class="icon ghost"
      aria-label="Step forward"
      data-tip="Step forward"
      disabled={player.is_over}
      on.click={player.seek(player.step + 1)}
    >
      <Icon name={icons.step_forward}/>
    </button>
    <button
      class="icon ghost"
      aria-label="Skip to the end"
      data-tip="Skip to the end"
      disabled={player.is_over}
      on.click={player.seek(player.last_step)}
    >
      <Icon name={icons.skip_forward}/>
    </button>
  </div>
}
