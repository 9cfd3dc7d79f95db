// The whole parade as a chart, which is also the slider that winds through it.
import ../art/creatures
import ../rules/animals { Animal }
import ../rules/parade { Parade }
import ./chart { column_width }
import ./controls { Controls }
import ./playback { player }

pub view Record(parade: Parade, player: player) {
  live population = parade.rows[player.step].size.with_noun("animal", "animals")

  <div class="record dark">
    <div class="deck">
      <Controls player={player}/>
      <p class="figures">
        <b>"Step {player.step} of {player.last_step}"</b>
        <span>"{@population}, peak {parade.peak()}"</span>
      </p>
    </div>
    <div class="well">
      <div class="chart" style.--columns={parade.rows.size} style.--step={player.step}>
        <Columns parade={parade}/>
        <div class="needle"></div>
        // The slider needs the arrow keys, which would otherwise move the spellbook's cursor.
        <input
          type="range"
          aria-label="Step"
          aria-valuetext="Step {player.step}, {@population}"
          min="0"
          max={player.last_step}
          value={player.step}
          on.input={player.seek(value)}
          on.keydown={if event.key.starts_with("Arrow") { event.stop_propagation() }}
        />
      </div>
    </div>
  </div>
}

view Columns(parade: Parade) {
  live width = parade.rows.size * column_width
  live height = chart.height(parade)

  // The picture starts half a gap early, which centers each column under the needle.
  <svg viewBox="-0.5 0 {@width} {@height}" preserveAspectRatio="none" aria-hidden="true">
    for kind in Animal.all {
      <path data-animal={kind.name} fill={creatures.color(kind)} d={chart.outline(parade, kind)}/>
    }
    // While there's room, lines between the animals let them be counted.
    if @height <= 20 {
      for y in 1..@height { <path class="rule" d="M0 {y}h{@width}"/> }
    }
  </svg>
}
