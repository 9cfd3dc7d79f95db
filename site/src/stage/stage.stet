// The farmyard, where a reader says each charm and the animals obey.
import icons { Icon }
import widgets/toasts
import ../art/creatures { Creature, Lineup }
import ../art/farm { Farm }
import ../art/people { Figure }
import ../rules/animals { Row }
import ../rules/charms { Charm }
import ../rules/parade { Parade }
import ../rules/readers { Reader }
import ../sound
import ./choreography { Actor, field_height, field_width }
import ./playback { player }
import ./speech

// `written` is the spell before `reader` got to it.
pub view Stage(
  parade: Parade,
  written: [Charm],
  reader: Reader,
  wanted: Row?,
  player: player,
  children: view(),
) {
  live move = parade.moves.get(player.step)
  live remark = speech.closing_remark(parade, wanted)
  live mood = if @move is none { @remark.mood } else { speech.Mood.calm }

  <div
    id="stage"
    class="stage"
    class.casting={player.is_playing}
    data-mood={@mood.name}
    style.--beat="{player.beat.ms()}ms"
  >
    <div class="sky">
      <Farm class="farm"/>
      <Figure class="reader" reader={reader} is_alarmed={@mood == :alarmed}/>
      <div class="bubble" aria-live={if player.is_playing { "off" } else { "polite" }}>
        if @move is some(move) {
          <Reading
            reader={reader}
            number={move.charm + 1}
            written={written[move.charm]}
            said={parade.spell[move.charm]}
          />
        } else {
          <strong>{@remark.headline}</strong>
          <small>{@remark.detail}</small>
        }
      </div>
    </div>
    <svg
      class="field"
      viewBox="0 0 {field_width} {field_height}"
      role="img"
      aria-label="In the field: {animals.describe(parade.rows[player.step])}"
    >
      for actor in choreography.actors(parade, player.step) { <Performer actor={actor}/> }
    </svg>
    if wanted is some(row) {
      <p class="request"><span>"Requested"</span><Lineup row={row}/></p>
    }
    children()
  </div>
}

view Reading(reader: Reader, number: Int, written: Charm, said: Charm) {
  live words = speech.incantation(written, said)

  fn speak() {
    if not sound.speak(reader, @words.map(word => word.text).join(" ")) {
      toasts.show("This browser can’t read aloud.")
    }
  }

  <div class="caption">
    <small>"{reader.title} reads charm {number}"</small>
    <button class="link" on.click={speak()}><Icon name={icons.speech}/>"Hear it"</button>
  </div>
  <p class="incantation">
    for i, word in @words key i {
      if i > 0 { " " }
      if word.meant is some(meant) {
        <del>{meant}</del>
        " "
        <ins>{word.text}</ins>
      } else {
        {word.text}
      }
    }
    "!"
  </p>
}

view Performer(actor: Actor) {
  live spot = actor.spot

  <g
    class="actor {actor.part.name}"
    style.translate="{@spot.x}px {@spot.y}px"
    style.scale={@spot.size / 100.0}
  >
    <ellipse class="shadow" cx="50" cy="96" rx="42" ry="7"/>
    <rect class="glow" x="1" y="-6" width="98" height="112" rx="22"/>
    <g class="body"><Creature animal={actor.animal}/></g>
    <path
      class="sparks"
      d="M50 4v-16M50 96v16M4 50h-16M96 50h16M17 17l-11-11M83 17l11-11M17 83l-11 11M83 83l11 11"
    />
  </g>
}
