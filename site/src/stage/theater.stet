// The stage, with the choice of reader above it and the record below.
import widgets/tabs
import ../art/people { Portrait }
import ../rules/animals { Row }
import ../rules/charms { Charm }
import ../rules/parade { Parade }
import ../rules/readers { Reader }
import ./playback { player }
import ./record { Record }
import ./stage { Stage }

// The stage goes last, so it wins in a window that's too short for the whole theater.
pub fn bring_into_view() {
  Window.scroll_into_view("theater")
  Window.scroll_into_view("stage")
}

pub view Theater(
  parade: Parade,
  written: [Charm],
  wanted: Row?,
  player: player,
  voices: [Reader],
  reader: Reader,
  on.choose: Reader,
  children: view(),
) {
  <section id="theater" class="theater" aria-label="Parade">
    if voices.size > 1 {
      // The tabs need the arrow keys, which would otherwise move the spellbook's cursor.
      <div
        class="voices dark"
        on.keydown={if event.key.starts_with("Arrow") { event.stop_propagation() }}
      >
        <small class="wide-only">"Read by"</small>
        <tabs.Tabs
          id="voices"
          aria-label="Reader"
          items={voices}
          selected={reader}
          on.select={on.choose(value)}
        >
          view label(voice) {
            <Portrait reader={voice}/><span class="name">{voice.title}</span>
          }
        </tabs.Tabs>
      </div>
      <tabs.Panel id="voices" class="panel">
        <Stage parade={parade} written={written} reader={reader} wanted={wanted} player={player}>
          children()
        </Stage>
      </tabs.Panel>
    } else {
      <Stage parade={parade} written={written} reader={reader} wanted={wanted} player={player}>
        children()
      </Stage>
    }
    <Record parade={parade} player={player}/>
  </section>
}
