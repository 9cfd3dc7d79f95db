import ./rules/animals
import ./rules/notation
import ./rules/parade { Parade }
import ./rules/readers { Reader }
import ./stage/record { Record }
import ./stage/playback { player }
import ./stage/stage { Stage }

view Page() {
  live spell = notation.spell("m-ggg.g-dd")
  live parade = Parade(Reader.pip.read_aloud(@spell), animals.row("mm"))
  live playback = player(@parade)

  <main class="light flow">
    <Stage
      parade={@parade}
      written={@spell}
      reader={:pip}
      wanted={animals.row("dddddddddddd")}
      player={@playback}
    />
    <Record parade={@parade} player={@playback}/>
  </main>
}
