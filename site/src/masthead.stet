// The bar along the top of every screen.
import icons { Icon }
import ./art/creatures { Token }
import ./help { Help }
import ./puzzle_menu { PuzzleMenu }
import ./sound { SoundSwitch }

pub view Masthead() {
  <header class="masthead dark">
    <a class="logo" href="/"><Token animal={:duck}/>"Too Many Ducks"</a>
    <PuzzleMenu/>
    <a class="button ghost" href="/field" aria-label="Open field">
      <Icon name={icons.fence}/>
      <span class="wide-only">"Open field"</span>
    </a>
    <SoundSwitch/>
    <Help/>
  </header>
}
