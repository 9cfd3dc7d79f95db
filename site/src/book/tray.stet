// The buttons that add an animal to a row, or take the last one off.
import icons { Icon }
import ../art/creatures { Token }
import ../rules/animals { Animal }

// `place` finishes each button's label, as in "Add duck to the charm".
pub view Tray(kinds: [Animal], place: Str, can_erase: Bool, on.pick: Animal, on.erase) {
  <div class="tray">
    for animal in kinds {
      <button class="plain" aria-label="Add {animal.name} to {place}" on.click={on.pick(animal)}>
        <Token animal={animal}/>
        <small>{animal.name}</small>
      </button>
    }
    <button
      class="plain eraser"
      aria-label="Erase from {place}"
      disabled={not can_erase}
      on.click={on.erase()}
    >
      <Icon name={icons.delete}/>
      <small>"erase"</small>
    </button>
  </div>
}
