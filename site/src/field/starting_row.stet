// The row that a spell in the open field starts from.
import widgets/toasts
import ../art/creatures { Lineup }
import ../book/tray { Tray }
import ../rules/animals { Animal, Row }

pub const max_start = 20

pub view StartingRow(row: Row, on.change: Row) {
  fn add(animal: Animal) {
    if row.size < max_start {
      on.change(row + [animal])
    } else {
      toasts.show("The starting row holds {max_start} animals at most.")
    }
  }

  <section class="starting-row paper" aria-label="Starting row">
    <header>
      <h2>"Starting row"</h2>
      <Lineup row={row}/>
      <button class="ghost small" disabled={row.is_empty()} on.click={on.change([])}>
        "Empty the row"
      </button>
    </header>
    <Tray
      kinds={Animal.all}
      place="the row"
      can_erase={not row.is_empty()}
      on.pick={add(value)}
      on.erase={on.change(row[..row.size - 1])}
    />
  </section>
}
