// The rows that a puzzle will have on show.
import icons { Icon }
import widgets/shortcuts
import widgets/toasts
import ../art/creatures { Lineup }
import ../book/keys
import ../book/tray { Tray }
import ../rules/animals { Animal, Row }
import ../rules/challenges { max_row, max_shown }
import ../rules/setting { ShownRows }

pub view RowsOnShow(rows: ShownRows, on.change: ShownRows) {
  var chosen: Size = 0
  var listener = shortcuts.Listener()

  // The row that the tray writes in. The chosen one may have been removed, in any tab.
  live at = min(@chosen, rows.size - 1)
  live commands = keys.commands(Animal.all).filter(it => it.id is :write(_) | :erase)

  fn set_row(row: Row) {
    var changed: List<Row> = rows
    changed[@at] = row
    on.change(changed)
  }

  fn write(animal: Animal) {
    if rows[@at].size < max_row {
      set_row(rows[@at] + [animal])
    } else {
      toasts.show("A row holds {max_row} animals at most.")
    }
  }

  fn erase() { set_row(rows[@at][..max(rows[@at].size - 1, 0)]) }

  fn add_row() {
    @chosen = rows.size
    Window.focus("row-{@chosen}")
    on.change(rows + [Row()])
  }

  fn remove_row(index: Size) {
    if index < @at { @chosen = @at - 1 }
    on.change(rows[..index] + rows[index + 1..])
  }

  // While the focus is here, letters go in the row, and not in the spellbook.
  <div
    class="shown"
    on.keydown={
      order = @listener.press(event, @commands) else return
      event.stop_propagation()
      if order is :write(animal) { write(animal) } else { erase() }
    }
  >
    <header>
      <h2>"Rows on show"</h2>
      <button class="ghost small" disabled={rows.size == max_shown} on.click={add_row()}>
        <Icon name={icons.plus}/>"Add a row"
      </button>
    </header>
    for index, row in rows key index {
      <div class="line">
        <b>{index + 1}</b>
        <button
          id="row-{index}"
          class="plain animals"
          aria-label="Row {index + 1} has {animals.describe(row)}"
          aria-pressed={index == @at}
          on.click={@chosen = index}
          on.focus={@chosen = index}
        >
          <Lineup row={row}/>
        </button>
        <button
          class="icon ghost small"
          aria-label="Remove row {index + 1}"
          disabled={rows.size == 1}
          on.click={remove_row(index)}
        >
          <Icon name={icons.x}/>
        </button>
      </div>
    }
    <Tray
      kinds={Animal.all}
      place="the row"
      can_erase={not rows[@at].is_empty()}
      on.pick={write(value)}
      on.erase={erase()}
    />
  </div>
}
