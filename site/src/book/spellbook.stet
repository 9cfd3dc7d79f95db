// The list of charms, and the tools for writing them.
import icons { Icon }
import extra/sortable { Sortable }
import ../art/creatures { Token }
import ../rules/animals { Animal }
import ../rules/readers { Reader, says }
import ./draft { Line, Slot, max_charms, side_of }
import ./editing { editor, slot_id }
import ./scrolling { line_id }
import ./tray { Tray }

// `due` is the position of the charm that's being read on stage. `tools` go beside Undo, and
// `children` beside Cast.
pub view Spellbook(
  editor: editor,
  kinds: [Animal],
  reader: Reader,
  due: Size?,
  on.cast,
  children: view(),
  tools: view(),
) {
  live lines = editor.draft.lines

  <section class="spellbook paper" aria-label="Spellbook">
    <header>
      <h2>"Spellbook"</h2>
      tools()
      <button
        class="icon ghost small"
        aria-label="Undo"
        data-tip="Undo"
        disabled={not editor.can_undo}
        on.click={editor.undo()}
      >
        <Icon name={icons.undo_2}/>
      </button>
      <button
        class="icon ghost small"
        aria-label="Redo"
        data-tip="Redo"
        disabled={not editor.can_redo}
        on.click={editor.redo()}
      >
        <Icon name={icons.redo_2}/>
      </button>
    </header>
    <div class="pages">
      <Sortable
        class="charms"
        items={@lines}
        id={line => line.id}
        name={line => "charm for {animals.describe(line.charm.find)}"}
        label="Charms"
        by_handle_only
        on.move={editor.move_charm(value.from.index, value.to.index)}
      >
        view row(line) {
          if @lines.find_where(other => other.id == line.id) is some(index) {
            <CharmLine
              editor={editor}
              line={line}
              index={index}
              reader={reader}
              is_due={due == index}
            />
          }
        }
      </Sortable>
      <button
        class="add ghost small"
        disabled={@lines.size == max_charms}
        on.click={editor.add_charm()}
      >
        <Icon name={icons.plus}/>
        "Add a charm"
      </button>
      <p class="rules">
        "Each step uses the first charm that applies, at its leftmost match. "
        "The spell stops when none applies."
      </p>
    </div>
    <footer>
      <p class="prompt">{prompt(editor.draft.cursor)}</p>
      <Tray
        kinds={kinds}
        place="the charm"
        can_erase={not editor.draft.at_cursor().is_empty()}
        on.pick={editor.write(value)}
        on.erase={editor.erase()}
      />
      <div class="row">
        children()
        <button class="primary end cast" on.click={on.cast()}>
          <Icon name={icons.wand_sparkles}/>"Cast the spell"
        </button>
      </div>
    </footer>
  </section>
}

fn prompt(cursor: Slot) -> Text {
  match cursor.side {
    :find => "Pick who charm {cursor.line + 1} looks for, then choose its right side."
    :make => "Pick who they become, or nobody to send them home."
  }
}

view CharmLine(editor: editor, line: Line, index: Size, reader: Reader, is_due: Bool) {
  <div id={line_id(index)} class="charm" class.due={is_due}>
    <span class="ordinal">{index + 1}</span>
    <SlotButton
      editor={editor}
      line={line}
      slot={Slot { line: index, side: :find }}
      reader={reader}
    />
    <Icon name={icons.arrow_right}/>
    <SlotButton
      editor={editor}
      line={line}
      slot={Slot { line: index, side: :make }}
      reader={reader}
    />
    <button
      class="icon ghost small"
      aria-label="Remove charm {index + 1}"
      on.click={editor.remove_charm(index)}
    >
      <Icon name={icons.x}/>
    </button>
  </div>
}

view SlotButton(editor: editor, line: Line, slot: Slot, reader: Reader) {
  live row = side_of(line.charm, slot.side)

  <button
    id={slot_id(slot)}
    class="plain slot"
    aria-label="Charm {slot.line + 1} {slot.side.name}s {animals.describe(@row)}"
    aria-pressed={editor.draft.cursor == slot}
    on.click={
      editor.select(slot)
      editor.show_cursor()
    }
    on.focus={editor.select(slot)}
  >
    for i, animal in @row key i {
      <span class="word">
        <Token animal={animal}/>
        if says(reader, animal) != animal {
          <span class="slip" data-tip="{reader.title} says “{says(reader, animal).name}”">
            <Token animal={says(reader, animal)}/>
          </span>
        }
      </span>
    }
    if @row.is_empty() {
      <em>
        if slot.side == :find {
          "find…"
        } else if line.charm.find.is_empty() {
          "make…"
        } else {
          "nobody"
        }
      </em>
    }
  </button>
}
