// Writes and reads links to the open field.
import ../book/draft { Draft }
import ../rules/animals { Row }
import ../rules/charms { Spell }
import ../rules/notation
import ../rules/readers { Reader }
import ./starting_row { max_start }

// There's a warning for each part of the link that won't be shown as it was sent.
pub data Link { spell: Spell = [], start: Row = [], warnings: List<Text> = [] }

pub fn path(spell: Spell, start: Row, reader: Reader) -> Text {
  "/field?spell={notation.write(spell)}&row={animals.letters(start)}&reader={reader.name}"
}

// A link may have been mistyped, cut short, or made by hand.
pub fn open(spell: Str, row: Str, reader: Text?) -> Link {
  var link = Link {}
  match read_spell(spell) {
    some(charms) => link.spell = charms
    none => link.warnings.push("This link’s spell couldn’t be opened, so the book is blank.")
  }

  match animals.parse_row(row) {
    some(start) => link.start = start
    none => link.warnings.push("This link’s row couldn’t be read, so the field is empty.")
  }

  if link.start.size > max_start {
    link.start.truncate(max_start)
    link.warnings.push("This link’s row was cut to its first {max_start} animals.")
  }

  if reader is some(name) and Reader.from_name(name) is none {
    link.warnings.push("This link’s reader isn’t known here, so the wizard reads.")
  }

  link
}

fn read_spell(text: Str) -> Spell? { Draft.of(try notation.parse(text))?.spell() }
