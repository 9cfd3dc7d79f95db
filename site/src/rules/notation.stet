// Spells as short text, for links and for the source. "gd-ddg.g-" has two charms: a goose and a
// duck become two ducks and a goose, and a goose becomes nobody.
import ./animals
import ./charms { Charm, Spell }

pub fn write(spell: [Charm]) -> Text {
  spell.map(charm => "{animals.letters(charm.find)}-{animals.letters(charm.make)}").join(".")
}

pub fn parse(text: Str) -> Spell? {
  var charms = Spell()
  if text.is_empty() { return charms }

  for part in text.split('.') {
    (find, some(make)) = part.cut('-') else return none
    charms.push(Charm { find: try animals.parse_row(find), make: try animals.parse_row(make) })
  }

  charms
}

// This is for spells that are written in the source, where a slip is a bug.
pub fn spell(text: Str) -> Spell { parse(text) else panic("that isn't a spell") }
