// Spells as short text, for links and for the source. "gd-ddg.g-" has two charms: a goose and a
// duck become two ducks and a goose, and a goose becomes nobody.
import ./animals { spelled }
import ./charms { Charm, Spell }

spec fn charm_text(charm: Charm) -> [u8] { spelled(charm.find) + ['-'] + spelled(charm.make) }

pub fn write(spell: [Charm]) -> Text {
  claim result == spell.map(charm_text).join(".")

  spell.map(charm => "{animals.letters(charm.find)}-{animals.letters(charm.make)}").join(".")
}

pub fn parse(text: Str) -> Spell? {
  claim if text.is_empty() { result is some([]) }
  claim every meant: Spell {
    if text.bytes.parts('.') == meant.map(charm_text) { result == meant }
  }

  var charms = Spell()
  if text.is_empty() { return charms }

  for part in text.split('.') {
    invariant charms.size <= text.bytes.parts('.').size
    invariant _rest.remaining() == text.bytes.parts('.')[charms.size..]
    invariant every meant: Spell {
      if text.bytes.parts('.') == meant.map(charm_text) { charms.is_prefix_of(meant) }
    }

    (find, some(make)) = part.cut('-') else return none
    charms.push(Charm { find: try animals.parse_row(find), make: try animals.parse_row(make) })
  }

  charms
}

// This is for spells that are written in the source, where a slip is a bug.
pub fn spell(text: Str) -> Spell { parse(text) else panic("that isn't a spell") }

// A spell that's saved, or put in a link, comes back as it was written.
pub proof fn reads_back(charms: [Charm]) {
  claim parse(write(charms)) == charms

  if charms.size > 0 { splits_into_charms(charms) }
}

proof fn splits_into_charms(charms: [Charm]) {
  require charms.size > 0
  claim charms.map(charm_text).join(".").parts('.') == charms.map(charm_text)

  if charms.size > 1 {
    splits_into_charms(charms[1..])
    parts_join(charm_text(charms[0]), '.', charms[1..].map(charm_text).join("."))
  }
}
