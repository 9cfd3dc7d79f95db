// What the reader says.
import ../rules/animals { Animal }
import ../rules/charms { Charm }
import ../rules/judge
import ../rules/parade { Parade, max_animals, max_steps }

// `meant` is the word that was written, if the reader said another.
pub data Word { text: Text, meant: Text? = none }

// A charm's words, as in "goose duck, become duck duck goose!".
pub fn incantation(written: Charm, said: Charm) -> List<Word> {
  command = if said.make.is_empty() { "… go home" } else { "… become" }
  names(written.find, said.find) + [Word { text: command }] + names(written.make, said.make)
}

fn names(written: [Animal], said: [Animal]) -> List<Word> {
  List.filled_by(said.size, i => Word {
    text: said[i].name,
    meant: if written[i] != said[i] { "{written[i].name}" } else { none },
  })
}

pub type Mood = calm | pleased | alarmed

pub data Remark { headline: Text, detail: Text, mood: Mood = :alarmed }

// What's said once the parade is over. `wanted` is none if no row was requested.
pub fn closing_remark(parade: Parade, wanted: List<Animal>?) -> Remark {
  // A reader never celebrates a wrong row, or a spell that was called off.
  claim (result.mood == :pleased) == (parade.ending == :stopped and wanted == parade.last_row())

  match parade.ending {
    :stopped => remark_on_stopping(parade, wanted)
    :looping(since) => Remark {
      headline: "Round and round we go!",
      detail: "This is the same row as at step {since}, so the spell will never stop.",
    }
    :exploded => Remark {
      headline: "Too many {commonest(parade.last_row()).plural}!",
      detail: "The field only holds {max_animals} animals, so the spell was called off.",
    }
    :exhausted => Remark {
      headline: "I’ve lost my voice!",
      detail: "The spell was still going after {max_steps} steps, so it was called off.",
    }
  }
}

fn remark_on_stopping(parade: Parade, wanted: List<Animal>?) -> Remark {
  if wanted is some(row) and judge.is_success(parade, row) {
    Remark {
      headline: "Ta-da!",
      detail: "No charm applies, and this is the requested row.",
      mood: :pleased,
    }
  } else if parade.spell.all(charm => charm.find.is_empty()) {
    Remark {
      headline: "Ready when you are.",
      detail: "Write a charm in the spellbook, and I’ll read it out.",
      mood: :calm,
    }
  } else if wanted is none {
    Remark {
      headline: "All quiet.",
      detail: "No charm applies, so the spell has stopped.",
      mood: :calm,
    }
  } else {
    Remark { headline: "Oh dear.", detail: "No charm applies, but this isn’t the requested row." }
  }
}

fn commonest(row: [Animal]) -> Animal {
  Animal.all.max_by(kind => row.count(animal => animal == kind)) else panic("there are no animals")
}
