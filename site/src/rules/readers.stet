// Who reads a spell aloud, and what comes out when they do.
import ./animals { Animal, Row }
import ./charms { Charm, Spell }

pub table Reader | title: Str   | habit: Str {
  wizard         | "The wizard" | "reads exactly what you wrote"
  pip            | "Pip"        | "says “moose” for every “goose”"
  marigold       | "Marigold"   | "swaps “cat” and “rat”"
  bram           | "Bram"       | "swaps “duck” and “hen”"
}

pub table says(reader: Reader, written: Animal) -> Animal {
  :pip      | :goose => :moose
  :marigold | :cat   => :rat
  :marigold | :rat   => :cat
  :bram     | :duck  => :hen
  :bram     | :hen   => :duck
  _         | _      => written
}

// The two words that an apprentice confuses. The first is always said as the second.
pub table confusion(reader: Reader) -> (Animal, Animal)? {
  :wizard   => none
  :pip      => (:goose, :moose)
  :marigold => (:cat, :rat)
  :bram     => (:duck, :hen)
}

// The wizard makes no mistakes, and an apprentice's are all between the same two words.
claim every animal: Animal { says(:wizard, animal) == animal }

claim every reader: Reader {
  if confusion(reader) is some((first, second)) {
    first != second
      and says(reader, first) == second
      and (every animal: Animal {
        says(reader, animal) == animal
          or animal == first
          or (animal == second and says(reader, animal) == first)
      })
  } else {
    reader == :wizard
  }
}

// The habits are just the ones that the player is told of.
claim every animal: Animal {
  (says(:pip, animal) != animal) == (animal == :goose)
    and (says(:marigold, animal) != animal) == (animal is :cat | :rat)
    and (says(:bram, animal) != animal) == (animal is :duck | :hen)
}

claim says(:pip, :goose) == :moose and says(:marigold, :cat) == :rat and says(:bram, :duck) == :hen

// Each word is said in the reader's one way, wherever it stands.
pub spec fn is_said_as(reader: Reader, written: [Animal], said: [Animal]) -> Bool {
  said.size == written.size and (every i in 0..written.size { said[i] == says(reader, written[i]) })
}

// The spell as it's spoken. The animals in the field aren't words, so they're never misread.
pub fn Reader.read_aloud(self, spell: [Charm]) -> Spell {
  claim result.size == spell.size
  claim every i in 0..spell.size {
    is_said_as(self, spell[i].find, result[i].find)
      and is_said_as(self, spell[i].make, result[i].make)
  }

  spell.map(charm => Charm { find: @say(charm.find), make: @say(charm.make) })
}

fn Reader.say(self, written: [Animal]) -> Row { written.map(animal => says(self, animal)) }
