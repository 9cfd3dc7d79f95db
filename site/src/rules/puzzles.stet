// The puzzles, as they're put to the player. Rows and spells are in the letters of notation.stet.
import ./readers { Reader }

pub table Chapter | title: Str             | story: Str {
  lessons         | "The wizard’s lessons" | "Learn the trade from someone who can read."
  pip             | "Pip’s first day"      | "Keen, quick, and has never once managed to say “goose”."
  marigold        | "Marigold takes over"  | "To her, anything with whiskers is the other one."
  bram            | "Bram of the henhouse" | "Raised by poultry, and still can’t tell them apart."
  fair            | "The county fair"      | "One spell, and everybody wants a turn at reading it."
}

// A spell has to work for all of these. The last is the one who's on stage at first.
pub table readers(chapter: Chapter) -> List<Reader> {
  :lessons  => [:wizard]
  :pip      => [:wizard, :pip]
  :marigold => [:wizard, :marigold]
  :bram     => [:wizard, :bram]
  :fair     => [:wizard, :pip, :marigold, :bram]
}

// No puzzle can be won by writing the wrong word for an apprentice, since the wizard reads it too.
// He's first, so that an apprentice isn't blamed for a row that he gets wrong as well.
claim every chapter: Chapter { readers(chapter).first() == :wizard }

// An apprentice reads in their own chapter and at the fair, and nowhere else.
claim every chapter: Chapter {
  readers(chapter).has(:pip) == (chapter is :pip | :fair)
    and readers(chapter).has(:marigold) == (chapter is :marigold | :fair)
    and readers(chapter).has(:bram) == (chapter is :bram | :fair)
}

// `par` is the number of charms in the wizard's own spell. Lowering it turns some players' gold
// rosettes blue. `tray` has the animals that charms may name. `starter` is a spell that works for
// the wizard, and that the apprentice ruins.
pub table Puzzle | title: Str           | chapter: Chapter | par: Int | tray: Str | starter: Str {
  hens           | "No more hens"       | :lessons         | 1        | "dhp"     | ""
  ducks          | "Too many ducks"     | :lessons         | 1        | "dp"      | ""
  influence      | "A bad influence"    | :lessons         | 2        | "dhp"     | ""
  sorting        | "Ducks first"        | :lessons         | 1        | "dh"      | ""
  goose          | "A single goose"     | :lessons         | 3        | "dhg"     | ""
  doubling       | "Not enough ducks"   | :lessons         | 2        | "dg"      | ""
  moose          | "Moose on the loose" | :pip             | 2        | "dhgm"    | "m-ggg.g-dd"
  friends        | "One friend each"    | :pip             | 4        | "dhgm"    | "gdd-gd.gdh-gd.ghd-gh.ghh-gh"
  queue          | "Back of the line"   | :pip             | 5        | "dhgmc"   | "cd-g.ch-m.gd-dg.gh-hg.md-dm.mh-hm.g-d.m-h"
  cat            | "A single cat"       | :marigold        | 4        | "dhcr"    | "d-c.h-c.cc-c"
  ratter         | "The rat catcher"    | :marigold        | 4        | "dcr"     | "cr-c.cd-dc"
  times          | "Times tables"       | :marigold        | 5        | "dhcr"    | ""
  eggs           | "Eggs for breakfast" | :bram            | 3        | "dhg"     | "d-h.g-"
  election       | "The election"       | :bram            | 4        | "dh"      | "h-.dd-d"
  leader         | "Follow the leader"  | :bram            | 5        | "dhg"     | "h-.g-"
  reversal       | "About face"         | :fair            | 9        | "dhgmcr"  | ""
}

pub fn Puzzle.number(self) -> Int { Int(self) + 1 }

pub fn Puzzle.next(self) -> Puzzle? { Puzzle.all.get(Int(self) + 1) }

pub table request(puzzle: Puzzle) -> Str {
  :hens      => "Turn every hen into a duck. Leave the pigs alone."
  :ducks     => "Wherever ducks stand together, leave just one of them."
  :influence => "A hen beside a duck becomes a duck, and it spreads. Only a pig can stop it."
  :sorting   => "Sort the row, with all the ducks on the left and all the hens on the right."
  :goose     => "Whatever ducks and hens turn up, reduce them to a single goose."
  :doubling  => "A goose comes first, leading any ducks. Double the ducks, and send the goose home."
  :moose     => "Turn each moose into six ducks."
  :friends   => "The row begins with a goose. Each goose keeps the one duck or hen just to its right. Send the others home."
  :queue     => "The cat comes first, and points at the bird just after it. Move that bird to the far end, and send the cat home."
  :cat       => "There’s always a cat in the row somewhere. Leave one cat, and nobody else."
  :ratter    => "The cat comes first. Walk it to the far end of the row, and let it eat every rat on the way."
  :times     => "The cats all stand before the hens. Multiply the cats by the hens, and leave that many ducks and nobody else."
  :eggs      => "A goose comes first, leading any ducks. Turn all the ducks into hens, and send the goose home."
  :election  => "The ducks always outnumber the hens. Leave a single duck, as the winner."
  :leader    => "The goose comes first, with a duck just after it. Keep all the ducks, and send everyone else home."
  :reversal  => "A cat comes first, leading any ducks and hens. Reverse their order, and send the cat home."
}

pub table hint(puzzle: Puzzle) -> Str {
  :hens      => "Put a hen on the left of the arrow, and a duck on the right. A charm repeats by itself."
  :ducks     => "A charm can look for two animals side by side, and leave fewer than it found."
  :influence => "Duck-then-hen isn’t the same as hen-then-duck. You’ll need a charm for each."
  :sorting   => "Find two neighbors who are the wrong way round, and swap them."
  :goose     => "First make everyone a goose. Then you have too many geese, and you’ve seen that before."
  :doubling  => "Let the goose walk along the row, and leave two ducks behind for each that it passes. A charm with an empty right side sends it home, but not too soon."
  :moose     => "The geese are only go-betweens. Is there another animal that Pip can pronounce?"
  :friends   => "Pip can never find a goose, so don’t ask him to. What should happen to any two birds that stand together?"
  :queue     => "Pip turns your two couriers into one. But a single courier can push the bird along in front of it, and the cat is free."
  :cat       => "Marigold can’t make a cat when the wizard does, so keep one that’s already there. She can find cats, if you write “rat”."
  :ratter    => "Write each charm twice: once for the wizard, and once in the words that Marigold needs."
  :times     => "Each time a cat passes a hen, leave a duck behind. For Marigold, begin by turning rats into cats, and think what she’ll make of that."
  :eggs      => "Charms that turn ducks to hens and hens to ducks will chase each other forever. Have the goose walk along, and change each bird once."
  :election  => "Bram can’t be told which side wins, so hold a fair count. Let a duck and a hen cancel out."
  :leader    => "Don’t keep ducks. Keep whoever matches the bird beside the goose, and move that pair along together."
  :reversal  => "Have the cat give the next bird a moose, who pushes it to the right until they meet another moose. Clear up at the end, and remember how you dealt with Marigold."
}
