import ../rules/charms { Charm }
import ../rules/notation

fn cast(spell: Str, start: Str) -> Parade { Parade(notation.spell(spell), animals.row(start)) }

fn in_reading_order(parade: Parade, step: Int) -> List<Actor> {
  actors(parade, step)
    .filter(actor => actor.part != :gone)
    .sorted_by(actor => (actor.spot.y, actor.spot.x))
}

test "the stage shows exactly the row of each step" {
  parade = cast(each("gd-ddg.g-", "hd-dh", "d-dhd", "d-.h-.g-"), "gdhdhd")
  for step, row in parade.rows {
    expect in_reading_order(parade, step).map(actor => actor.animal) == row
  }
}

type Bird = Animal where it is :duck | :hen | :goose
type Few = List<Bird> where it.size <= 4
type Flock = List<Bird> where it.size <= 20

test "for any spell, the stage shows the row, and no two actors share an id" (
  pairs: List<(Few, Few)>,
  start: Flock,
) {
  parade = Parade(pairs.map(((find, make)) => Charm { find, make }), start)
  for step in [0, parade.moves.size / 2, parade.moves.size] {
    expect in_reading_order(parade, step).map(actor => actor.animal) == parade.rows[step]
    ids = actors(parade, step).map(actor => actor.id)
    expect Set.of(ids).size == ids.size
  }
}

test "two animals that swap keep their ids" {
  expect in_reading_order(cast("hd-dh", "phd"), 1).map(actor => actor.id) == [0, 2, 1]
}

test "the next match is marked, and whoever has just gone lingers for one step" {
  parade = cast("dh-g.g-", "pdh")
  expect actors(parade, 0).map(actor => actor.part) == [:waiting, :matched, :matched]
  expect actors(parade, 1).map(actor => actor.part) == [:waiting, :gone, :gone, :matched]
  expect actors(parade, 2).map(actor => actor.part) == [:waiting, :gone]
}

test "a row of any length fits in the field" {
  for count in 1..=130 {
    for place in 0..count {
      Spot { x, y, size } = spot(place, count)
      expect x > -0.01 and x + size < field_width + 0.01
      expect y > -0.01 and y + size < field_height + 0.01
    }
  }
}
