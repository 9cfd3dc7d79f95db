import ../rules/notation

fn cast(spell: Str, start: Str) -> Parade { Parade(notation.spell(spell), animals.row(start)) }

fn in_reading_order(parade: Parade, step: Int) -> List<Actor> {
  actors(parade, step)
    .filter(actor => actor.part != :gone)
    .sorted_by(actor => (actor.spot.y, actor.spot.x))
}

test "the stage shows exactly the row of each step" {
  parade = cast(each("gd-ddg.g-", "hd-dh", "d-dhd", "d-.h-.g-"), "gdhdhd")
  for step, row in parade.rows {
    expect in_reading_order(parade, step).map(actor => actor.animal) == row
  }
}

test "two animals that swap keep their ids" {
  expect in_reading_order(cast("hd-dh", "phd"), 1).map(actor => actor.id) == [0, 2, 1]
}

test "the next match is marked, and whoever has just gone lingers for one step" {
  parade = cast("dh-g.g-", "pdh")
  expect actors(parade, 0).map(actor => actor.part) == [:waiting, :matched, :matched]
  expect actors(parade, 1).map(actor => actor.part) == [:waiting, :gone, :gone, :matched]
  expect actors(parade, 2).map(actor => actor.part) == [:waiting, :gone]
}

test "a row of any length fits in the field" {
  for count in 1..=130 {
    for place in 0..count {
      Spot { x, y, size } = spot(place, count)
      expect x > -0.01 and x + size < field_width + 0.01
      expect y > -0.01 and y + size < field_height + 0.01
    }
  }
}
