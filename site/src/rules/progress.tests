// A win at "A single goose", whose par is 3, padded with charms that never get to apply.
fn goose_in(charm_count: Int) -> Win {
  spell = notation.spell("d-g.h-g.gg-g" + ".d-".repeat(charm_count - 3))
  :won(win) = wins.attempt(:goose, spell) else panic("the spell should win")
  win
}

test "a rosette goes by the shortest winning spell" {
  var progress = Progress()
  expect progress.rosette(:goose) is none
  progress.record_win(goose_in(4))
  expect progress.rosette(:goose) == :blue
  progress.record_win(goose_in(3))
  progress.record_win(goose_in(5))
  expect progress.rosette(:goose) == :gold and progress.solved_count() == 1
}

test "a spell that's kept comes back as it was written" (puzzle: Puzzle, charms: List<Charm>) {
  var progress = Progress()
  progress.keep_spell(puzzle, charms)
  expect progress.spell(puzzle) == charms
}

test "a saved spell that can't be read gives way to the starter" {
  progress = Progress { spells: Map.of(["moose"], name => ("{name}", "nonsense")) }
  expect notation.write(progress.spell(:moose)) == "m-ggg.g-dd"
}
