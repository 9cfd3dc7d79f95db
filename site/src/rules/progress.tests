import ./challenges { Challenge, challenge }

// A win at "A single goose", whose par is 3, padded with charms that never get to apply.
fn goose_in(charm_count: Int) -> Win {
  spell = notation.spell("d-g.h-g.gg-g" + ".d-".repeat(charm_count - 3))
  :won(win) = wins.attempt(:built_in(:goose), spell) else panic("the spell should win")
  win
}

test "a rosette goes by the shortest winning spell" {
  var progress = Progress()
  expect progress.rosette(:built_in(:goose)) is none
  progress.record_win(goose_in(4))
  expect progress.rosette(:built_in(:goose)) == :blue
  progress.record_win(goose_in(3))
  progress.record_win(goose_in(5))
  expect progress.rosette(:built_in(:goose)) == :gold and progress.solved_count() == 1
}

test "a spell that's kept comes back as it was written" (puzzle: AnyPuzzle, charms: List<Charm>) {
  var progress = Progress()
  progress.keep_spell(puzzle, charms)
  expect progress.spell(puzzle) == charms
}

test "a saved spell that can't be read gives way to the starter" {
  progress = Progress { spells: Map.of(["moose"], name => ("{name}", "nonsense")) }
  expect notation.write(progress.spell(:built_in(:moose))) == "m-ggg.g-dd"
}

test "a friend's puzzle has its own spell and rosette, and doesn't count toward the sixteen" {
  sent = challenge("dh-hd")
  :won(win) = wins.attempt(:from_friend(sent), notation.spell("dh-hd")) else panic("it should win")
  var progress = Progress()
  progress.keep_spell(win.puzzle, win.spell)
  progress.record_win(win)
  expect progress.rosette(:from_friend(sent)) == :gold and progress.solved_count() == 0

  other = each(
    Challenge { ..sent, title: "Hens first " },
    Challenge { ..sent, request: "Swap them." },
    Challenge { ..sent, readers: [:wizard, :pip] },
    Challenge { ..sent, par: 2 },
    challenge("dh-hd.d-d"),
    challenge("dh-hh"),
  )
  expect progress.rosette(:from_friend(other)) is none and progress.spell(:from_friend(other)) == []
}
