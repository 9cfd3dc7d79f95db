import ./notation { spell }

fn trial(start: Str, wanted: Str) -> Trial {
  Trial { start: animals.row(start), wanted: animals.row(wanted) }
}

test "the row has to be exactly the one requested" {
  expect passes(spell("h-d"), :wizard, trial("hp", "dp"))
  expect not passes(spell("h-d"), :wizard, trial("hp", each("pd", "d", "dpp", "")))
}

test "passing through the requested row isn't enough" {
  expect not passes(spell("h-d.d-g"), :wizard, trial("h", "d"))
}

test "nor is looping on it" {
  expect not passes(spell("h-d.d-d"), :wizard, trial("h", "d"))
}

test "an apprentice misreads the spell, but not the row or the request" {
  expect passes(spell("m-d"), :pip, trial("gm", "gd"))
  expect not passes(spell("d-g"), :pip, trial("d", "g"))
}

test "every trial has to pass for every reader" {
  trials = [trial("p", "p"), trial("dd", "d"), trial("ddd", "dd")]
  expect first_failure(spell("dd-d"), [:wizard], trials[..2]) is none
  expect first_failure(spell("dd-d"), [:wizard], trials) == Failure { trial: 2, reader: :wizard }
  expect first_failure(spell("dd-d"), [:wizard, :bram], trials)
    == Failure { trial: 1, reader: :bram }
}
