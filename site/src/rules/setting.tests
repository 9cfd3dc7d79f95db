import random
import ./animals { every_row, letters, row }
import ./barns { Following }
import ./challenge_codes
import ./notation { spell }
import ./wins

fn showing(rows: Str, apprentices: List<Reader> = []) -> Plan {
  Plan { readers: apprentices, shown: rows.split(' ').list().map(word => row(word)) }
}

fn Plan.with_barn(self, beginning: Str, kinds: Str, following: Following) -> Plan {
  Plan {
    ..self,
    has_barn: true,
    barn: Barn { beginning: row(beginning), kinds: row(kinds), following },
  }
}

fn sent(text: Str, plan: Plan) -> Challenge {
  :earned(earned) = cast(spell(text), plan) else panic("the cast should earn a link")
  earned.challenge("A title", "A request.", none) else panic("the words should do")
}

fn requests(challenge: Challenge) -> List<Text> {
  challenge.trials[..challenge.shown_count].map(trial => letters(trial.wanted))
}

test "each test requests what the wizard leaves, and par counts the finished charms" {
  plan = showing("gddh g", apprentices: [:bram]).with_barn("g", "dh", 3)
  puzzle = sent("gd-hg.gh-dg.g-", plan)
  expect puzzle.trials.size == 15 and puzzle.par == 3 and requests(puzzle) == ["hhd", ""]
  expect puzzle.readers == [:wizard, :bram] and sent("gh-dg.-.gd-hg.g-", plan) == puzzle
}

test "barns that hold the same rows make the same puzzle" {
  plan = showing("dh d")
  expect sent("d-h", plan.with_barn("", "d", 4)) == sent("d-h", plan.with_barn("dd", "d", 2))
  expect sent("d-h", plan.with_barn("", "dp", 2)) == sent("d-h", plan.with_barn("", "pd", 2))
  expect sent("d-h", plan.with_barn("d", "", 9)) == sent("d-h", plan)
  expect sent("d-h", Plan { ..plan.with_barn("", "dp", 9), has_barn: false }) == sent("d-h", plan)
}

test "a cast is refused for the first thing that's wrong" {
  expect cast(spell("d-h"), showing("d  d")) == :refused(:empty_row(1))
  expect cast(spell("d-h"), showing("d h d")) == :refused(:repeated_row(2))
  expect cast(spell(each("d-dd", "d-h.h-d")), showing("p d")) == :refused(:no_request(1))
  expect cast(spell(each("p-d", "", "-d")), showing("dh")) == :refused(:changes_nothing)
  expect cast(spell("dh-hd"), showing("p dhdh", apprentices: [:bram, :pip]))
    == :refused(:misread(Failure { trial: 1, reader: :bram }))
  expect cast(spell("dh-hd.p-pp"), showing("dh p", apprentices: [:bram]))
    == :refused(:no_request(1))
}

test "24 animals may be left, but not 25" {
  expect requests(sent("m-hhh.h-dd", showing("mmmm"))) == ["d".repeat(24)]
  expect cast(spell("m-hhh.h-dd"), showing("mmmmp")) == :refused(:no_request(0))
}

test "a change to a row in the barn is enough" {
  expect sent("pp-", showing("d").with_barn("", "p", 2)).trials.size == 3
}

test "over 150 tests are refused, and a huge barn isn't built" {
  // No barn has from 128 to 154 rows, so these are the counts that come nearest to the limit.
  expect sent("d-", showing("p pp ppp pppp").with_barn("g", "dh", 6)).trials.size == 131
  expect cast(spell("d-"), showing("d").with_barn("", "dhgmc", 3)) == :refused(:too_many_tests)
  huge = showing("d").with_barn("", "dhgmcrp", 10)
  expect huge.starts().size == 1 and cast(spell("d-"), huge) == :refused(:too_many_tests)
}

test "the words have to be there, and within their limits" {
  :earned(earned) = cast(spell("d-"), showing("d")) else panic("the cast should earn a link")
  expect earned.challenge(each(Text(""), " ", "a".repeat(41)), "Go.", none) is none
  expect earned.challenge("Go", each(Text(""), "\n", "a".repeat(201)), none) is none
}

test "a chosen par changes nothing else, and can't be below the count of finished charms" {
  (text, plan) = ("gh-dg.-.gd-hg.g-", showing("gddh g"))
  :earned(earned) = cast(spell(text), plan) else panic("the cast should earn a link")
  par = each(3..=12)
  expect earned.challenge("A title", "A request.", par) == Challenge { ..sent(text, plan), par }
  expect earned.challenge("A title", "A request.", 1) is none
  expect earned.challenge("A title", "A request.", 2) is none
}

test "any link that's earned opens as the puzzle that was set, which its spell wins in par" {
  var dice = random.new(each(0..10)), earned_count = 0
  (sides, rows) = ([Row()] + every_row("", "dhgc", 2), every_row("", "dhgc", 3))
  for _ in 0..100 {
    charms = List.filled_by(1 + dice.below(3), _ => Charm {
      find: sides[dice.below(sides.size)],
      make: sides[dice.below(sides.size)],
    })

    plan = Plan {
      readers: Reader.all.filter(_ => dice.below(4) == 0),
      shown: List.filled_by(1 + dice.below(4), _ => rows[dice.below(rows.size)]),
      has_barn: dice.below(4) > 0,
      barn: Barn {
        beginning: sides[dice.below(sides.size)],
        kinds: rows[dice.below(rows.size)],
        following: dice.below(5),
      },
    }

    :earned(earned) = cast(charms, plan) else continue
    challenge = earned.challenge("A title", "A request.", none) else panic("the words should do")
    expect challenge_codes.open(challenge_codes.write(challenge)) == challenge
    expect challenge.trials.size == plan.test_count() and challenge.par == count_charms(charms)
    expect wins.attempt(:from_friend(challenge), charms) is :won(_)
    earned_count += 1
  }

  expect earned_count >= 10
}
