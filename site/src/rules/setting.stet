// A puzzle that's being set, and the cast that earns it a link.
import json { Json }
import ./animals { Animal, Row }
import ./barns { Barn }
import ./challenges {
  Challenge, is_request, is_title, max_par, max_row, max_shown, max_trials, max_wanted,
}
import ./charms { Charm, Spell, count_charms }
import ./judge { Failure, Trial, first_failure, passes }
import ./parade { Parade }
import ./readers { Reader }
import ./wins { solves }

// While they're being written, a row may be empty, or the same as another.
pub type ShownRows = List<Row>
  where 1 <= it.size <= max_shown and it.all(row => row.size <= max_row)

// All that a cast judges besides the spell. A barn that's turned off keeps its choices.
pub data Plan is Json {
  readers: List<Reader> = [:wizard],
  shown: ShownRows = [[]],
  has_barn: Bool = false,
  barn: Barn = Barn { following: 3 },
}

pub type Par = Int where 1 <= it <= max_par

// The puzzle that's being set, as it's saved. The spell is in the letters of notation.stet.
pub data Setting is Json {
  title: Text = "",
  request: Text = "",
  spell: Text = "",
  plan: Plan = Plan {},
  chosen_par: Par? = none,
}

// With no par chosen, it's the same as the spell.
pub fn par_for(spell: [Charm], chosen: Par?) -> Int {
  if chosen is some(par) { par } else { count_charms(spell) }
}

pub fn Plan.voices(self) -> List<Reader> { challenges.readers_with(@readers) }

pub fn Plan.test_count(self) -> Int {
  @shown.size + if @has_barn { @barn.count(@shown) } else { 0 }
}

// The row that each test starts from. A barn that's too large isn't built.
pub fn Plan.starts(self) -> List<Row> {
  claim result.size >= @shown.size and result[..@shown.size] == @shown

  if @has_barn and @test_count() <= max_trials { @shown + @barn.rows(@shown) } else { @shown }
}

// Why a cast earns no link. `trial` is the position of the row that's to blame.
pub type Refusal =
  | empty_row(trial: Size)
  | repeated_row(trial: Size)
  | too_many_tests
  | no_request(trial: Size)
  | changes_nothing
  | misread(Failure)

pub fn Plan.fault(self) -> Refusal? {
  for index, row in @shown {
    if row.is_empty() { return :empty_row(index) }
    if @shown[..index].has(row) { return :repeated_row(index) }
  }

  if @test_count() > max_trials { :too_many_tests } else { none }
}

// The row that the wizard leaves, or none if he doesn't stop, or leaves too many.
pub fn requested(spell: [Charm], start: [Animal]) -> Row? {
  claim every wanted: Row {
    (result == wanted) == (wanted.size <= 24 and passes(spell, :wizard, Trial { start, wanted }))
  }

  parade = Parade(Reader.wizard.read_aloud(spell), start)
  left = parade.last_row()
  if left.size <= max_wanted and judge.is_success(parade, left) { left } else { none }
}

// Only this file can make one, and the setter's screen takes one to offer a link.
pub type Earned { spell: Spell, readers: List<Reader>, trials: List<Trial>, shown_count: Int }
  claim every trial in @trials {
    every reader in @readers { passes(@spell, reader, trial) }
  }

pub type Outcome = earned(Earned) | refused(Refusal)

// The spell, the readers and the rows are the setter's, and each test requests what the wizard
// leaves.
spec fn is_as_set(earned: Earned, spell: [Charm], plan: Plan) -> Bool {
  earned.spell == spell
    and earned.readers == plan.voices()
    and earned.shown_count == plan.shown.size
    and earned.trials.size == plan.starts().size
    and (every i, trial in earned.trials {
      trial.start == plan.starts()[i] and requested(spell, trial.start) == trial.wanted
    })
}

spec fn is_true(why: Refusal, spell: [Charm], plan: Plan) -> Bool {
  match why {
    :empty_row(at) => at < plan.shown.size and plan.shown[at].is_empty()
    :repeated_row(at) => at < plan.shown.size and plan.shown[..at].has(plan.shown[at])
    :too_many_tests => plan.test_count() > 150
    :no_request(at) => plan.starts().get(at) is some(start) and requested(spell, start) is none
    :changes_nothing => every start in plan.starts() { requested(spell, start) == start }
    :misread(failure) => plan.voices().has(failure.reader)
      and plan.starts().get(failure.trial) is some(start)
      and requested(spell, start) is some(wanted)
      and not passes(spell, failure.reader, Trial { start, wanted })
  }
}

pub fn cast(spell: [Charm], plan: Plan) -> Outcome {
  claim if result is :earned(earned) {
    is_as_set(earned, spell, plan)
      and plan.test_count() <= 150
      and (any trial in earned.trials { trial.wanted != trial.start })
  }

  claim if result is :refused(why) { is_true(why, spell, plan) }

  if plan.fault() is some(fault) { return :refused(fault) }

  var trials = List<Trial>()
  for index, start in plan.starts() {
    wanted = requested(spell, start) else return :refused(:no_request(index))
    trials.push(Trial { start, wanted })
  }

  if trials.all(trial => trial.wanted == trial.start) { return :refused(:changes_nothing) }
  readers = plan.voices()
  if first_failure(spell, readers, trials) is some(failure) { return :refused(:misread(failure)) }
  :earned(Earned { spell, readers, trials, shown_count: plan.shown.size })
}

// The words and the par come last, since they can be changed after the cast. Returns none if they
// won't do. A par below the spell's count won't, since nothing shows that it can be met.
pub fn Earned.challenge(self, title: Str, request: Str, chosen_par: Par?) -> Challenge? {
  spec is_par_too_low = chosen_par is some(chosen) and chosen < count_charms(@spell)
  claim (result is not none) == (is_title(title) and is_request(request) and not is_par_too_low)
  claim if result is some(sent) {
    sent.title == title
      and sent.request == request
      and sent.readers == @readers
      and sent.trials == @trials
      and sent.shown_count == @shown_count
      and (if chosen_par is some(chosen) {
        sent.par == chosen
      } else {
        sent.par == count_charms(@spell)
      })
  }

  // A friend is never sent a link that won't open, or a puzzle that can't be won in its par.
  claim if result is some(sent) {
    sent.is_within_limits()
      and solves(@spell, :from_friend(sent))
      and count_charms(@spell) <= sent.par
  }

  par = par_for(@spell, chosen_par)
  if not is_title(title) or not is_request(request) or par < count_charms(@spell) { return none }

  challenge = Challenge {
    title,
    request,
    readers: @readers,
    trials: @trials,
    shown_count: @shown_count,
    par,
  }

  if not challenge.is_within_limits() { panic("a cast earned a link that wouldn't open") }
  challenge
}
