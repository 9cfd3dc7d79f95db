// A puzzle that's being set, and the cast that earns it a link.
import json { Json }
import ./animals { Animal, Row }
import ./barns { Barn }
import ./challenges { Challenge, is_request, is_title, max_row, max_shown, max_trials, max_wanted }
import ./charms { Charm, Spell }
import ./judge { Failure, Trial, first_failure }
import ./parade { Parade }
import ./progress { count_charms }
import ./readers { Reader }

// While they're being written, a row may be empty, or the same as another.
pub type ShownRows = List<Row>
  where 1 <= it.size <= max_shown and it.all(row => row.size <= max_row)

// All that a cast judges besides the spell. A barn that's turned off keeps its choices.
pub data Plan is Json {
  readers: List<Reader> = [:wizard],
  shown: ShownRows = [[]],
  has_barn: Bool = false,
  barn: Barn = Barn { following: 3 },
}

// The setter's draft, as it's saved. The spell is in the letters of notation.stet.
pub data Setting is Json {
  title: Text = "",
  request: Text = "",
  spell: Text = "",
  plan: Plan = Plan {},
}

pub fn Plan.voices(self) -> List<Reader> { challenges.readers_with(@readers) }

pub fn Plan.test_count(self) -> Int {
  @shown.size + if @has_barn { @barn.count(@shown) } else { 0 }
}

// The row that each test starts from. A barn that's too large isn't built.
pub fn Plan.starts(self) -> List<Row> {
  if @has_barn and @test_count() <= max_trials { @shown + @barn.rows(@shown) } else { @shown }
}

// Why a cast earns no link. `trial` is the position of the row that's to blame.
pub type Refusal =
  | empty_row(trial: Size)
  | repeated_row(trial: Size)
  | too_many_tests
  | no_request(trial: Size)
  | changes_nothing
  | misread(Failure)

pub fn Plan.fault(self) -> Refusal? {
  for index, row in @shown {
    if row.is_empty() { return :empty_row(index) }
    if @shown[..index].has(row) { return :repeated_row(index) }
  }

  if @test_count() > max_trials { :too_many_tests } else { none }
}

// The row that the wizard leaves, or none if he doesn't stop, or leaves too many.
pub fn requested(spell: [Charm], start: [Animal]) -> Row? {
  parade = Parade(Reader.wizard.read_aloud(spell), start)
  left = parade.last_row()
  if left.size <= max_wanted and judge.is_success(parade, left) { left } else { none }
}

// Only this file can make one, and the setter's screen takes one to offer a link.
pub type Earned { spell: Spell, readers: List<Reader>, trials: List<Trial>, shown_count: Int }

pub type Outcome = earned(Earned) | refused(Refusal)

pub fn cast(spell: [Charm], plan: Plan) -> Outcome {
  if plan.fault() is some(fault) { return :refused(fault) }

  var trials = List<Trial>()
  for index, start in plan.starts() {
    wanted = requested(spell, start) else return :refused(:no_request(index))
    trials.push(Trial { start, wanted })
  }

  if trials.all(trial => trial.wanted == trial.start) { return :refused(:changes_nothing) }
  readers = plan.voices()
  if first_failure(spell, readers, trials) is some(failure) { return :refused(:misread(failure)) }
  :earned(Earned { spell, readers, trials, shown_count: plan.shown.size })
}

// The words come last, since they can be changed after the cast. Returns none if they won't do.
pub fn Earned.challenge(self, title: Str, request: Str) -> Challenge? {
  if not is_title(title) or not is_request(request) { return none }

  challenge = Challenge {
    title,
    request,
    readers: @readers,
    trials: @trials,
    shown_count: @shown_count,
    par: count_charms(@spell),
  }

  if not challenge.is_within_limits() { panic("a cast earned a link that wouldn't open") }
  challenge
}
