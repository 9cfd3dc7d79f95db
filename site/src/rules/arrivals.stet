// The puzzles that have come from friends, latest first. They're saved in the browser, as their
// codes.
import json { Json }
import ./challenge_codes
import ./challenges { Challenge }

pub type Arrivals { codes: List<Text> = [] }

pub Arrivals is Json

pub fn Arrivals.new() -> Arrivals { Arrivals {} }

// A puzzle that has come before keeps its place.
pub fn Arrivals.add(edit self, challenge: Challenge) {
  spec sent = challenge_codes.write(challenge)
  claim if (old @codes).has(sent) { @codes == old @codes } else { @codes == [sent] + old @codes }

  code = challenge_codes.write(challenge)
  if not @codes.has(code) { @codes.insert(0, code) }
}

// One that's been damaged in storage is left out, and spoils no other.
pub fn Arrivals.challenges(self) -> List<Challenge> {
  @codes.filter_map(code => challenge_codes.open(code))
}
