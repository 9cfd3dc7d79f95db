// A challenge as the text that goes in its link: JSON in base64, a dot, and a checksum.
import codec
import crc
import json { Json }
import ./challenges { Challenge }
import ./judge { Trial }
import ./notation
import ./readers { Reader }

// To keep a link short, `tests` is in the letters of notation.stet.
data Packed { title: Text, request: Text, readers: List<Reader>, tests: Text, shown: Int, par: Int }

Packed is Json { is_saved = true }

pub fn write(challenge: Challenge) -> Text {
  seal(json.encode(Packed {
    title: challenge.title,
    request: challenge.request,
    readers: challenge.readers,
    tests: notation.write(challenge.pairs()),
    shown: challenge.shown_count,
    par: challenge.par,
  }))
}

// Returns none for a code that's cut short, changed, unreadable or past the limits.
pub fn open(code: Str) -> Challenge? {
  claim if result is some(opened) { opened.is_within_limits() }

  challenge = try parse(code)
  if challenge.is_within_limits() { challenge } else { none }
}

fn parse(code: Str) -> Challenge? {
  packed = try json.try_decode<Packed>(try unseal(code))
  pairs = try notation.parse(packed.tests)
  Challenge {
    title: packed.title,
    request: packed.request,
    readers: packed.readers,
    trials: pairs.map(pair => Trial { start: pair.find, wanted: pair.make }),
    shown_count: packed.shown,
    par: packed.par,
  }
}

fn seal(text: Str) -> Text {
  body = codec.base64_url(text)
  "{body}.{crc.crc32(0, body)}"
}

fn unseal(code: Str) -> Text? {
  (body, some(checksum)) = code.cut('.') else return none
  if checksum != "{crc.crc32(0, body)}" { return none }
  bytes = try codec.from_base64_exact(body, codec.base64_url_safe)
  "{try bytes.utf8()}"
}

proof fn reads_back(challenge: Challenge) {
  claim parse(write(challenge)) == challenge

  proof notation.reads_back(challenge.pairs())
}

// A friend gets exactly the puzzle that was written.
pub proof fn opens_as_written(challenge: Challenge) {
  claim open(write(challenge)) == if challenge.is_within_limits() { some(challenge) } else { none }

  proof reads_back(challenge)
}

pub proof fn cut_short_is_broken(challenge: Challenge, cut: Str) {
  require cut.bytes.is_prefix_of(write(challenge).bytes) and cut != write(challenge)
  claim open(cut) is none
}
