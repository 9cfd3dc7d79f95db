import ./animals
import ./notation

// Tests are written as charms are, so "dh-hd" starts from "dh" and requests "hd".
pub fn challenge(tests: Str, shown_count: Int = 1) -> Challenge {
  Challenge {
    title: "Hens first",
    request: "Put the hens on the left.",
    readers: [:wizard],
    trials: notation.spell(tests).map(charm => Trial { start: charm.find, wanted: charm.make }),
    shown_count,
    par: 1,
  }
}

// It has 155 tests.
fn with_big_barn() -> Challenge {
  rows = animals.every_row("", "dhgmc", 3).map(row => "{animals.letters(row)}-")
  challenge(rows.join("."))
}

pub fn at_the_limits() -> List<Challenge> {
  plain = challenge("dh-hd")
  [
    Challenge { ..plain, title: "🦆".repeat(40), request: "é".repeat(200) },
    Challenge { ..plain, title: "a", request: "b", par: 12, readers: Reader.all },
    challenge("{"d".repeat(12)}-{"h".repeat(24)}"),
    challenge("d-.h-h.gg-gg.p-p", shown_count: 4),
    challenge("p-p.d-d.h-.dd-dd.dh-d.hd-d.hh-"),
  ]
}

pub fn past_the_limits() -> List<Challenge> {
  plain = challenge("dh-hd")
  [
    Challenge { ..plain, title: "" },
    Challenge { ..plain, title: " \u{a0}" },
    Challenge { ..plain, title: "a".repeat(41) },
    Challenge { ..plain, request: "" },
    Challenge { ..plain, request: "a".repeat(201) },
    Challenge { ..plain, readers: [] },
    Challenge { ..plain, readers: [:pip] },
    Challenge { ..plain, readers: [:wizard, :pip, :pip] },
    Challenge { ..plain, readers: [:wizard, :bram, :pip] },
    Challenge { ..plain, par: 0 },
    Challenge { ..plain, par: 13 },
    challenge("", shown_count: 0),
    challenge("d-h", shown_count: 0),
    challenge("d-h", shown_count: -1),
    challenge("d-h", shown_count: 2),
    challenge("d-.h-.g-.m-.c-", shown_count: 5),
    challenge("-d"),
    challenge("{"d".repeat(13)}-"),
    challenge("d-{"h".repeat(25)}"),
    challenge("d-d"),
    challenge("d-h.d-h", shown_count: 2),
    challenge("d-h.d-g"),
    challenge("d-h.ddh-"),
    with_big_barn(),
  ]
}

expect each(at_the_limits()).is_within_limits()
expect not each(past_the_limits()).is_within_limits()
