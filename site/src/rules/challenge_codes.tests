import ./challenges { at_the_limits, challenge, past_the_limits }

test "a challenge at the limits opens as it was written, and one past them doesn't open" {
  for sent in at_the_limits() { expect open(write(sent)) == sent }
  for sent in past_the_limits() { expect open(write(sent)) is none }
}

test "any challenge reads back" (sent: Challenge) { expect parse(write(sent)) == sent }

// This was made by another program. Links that have been sent hold such codes, and so does the list
// of puzzles from friends, so neither the reading nor the writing may change.
const first_version_code = "eyJ0aXRsZSI6IjxiPlwiw4lcIlxcIPCfpoZcbiIsInJlcXVlc3QiOiJHby4iLCJyZWFkZXJzIjpbIndpemFyZCIsImJyYW0iXSwidGVzdHMiOiJnZC1oLmctIiwic2hvd24iOjIsInBhciI6M30.2307145764"

test "a code is as the first version wrote it" {
  sent = Challenge {
    ..challenge("gd-h.g-", shown_count: 2),
    title: "<b>\"É\"\\ 🦆\n",
    request: "Go.",
    readers: [:wizard, :bram],
    par: 3,
  }

  expect open(first_version_code) == sent and write(sent) == first_version_code
}

test "a code doesn't open if it's cut short, or a character is lost, added or changed" {
  code = first_version_code
  for at in 0..code.size {
    (before, after) = (code[..at], code[at + 1..])
    expect open(before) is none and open("{before}{after}") is none
    for other in "Aa0-_. ".chars {
      changed = "{before}{other}{after}"
      expect changed == code or open(changed) is none
      expect open("{code[..at + 1]}{other}{after}") is none
    }
  }
}

test "a good checksum doesn't open what isn't a challenge" {
  good = unseal(first_version_code) else panic("the code should open")
  expect open(seal(each(Text(""), "[]", good.replace("gd-h", "gx-h"), good.replace("bram", "zed"))))
    is none
}
