// Puzzles from friends, which are made here without the setter's screen.
import test_tabs { BrowserTab, css }
import ../rules/animals { Animal, Row, every_row, row }
import ../rules/challenge_codes
import ../rules/challenges { Challenge }
import ../rules/judge { Trial }

pub fn path(sent: Challenge) -> Text { "/puzzles/sent#{challenge_codes.write(sent)}" }

// The puzzle that `dh-hd` solves, whose barn has up to this many birds.
pub fn hens_first(longest: Int) -> Challenge {
  shown: List<Row> = [row("dhdh"), row("ddh")]
  starts = shown + every_row("", "dh", longest).filter(start => not shown.has(start))
  Challenge {
    title: "Hens first",
    request: "Put the hens on the left.",
    readers: [:wizard],
    trials: starts.map(start => Trial {
      start,
      wanted: start.sorted_by(bird => bird == Animal.duck),
    }),
    shown_count: 2,
    par: 1,
  }
}

pub fn hens_first_link(par: Int) -> Text { path(Challenge { ..hens_first(4), par }) }

// This was copied from the game as it was before par could be chosen.
pub const old_hens_first_link = "/puzzles/sent#eyJ0aXRsZSI6IkhlbnMgZmlyc3QiLCJyZXF1ZXN0IjoiUHV0IHRoZSBoZW5zIG9uIHRoZSBsZWZ0LiIsInJlYWRlcnMiOlsid2l6YXJkIl0sInRlc3RzIjoiZGhkaC1oaGRkLmRkaC1oZGQuZC1kLmgtaC5kZC1kZC5kaC1oZC5oZC1oZC5oaC1oaC5kZGQtZGRkLmRoZC1oZGQuZGhoLWhoZC5oZGQtaGRkLmhkaC1oaGQuaGhkLWhoZC5oaGgtaGhoLmRkZGQtZGRkZC5kZGRoLWhkZGQuZGRoZC1oZGRkLmRkaGgtaGhkZC5kaGRkLWhkZGQuZGhoZC1oaGRkLmRoaGgtaGhoZC5oZGRkLWhkZGQuaGRkaC1oaGRkLmhkaGQtaGhkZC5oZGhoLWhoaGQuaGhkZC1oaGRkLmhoZGgtaGhoZC5oaGhkLWhoaGQuaGhoaC1oaGhoIiwic2hvd24iOjIsInBhciI6MX0.2485336567"

// The list under "From friends", as in ["Hens first, 30 tests, par 1, gold rosette"].
pub fn from_friends(tab: BrowserTab) -> List<Text> {
  tab.click("Puzzles")
  entries = List.filled_by(tab.count(css(".friends li")), index => {
    link = ".friends li:nth-child({index + 1}) a"
    var parts = tab.texts(css("{link} > :is(span, small)"))
    if tab.count(css("{link} svg")) > 0 { parts.push(tab.name_of(css("{link} svg"))) }
    parts.join(", ")
  })

  tab.click("Close")
  entries
}

// The address in the link that was last copied.
pub fn copied_path(tab: BrowserTab) -> Text {
  link = tab.copied() else panic("nothing was copied")
  link.strip_prefix("https://page.test") else panic("the link is to another site")
}
