// Puzzles from friends, which are made here without the setter's screen.
import ../rules/animals { Animal, Row, row }
import ../rules/challenge_codes
import ../rules/challenges { Challenge }
import ../rules/judge { Trial }
import ../rules/trials { every_row }

pub fn path(sent: Challenge) -> Text { "/puzzles/sent#{challenge_codes.write(sent)}" }

// The ticket's first case, whose barn has up to this many birds.
pub fn hens_first(longest: Int) -> Challenge {
  shown: List<Row> = [row("dhdh"), row("ddh")]
  starts = shown + every_row("", "dh", longest).filter(start => not shown.has(start))
  Challenge {
    title: "Hens first",
    request: "Put the hens on the left.",
    readers: [:wizard],
    trials: starts.map(start => Trial { start, wanted: start.sorted_by(bird => bird == Animal.duck) }),
    shown_count: 2,
    par: 1,
  }
}
