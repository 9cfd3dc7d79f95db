import test_tabs { css, open_tab }
import ./rules/puzzles { Puzzle }

test "a request says where the animals stand, if its barn depends on that" with test_tabs {
  (puzzle, words) = each(
    (Puzzle.leader, "The goose comes first, with a duck just after it."),
    (Puzzle.friends, "The row begins with a goose."),
    (Puzzle.times, "The cats all stand before the hens."),
  )
  expect open_tab("/puzzles/{puzzle.name}").has_text(css(".brief"), words)
}

test "each puzzle shows its par before it's won" with test_tabs {
  (puzzle, par) = each((Puzzle.hens, 1), (Puzzle.queue, 5), (Puzzle.reversal, 9))
  expect open_tab("/puzzles/{puzzle.name}").texts(css(".par")) == ["The wizard’s par: {par}"]
}
