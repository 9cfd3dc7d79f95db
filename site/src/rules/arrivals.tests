fn saved(old_codes: Str, turns: [(Str, u32?)]) -> Arrivals {
  old_list = OldArrivals { codes: old_codes.words().list().map(code => Text(code)) }
  Arrivals.from_saved(old_list, Map.of(turns, ((code, turn)) => (Text(code), turn)))
}

test "unsaved puzzles come first, then new ones, damaged ones and the old list" {
  arrivals = saved("x z y", [("first", 1), ("damaged", none), ("second", 2)])
  expect arrivals.with_unsaved(["full", "fuller"]).codes().join(" ")
    == "fuller full second first damaged x z y"
}

test "a tie goes by the code, and a damaged turn ties with the top of the old list" {
  expect saved("m a", [("z", none), ("c", 1), ("b", 1), ("d", none)]).codes().join(" ")
    == "b c d m z a"
}

test "a puzzle that's known twice is listed once, by the turn that's saved for it" {
  expect saved("a b", [("b", 1), ("c", 2)]).with_unsaved(["a", "b"]).codes().join(" ") == "c b a"
}

test "an unsaved puzzle is listed when nothing is saved" {
  expect saved("", []).codes() == [] and saved("", []).with_unsaved(["a"]).codes() == ["a"]
}
