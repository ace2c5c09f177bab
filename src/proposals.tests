pub fn at(first: Int, end: Int, heading: Str) -> Match {
  Match { first, end, heading, phrase: heading }
}

test "names that overlap are one question, even past a shorter one" {
  matches: Matches = [at(0, 4, "a"), at(1, 2, "b"), at(3, 5, "c"), at(5, 6, "d")]
  expect group_matches(matches).map(it => it.matches.size) == [3, 1]
}
