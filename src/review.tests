fn at(first: Int, end: Int, heading: Str) -> Match {
  Match { first, end, heading, phrase: heading }
}

fn Review.indexed(self, matches: Matches) -> Text {
  (@settled(matches) else return "waiting").map(it => it.heading).join(" ")
}

test "a word with one heading needs no editor, though one may turn it down" {
  matches: Matches = [at(0, 1, "bala"), at(1, 2, "conwy"), at(1, 3, "conwy")]
  var review = Review()
  expect review.indexed(matches) == "bala conwy conwy"
  review.decide(proposals(matches)[1], [])
  expect review.indexed(matches) == "bala"
}

test "a word with two headings waits until an editor chooses one, both or neither" {
  matches: Matches = [at(0, 1, "llan"), at(0, 1, "glan")]
  var review = Review()
  expect review.indexed(matches) == "waiting"
  for chosen in ["glan", "llan glan", ""] {
    review.decide(proposals(matches)[0], chosen.words().map(word => copy word))
    expect review.indexed(matches) == chosen
  }
}

test "names that overlap are one question, even past a shorter one" {
  matches: Matches = [at(0, 4, "a"), at(1, 2, "b"), at(3, 5, "c"), at(5, 6, "d")]
  expect proposals(matches).map(it => it.matches.size) == [3, 1]
}

test "a heading that the editor never saw opens the question again" {
  var review = Review()
  review.decide(Proposal { matches: [at(0, 1, "llan")] }, ["llan"])
  expect review.indexed([at(0, 1, "llan"), at(0, 1, "glan")]) == "waiting"
}

test "two headings that were accepted apart are a question once they share a word" {
  var review = Review()
  review.decide(Proposal { matches: [at(0, 1, "glan")] }, ["glan"])
  review.decide(Proposal { matches: [at(1, 2, "conwy")] }, ["conwy"])
  expect review.indexed([at(0, 1, "glan"), at(1, 2, "conwy")]) == "glan conwy"
  expect review.indexed([at(0, 2, "glan"), at(1, 2, "conwy")]) == "waiting"

  // Glan has stopped matching when this is asked, as if it had been told not to mutate.
  review.decide(Proposal { matches: [at(0, 1, "llan")] }, ["llan"])
  expect review.indexed([at(0, 1, "glan"), at(0, 1, "llan")]) == "waiting"
}

test "a heading that was turned down doesn't come back by itself" {
  var review = Review()
  review.decide(Proposal { matches: [at(0, 1, "llan"), at(0, 1, "glan")] }, ["llan"])
  expect review.indexed([at(0, each(1, 2), "glan")]) == ""

  review.start_again()
  expect review.indexed([at(7, 8, "glan")]) == "waiting"
  expect review.indexed([at(7, 8, "llan")]) == "llan"
  expect review.indexed([at(0, 1, "llan"), at(0, 1, "bala")]) == "waiting"
}
