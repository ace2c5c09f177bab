import ./articles { Page }
import ./proposals { at }

// Every word is the same, so a standing choice about one could answer any other.
fn passage() -> Passage { Passage([Page { number: 1, text: "Lan ".repeat(8) }]) }

fn Review.indexed(self, matches: Matches, standing: StandingChoices = StandingChoices()) -> Text {
  (@settled(matches, passage(), standing) else return "waiting").map(it => it.heading).join(" ")
}

test "a word with one heading needs no editor, though one may turn it down" {
  matches: Matches = [at(0, 1, "bala"), at(1, 2, "conwy"), at(1, 3, "conwy")]
  var review = Review()
  expect review.indexed(matches) == "bala conwy conwy"
  review.decide(group_matches(matches)[1], [])
  expect review.indexed(matches) == "bala"
}

test "a word with two headings waits until an editor chooses one, both or neither" {
  matches: Matches = [at(0, 1, "llan"), at(0, 1, "glan")]
  var review = Review()
  expect review.indexed(matches) == "waiting"
  for chosen in ["glan", "llan glan", ""] {
    review.decide(group_matches(matches)[0], chosen.words().map(word => copy word))
    expect review.indexed(matches) == chosen
  }
}

test "a heading that the editor never saw opens the question again" {
  var review = Review()
  review.decide(Proposal { matches: [at(0, 1, "llan")] }, ["llan"])
  expect review.indexed([at(0, 1, "llan"), at(0, 1, "glan")]) == "waiting"
}

test "two headings that were accepted apart are a question once they share a word" {
  var review = Review()
  review.decide(Proposal { matches: [at(0, 1, "glan")] }, ["glan"])
  review.decide(Proposal { matches: [at(1, 2, "conwy")] }, ["conwy"])
  expect review.indexed([at(0, 1, "glan"), at(1, 2, "conwy")]) == "glan conwy"
  expect review.indexed([at(0, 2, "glan"), at(1, 2, "conwy")]) == "waiting"

  // Glan has stopped matching when this is asked, as if it had been told not to mutate.
  review.decide(Proposal { matches: [at(0, 1, "llan")] }, ["llan"])
  expect review.indexed([at(0, 1, "glan"), at(0, 1, "llan")]) == "waiting"
}

test "a heading that was turned down doesn't come back by itself" {
  var review = Review()
  review.decide(Proposal { matches: [at(0, 1, "llan"), at(0, 1, "glan")] }, ["llan"])
  expect review.indexed([at(0, each(1, 2), "glan")]) == ""

  review.start_again()
  expect review.indexed([at(7, 8, "glan")]) == "waiting"
  expect review.indexed([at(7, 8, "llan")]) == "llan"
  expect review.indexed([at(0, 1, "llan"), at(0, 1, "bala")]) == "waiting"
}

// A standing choice about one word, whose editor was shown Llan and Glan.
fn standing_for(chosen: Str) -> StandingChoices {
  var standing = StandingChoices()
  shown = Proposal { matches: [at(7, 8, "llan"), at(7, 8, "glan")] }
  standing.make("id", passage(), shown, chosen.words().map(word => copy word))
  standing
}

test "a standing choice answers its own wording, about some or all of the headings that it knew" {
  standing = standing_for("llan")
  expect Review().indexed([at(0, 1, "llan"), at(0, 1, "glan")], standing) == "llan"
  expect Review().indexed([at(0, 1, "glan")], standing) == ""
  expect Review().indexed([at(0, 1, "glan"), at(0, 1, "lan")], standing) == "waiting"
  expect Review().indexed([at(0, 2, "glan")], standing) == "waiting"
  expect Review().indexed([at(0, 2, "llan")], standing) == "llan"
}

test "a standing choice leaves alone each word that an editor chose about, whatever it is now" {
  var review = Review()
  review.decide(Proposal { matches: [at(1, 4, "deleted")] }, [])
  for _ in 0..each(0..3) {
    review.decide(Proposal { matches: [at(1, 2, "also deleted")] }, [])
  }

  word = each(0..5)
  expect review.indexed([at(word, word + 1, "glan")], standing_for(""))
    == if 1 <= word < 4 { "waiting" } else { "" }
}

test "after any number of revisions, a standing choice may agree with an editor, but not differ" {
  answers = ["", "llan", "glan", "llan glan"]
  (earlier, later) = (answers[each(0..4)], answers[each(0..4)])
  matches: Matches = [at(0, 1, "llan"), at(0, 1, "glan")]
  var review = Review()
  review.decide(group_matches(matches)[0], earlier.words().map(word => copy word))
  for _ in 0..2 {
    review.start_again()
    expect review.indexed(matches, standing_for(later))
      == if later == earlier { later } else { "waiting" }
  }
}
