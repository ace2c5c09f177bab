import ./proposals { at }

test "a verdict that was saved without its end is about its first word alone" {
  review = ReviewV1 { verdicts: Map.of_pairs([((2, "bala"), true)]) }.upgraded()
  expect review.verdict(at(2, 3, "bala")) == some(true) and review.verdict(at(2, 4, "bala")) is none
  expect review.chosen_words == Set.of([2])
}

test "a verdict that was cut to nothing keeps its first word, and the rest if those were saved" {
  var saved = ReviewV1 {
    verdicts: Map.of_pairs([((1, "craig"), true), ((0, "ysgol"), false)]),
    reaches: Map.of_pairs([((1, "craig"), 0), ((0, "ysgol"), 1)]),
  }

  expect saved.upgraded().verdict(at(1, 2, "craig")) is none
  expect saved.upgraded().chosen_words == Set.of([0, 1])
  saved.cut_short.add((1, 4))
  expect saved.upgraded().chosen_words == Set.of([0, 1, 2, 3])
}

test "an end that was left over from an earlier revision counts for nothing" {
  saved = ReviewV1 { doubted: Set.of(["glan"]), reaches: Map.of_pairs([((0, "glan"), 3)]) }
  expect saved.upgraded() == Review { doubted: Set.of(["glan"]) }
}
