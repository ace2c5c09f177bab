import ./articles { Page }
import ./matching { Match }

// Keeps a choice that turns down one heading for this word.
fn StandingChoices.keep_for(edit self, id: Str, word: Str) {
  found = Match { first: 0, end: 1, heading: "h", phrase: "" }
  @keep(id, Passage([Page { number: 1, text: word }]), Proposal { matches: [found] }, [])
}

test "at the limit of 25,000, a standing choice can still be replaced" {
  set_time_limit(120s)
  var choices = StandingChoices()
  for n in 0..25_000 { choices.keep_for("{n}", "w{n}") }
  choices.keep_for("newer", "w0")
  expect choices.keep_for("extra", "extra") fails error.Error { status: 409, .. }
}

test "a wording may be as long as an article, until they come to 30,000,000 bytes" {
  set_time_limit(120s)
  var choices = StandingChoices()
  for n in 0..150 { choices.keep_for("{n}", "{n}".pad_start(99_999, 'w')) }
  expect choices.keep_for("extra", "w".repeat(100)) fails error.Error { status: 409, .. }
}
