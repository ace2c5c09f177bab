import ./articles { Page }
import ./matching { Match }

// Makes a standing choice that turns down one heading for this word.
fn StandingChoices.make_for(edit self, id: Str, word: Str) {
  found = Match { first: 0, end: 1, heading: "h", phrase: "" }
  @make(id, Passage([Page { number: 1, text: word }]), Proposal { matches: [found] }, [])
}

test "at the limit of 25,000, a standing choice can still be replaced" {
  set_time_limit(120s)
  var choices = StandingChoices()
  for n in 0..25_000 { choices.make_for("{n}", "w{n}") }
  choices.make_for("newer", "w0")
  expect choices.make_for("extra", "extra") fails error.Error { status: 409, .. }
}

test "a wording may be as long as an article, until they come to 30,000,000 bytes" {
  set_time_limit(120s)
  var choices = StandingChoices()
  for n in 0..150 { choices.make_for("{n}", "{n}".pad_start(99_999, 'w')) }
  expect choices.make_for("extra", "w".repeat(100)) fails error.Error { status: 409, .. }
}

// A page's text is drawn from these, and a bar begins the next page.
table Piece  | written: Str {
  short      | "a "
  long       | "aa "
  capital    | "A "
  accented   | "â-"
  combining  | "a\u{302} "
  full_stop  | "a. "
  broken     | "a-\n\n"
  new_page   | "a|"
  blank_foot | "a\n\n|"
}

type Pieces = List<Piece> where 1 <= it.size <= 12
type Small = Int where 0 <= it <= 11

// Where a wording begins, how many more words it has, and whether each of two headings is accepted.
type Drawn = List<(Small, Small, Bool?, Bool)> where it.size <= 5

fn StandingChoices.has_refusal_for(self, passage: Passage, found: Match) -> Bool {
  @refusals(passage, [Proposal { matches: [found] }]).covers(found)
}

// The runs of words that a proposal could have.
fn runs_in(passage: Passage) -> List<(Int, Int)> {
  var runs = List<(Int, Int)>()
  for first in 0..passage.words.size {
    for end in first + 1..=passage.words.size {
      runs.push((first, end))
      if not passage.runs_into(end) { break }
    }
  }

  runs
}

test "a refusal covers a word exactly if it's in a run with a wording that turned its heading down" (
  pieces: Pieces,
  drawn: Drawn,
) {
  texts = pieces.map(it => it.written).join("").split('|').map(text => copy text)
  passage = Passage(texts.map(text => Page { number: 1, text }))
  runs = runs_in(passage)
  var choices = StandingChoices()
  for (first, more, one, other) in drawn {
    if not runs.has((first, first + more + 1)) { continue }
    wording = passage.wording(first, first + more + 1).text
    var verdicts = Map<Text, Bool>.of_pairs([("other", other)])
    if one is some(is_accepted) { verdicts["one"] = is_accepted }
    choices.rows.put(digest(wording), StandingChoice { id: wording, wording, words: "", verdicts })
  }

  for heading in ["one", "other"] {
    turned_down = runs.filter(((first, end)) => {
      choices.rows.get(digest(passage.wording(first, end).text))?.verdicts.get(heading)
        == some(false)
    })

    for (first, end) in runs {
      expect choices.has_refusal_for(passage, Match { first, end, heading, phrase: "" })
        == turned_down.any(it => it.0 < end and first < it.1)
    }
  }
}

test "a refusal covers its own wording, and not another with the same fingerprint" {
  var word = "a", twin = "b"
  for _ in 0..11 { (word, twin) = (word + twin, twin + word) }
  expect fingerprint(word) == fingerprint(twin)

  var choices = StandingChoices()
  choices.make_for("id", word)
  passage = Passage([Page { number: 1, text: "{twin} {word}" }])
  first = each(0, 1)
  expect choices.has_refusal_for(passage, Match { first, end: first + 1, heading: "h", phrase: "" })
    == (first == 1)
}
