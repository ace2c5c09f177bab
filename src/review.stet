// The choices that editors have made at the places in one article. rulings.stet decides each
// proposal from these and the standing choices.
part rulings, ruling_specs, old_reviews

import json { Json }
import server/store
import ./matching { Match, Matches, Passage }
import ./proposals { Proposal, group_matches, has_no_rivals, is_whole, overlap }
import ./standing_choices { Answer, Refusals, StandingChoice, StandingChoices }

// The word at which a match begins, and its heading.
type VerdictKey = (Int, Text)

// What a choice said of one match. It stands from the match's first word to `end`, which is where
// the whole proposal ended. A later choice that takes any of those words cuts it short, maybe to
// nothing. So verdicts that stand at the same word are one choice's, and have the same `end`.
data Verdict { is_accepted: Bool, end: Int }

// - `verdicts` and `chosen_words` are about this revision. A word that an editor has chosen about
//   stays among `chosen_words` even when no verdict stands at it.
// - `doubted` has the headings that were turned down in an earlier revision, and `upheld` has those
//   that were accepted.
pub type Review {
  verdicts: Map<VerdictKey, Verdict> = Map(),
  chosen_words: Set<Int> = Set(),
  doubted: Set<Text> = Set(),
  upheld: Set<Text> = Set(),
}

pub Review is store.Row {
  version = 2
  fn upgrade(take old: ReviewV1) -> Review { old.upgraded() }
}

pub Review is Equal

pub fn Review.new() -> Review { Review {} }

pub fn Review.has_choices(self) -> Bool { not @verdicts.is_empty() or not @chosen_words.is_empty() }

// An edit can make a heading run on into words that the editor wasn't asked about. It's then no
// longer accepted, though one that was turned down stays so.
pub fn Review.verdict(self, found: Match) -> Bool? {
  verdict = try @verdicts.get((found.first, found.heading))
  if verdict.is_accepted and found.end > verdict.end { none } else { verdict.is_accepted }
}

pub spec fn Review.has_turned_down(self, first: Size, heading: Text) -> Bool {
  @verdicts.get((first, heading)) is some(verdict) and not verdict.is_accepted
}

spec fn Review.has_chosen_in(self, proposal: Proposal) -> Bool {
  any at: Int {
    @chosen_words.has(at) and any found in proposal.matches { found.first <= at < found.end }
  }
}

spec fn Review.stands_at(self, key: VerdictKey, at: Int) -> Bool {
  @verdicts.get(key) is some(verdict) and key.0 <= at < verdict.end
}

// Whether the choice that stands at this word accepted the heading, for any of its matches.
spec fn Review.has_accepted_at(self, at: Int, heading: Text) -> Bool {
  any key, _ in @verdicts {
    @stands_at(key, at) and any other, verdict in @verdicts {
      verdict.is_accepted
        and other.1 == heading
        and any word: Int { @stands_at(key, word) and @stands_at(other, word) }
    }
  }
}

// Whether its heading was accepted at each of its words that an editor has chosen about.
spec fn Review.allows(self, found: Match) -> Bool {
  every at in found.first..found.end {
    if @chosen_words.has(at) { @has_accepted_at(at, found.heading) }
  }
}

// A quick way to look up `has_accepted_at`, which would otherwise read every verdict for each word.
// It knows each choice by its end: `ends` has that for each word, and `accepted` for each heading.
data AcceptedByWord { ends: Map<Int, Int>, accepted: Set<(Int, Text)> }

spec fn AcceptedByWord.is_from(self, review: Review) -> Bool {
  (every at, end in @ends {
    any key, _ in review.verdicts { review.stands_at(key, at) and review.stands_at(key, end - 1) }
  })
    and every (end, heading) in @accepted {
      any key, verdict in review.verdicts {
        verdict.is_accepted and key.1 == heading and review.stands_at(key, end - 1)
      }
    }
}

fn Review.accepted_by_word(self) -> AcceptedByWord {
  claim result.is_from(self)

  var by_word = AcceptedByWord { ends: Map(), accepted: Set() }
  for key, verdict in @verdicts {
    end = verdict.end
    if verdict.is_accepted and key.0 < end { by_word.accepted.add((end, key.1)) }
    for at in key.0..end {
      if by_word.ends.has(at) { break }  // Another of this choice's verdicts has done the rest.
      by_word.ends[at] = end
    }
  }

  by_word
}

// Whether it has a word that an editor chose about, where its heading isn't accepted.
fn Review.goes_against_choice(self, found: Match, by_word: AcceptedByWord) -> Bool {
  for at in found.first..found.end {
    if not @chosen_words.has(at) { continue }
    end = by_word.ends.get(at) else return true
    if not by_word.accepted.has((end, found.heading)) { return true }
  }

  false
}

// Accepts the chosen headings, and turns down the proposal's others.
pub fn Review.decide(edit self, proposal: Proposal, chosen: [Text]) {
  claim every found in proposal.matches { @verdict(found) == some(chosen.has(found.heading)) }

  // No earlier choice still gives one of these words to a heading that wasn't chosen now.
  claim every other: Match {
    if @verdict(other) == some(true) and any found in proposal.matches { overlap(found, other) } {
      chosen.has(other.heading)
    }
  }

  // A choice accepts nothing that the editor wasn't asked about.
  claim every other: Match {
    if @verdict(other) == some(true) {
      (old self).verdict(other) == some(true) or any found in proposal.matches {
        found.first == other.first and found.heading == other.heading
      }
    }
  }

  // Its words may go under the chosen headings alone, and no other word gains a heading.
  claim every at: Int {
    every heading: Text {
      if @has_accepted_at(at, heading) {
        if proposal.span().0 <= at < proposal.span().1 {
          chosen.has(heading)
        } else {
          (old self).has_accepted_at(at, heading)
        }
      }
    }
  }

  // Its words, and those of every earlier choice, are then out of a standing choice's reach.
  claim every at: Int {
    if (old @chosen_words).has(at)
        or any found in proposal.matches { found.first <= at < found.end } {
      @chosen_words.has(at)
    }
  }

  (first, end) = proposal.span()
  @cut_short(first, end)
  for done, found in proposal.matches {
    // Each verdict is this choice's, or an earlier one's that has none of its words.
    invariant every key, verdict in @verdicts {
      (first <= key.0 and verdict.end == end and verdict.is_accepted == chosen.has(key.1))
        or ((old self).verdicts.get(key) is some(was)
          and verdict.is_accepted == was.is_accepted
          and verdict.end <= was.end
          and (end <= key.0 or verdict.end <= first))
    }

    invariant every i in 0..done {
      @verdicts.get((proposal.matches[i].first, proposal.matches[i].heading))?.end == some(end)
    }

    @verdicts[(found.first, found.heading)] = Verdict {
      is_accepted: chosen.has(found.heading),
      end,
    }
  }

  for at in first..end { @chosen_words.add(at) }
}

// Ends each verdict that stands at one of the words `first..end` before the first of them.
fn Review.cut_short(edit self, first: Int, end: Int) {
  for key, edit verdict in @verdicts {
    if key.0 < end and verdict.end > first { verdict.end = first }
  }
}

// Verdicts are about words by their position, so they end when the text changes. What was turned
// down then has to be asked about, or fixing a typo would slip it back into the index.
pub fn Review.start_again(edit self) {
  claim @doubted.has_all(old @doubted) and @upheld.has_all(old @upheld)
  claim every key, verdict in old @verdicts {
    if verdict.is_accepted { @upheld.has(key.1) } else { @doubted.has(key.1) }
  }

  for (_, heading), verdict in @verdicts {
    if verdict.is_accepted { @upheld.add(heading) } else { @doubted.add(heading) }
  }

  @verdicts = Map()
  @chosen_words = Set()
}
