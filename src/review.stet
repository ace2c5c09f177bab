// The choices that editors have made at the places in one article. rulings.stet decides each
// proposal from these and the standing choices.
part rulings, ruling_specs

import json { Json }
import server/store
import ./matching { Match, Matches, Passage }
import ./proposals { Proposal, group_matches, has_no_rivals, is_whole, overlap }
import ./standing_choices { Answer, Refusals, StandingChoice, StandingChoices }

// What editors have decided about one article.
// - `verdicts` says whether the match that begins at a word is that heading.
// - `reaches` says where the words that each verdict was given for end.
// - `cut_short` has the words `first..end` that a verdict was for, until a later choice took some.
// - `doubted` has the headings that were turned down in an earlier revision, and `upheld` has those
//   that were accepted.
pub type Review {
  verdicts: Map<(Int, Text), Bool> = Map(),
  doubted: Set<Text> = Set(),
  reaches: Map<(Int, Text), Int> = Map(),
  cut_short: Set<(Int, Int)> = Set(),
  upheld: Set<Text> = Set(),
}

pub Review is store.Row
pub Review is Equal

pub fn Review.new() -> Review { Review {} }

pub fn Review.has_choices(self) -> Bool { not @verdicts.is_empty() or not @cut_short.is_empty() }

// A verdict that was saved before there were `reaches` is good for one word.
fn Review.reach(self, key: (Int, Text)) -> Int { @reaches.get(key) else (key.0 + 1) }

// An edit can make a heading run on into words that the editor wasn't asked about. It's then no
// longer accepted, though one that was turned down stays so.
pub fn Review.verdict(self, found: Match) -> Bool? {
  key = (found.first, found.heading)
  is_accepted = try @verdicts.get(key)
  if is_accepted and found.end > @reach(key) { none } else { is_accepted }
}

pub spec fn Review.has_turned_down(self, first: Size, heading: Text) -> Bool {
  @verdicts.get((first, heading)) == some(false)
}

// Whether the verdict under this key was given for the word at this position.
spec fn Review.is_about(self, key: (Int, Text), at: Int) -> Bool {
  key.0 == at or key.0 <= at < (@reaches.get(key) else key.0)
}

// Whether an editor has chosen about the word at this position, in this revision.
spec fn Review.has_chosen_at(self, at: Int) -> Bool {
  (any span in @cut_short { span.0 <= at < span.1 })
    or any key, _ in @verdicts { @is_about(key, at) }
}

spec fn Review.has_chosen_in(self, proposal: Proposal) -> Bool {
  any at: Int {
    @has_chosen_at(at) and any found in proposal.matches { found.first <= at < found.end }
  }
}

// Whether the verdict under this key was given for this word, and no later choice has cut it short.
spec fn Review.stands_at(self, key: (Int, Text), at: Int) -> Bool {
  end = @reaches.get(key) else return at == key.0
  key.0 <= at < end
}

// Whether the choice that stands at this word accepted the heading. Verdicts that stand at the same
// word come from one choice.
spec fn Review.has_accepted_at(self, at: Int, heading: Text) -> Bool {
  any key, _ in @verdicts {
    @stands_at(key, at) and any other, is_accepted in @verdicts {
      is_accepted
        and other.1 == heading
        and any word: Int { @stands_at(key, word) and @stands_at(other, word) }
    }
  }
}

// Whether its heading was accepted at each of its words that an editor has chosen about.
spec fn Review.allows(self, found: Match) -> Bool {
  every at in found.first..found.end {
    if @has_chosen_at(at) { @has_accepted_at(at, found.heading) }
  }
}

spec fn is_covered(at: Int, spans: [(Int, Int)]) -> Bool {
  any span in spans { span.0 <= at < span.1 }
}

// Each position is visited once, since a long proposal's verdicts all reach to its end.
fn positions_in(unsorted: [(Int, Int)]) -> Set<Int> {
  claim every at: Int { result.has(at) == is_covered(at, unsorted) }

  spans = unsorted.sorted_by(it => it.0)
  var found = Set<Int>(), reached = Int.min_value()
  for done, (first, end) in spans {
    invariant every at: Int {
      found.has(at) == any i in 0..done { spans[i].0 <= at < spans[i].1 }
    }

    invariant reached == Int.min_value() or any i in 0..done { spans[i].1 == reached }

    spec before = found
    from = max(first, reached)
    for next in from..end {
      invariant every at: Int { found.has(at) == (before.has(at) or from <= at < next) }

      found.add(next)
    }

    reached = max(reached, end)
  }

  found
}

// The positions of the words that editors have chosen about.
fn Review.chosen_words(self) -> Set<Int> {
  claim every at: Int { result.has(at) == @has_chosen_at(at) }

  var spans = @cut_short.keys()
  for key, _ in @verdicts {
    invariant every at: Int {
      is_covered(at, spans)
        == ((any span in @cut_short { span.0 <= at < span.1 })
          or any done, _ in @verdicts { not _rest.has(done) and @is_about(done, at) })
    }

    spans.push((key.0, max(@reach(key), key.0 + 1)))
  }

  positions_in(spans)
}

// An article's choices by the words that they're about, since headings come and go. `ends` says
// where the choice that stands at a word ends, and `accepted` knows each choice by that end.
data ChosenWords { words: Set<Int>, ends: Map<Int, Int>, accepted: Set<(Int, Text)> }

spec fn ChosenWords.is_from(self, review: Review) -> Bool {
  (every at: Int { @words.has(at) == review.has_chosen_at(at) })
    and (every at, end in @ends {
      any key, _ in review.verdicts { review.stands_at(key, at) and review.stands_at(key, end - 1) }
    })
    and every (end, heading) in @accepted {
      any key, is_accepted in review.verdicts {
        is_accepted and key.1 == heading and review.stands_at(key, end - 1)
      }
    }
}

fn Review.by_word(self) -> ChosenWords {
  claim result.is_from(self)

  var chosen = ChosenWords { words: @chosen_words(), ends: Map(), accepted: Set() }
  for key, is_accepted in @verdicts {
    end = @reach(key)
    if is_accepted and key.0 < end { chosen.accepted.add((end, key.1)) }
    for at in key.0..end {
      if chosen.ends.has(at) { break }  // Another of this choice's verdicts has done the rest.
      chosen.ends[at] = end
    }
  }

  chosen
}

fn ChosenWords.allows(self, found: Match) -> Bool {
  for at in found.first..found.end {
    if not @words.has(at) { continue }
    end = @ends.get(at) else return false
    if not @accepted.has((end, found.heading)) { return false }
  }

  true
}

// Accepts the chosen headings, and turns down the proposal's others.
pub fn Review.decide(edit self, proposal: Proposal, chosen: [Text]) {
  claim every found in proposal.matches { @verdict(found) == some(chosen.has(found.heading)) }

  // No earlier choice still gives one of these words to a heading that wasn't chosen now.
  claim every other: Match {
    if @verdict(other) == some(true) and any found in proposal.matches { overlap(found, other) } {
      chosen.has(other.heading)
    }
  }

  // A choice accepts nothing that the editor wasn't asked about.
  claim every other: Match {
    if @verdict(other) == some(true) {
      (old self).verdict(other) == some(true) or any found in proposal.matches {
        found.first == other.first and found.heading == other.heading
      }
    }
  }

  // Its words may go under the chosen headings alone, and no other word gains a heading.
  claim every at: Int {
    every heading: Text {
      if @has_accepted_at(at, heading) {
        if proposal.span().0 <= at < proposal.span().1 {
          chosen.has(heading)
        } else {
          (old self).has_accepted_at(at, heading)
        }
      }
    }
  }

  // Its words, and those of every earlier choice, are then out of a standing choice's reach.
  claim every at: Int {
    if (old self).has_chosen_at(at)
        or any found in proposal.matches { found.first <= at < found.end } {
      @has_chosen_at(at)
    }
  }

  (first, end) = proposal.span()
  for key, _ in @verdicts {
    invariant every done, _ in @verdicts {
      _rest.has(done) or done.0 >= end or @reach(done) <= first
    }

    invariant every at: Int {
      if (old self).has_chosen_at(at) { @has_chosen_at(at) }
    }

    invariant every other, _ in @verdicts {
      every at: Int {
        if @stands_at(other, at) { (old self).stands_at(other, at) }
      }
    }

    if key.0 < end and @reach(key) > first {
      @cut_short.add((key.0, @reach(key)))
      @reaches[key] = first
    }
  }

  for done, found in proposal.matches {
    invariant every key, is_accepted in @verdicts {
      if is_accepted and key.0 < end and @reach(key) > first { chosen.has(key.1) }
    }

    invariant every key, _ in @verdicts { key.0 >= end or @reach(key) <= end }
    invariant every at: Int {
      if (old self).has_chosen_at(at) { @has_chosen_at(at) }
    }

    // Each verdict is this choice's, or an earlier one's that has none of its words.
    invariant every key, is_accepted in @verdicts {
      (first <= key.0 and @reaches.get(key) == some(end) and is_accepted == chosen.has(key.1))
        or ((old self).verdicts.get(key) == some(is_accepted) and every at: Int {
          if @stands_at(key, at) { (at < first or end <= at) and (old self).stands_at(key, at) }
        })
    }

    invariant every i in 0..done {
      key = (proposal.matches[i].first, proposal.matches[i].heading)
      @verdicts.has(key) and @reaches.get(key) == some(end)
    }

    @verdicts[(found.first, found.heading)] = chosen.has(found.heading)
    @reaches[(found.first, found.heading)] = end
  }
}

// Verdicts are about words by their position, so they end when the text changes. What was turned
// down then has to be asked about, or fixing a typo would slip it back into the index.
pub fn Review.start_again(edit self) {
  claim @doubted.has_all(old @doubted) and @upheld.has_all(old @upheld)
  claim every key, is_accepted in old @verdicts {
    if is_accepted { @upheld.has(key.1) } else { @doubted.has(key.1) }
  }

  for (_, heading), is_accepted in @verdicts {
    if is_accepted { @upheld.add(heading) } else { @doubted.add(heading) }
  }

  @verdicts = Map()
  @cut_short = Set()
}
