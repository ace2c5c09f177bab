// Grouping an article's matches into the proposals that an editor is shown.
import ./matching { Match, Matches }

// Matches that overlap, directly or through one another. An editor decides them together.
pub data Proposal { matches: List<Match> }

pub spec fn Proposal.has_one_heading(self) -> Bool {
  every found in @matches { found.heading == @matches[0].heading }
}

// Where the words that it's about begin and end.
pub fn Proposal.span(self) -> (Int, Int) {
  claim every found in @matches { result.0 <= found.first and found.end <= result.1 }

  first = @matches.map(it => it.first).min() else panic("a proposal has a match")
  end = @matches.map(it => it.end).max() else panic("a proposal has a match")
  (first, end)
}

// Whether one of its matches may be only part of a broken word.
pub fn Proposal.touches_break(self) -> Bool { @matches.any(it => it.touches_break) }

pub fn Proposal.has_word_among(self, positions: Set<Int>) -> Bool {
  claim result == any at: Int {
    positions.has(at) and any found in @matches { found.first <= at < found.end }
  }

  for found in @matches {
    for next in found.first..found.end {
      if positions.has(next) { return true }
    }
  }

  false
}

pub spec fn overlap(a: Match, b: Match) -> Bool { a.first < b.end and b.first < a.end }

// Whether no word is matched by two headings.
pub spec fn has_no_rivals(matches: [Match]) -> Bool {
  every a in matches {
    every b in matches {
      if overlap(a, b) { a.heading == b.heading }
    }
  }
}

// Returns where the run of overlapping matches that begins at `from` ends.
fn end_of_run(matches: Matches, from: Int) -> Int {
  require 0 <= from < matches.size
  claim from < result <= matches.size
  claim every i in from..result {
    every j in result..matches.size { matches[i].end <= matches[j].first }
  }

  claim if has_no_rivals(matches) {
    every i in from..result { matches[i].heading == matches[from].heading }
  }

  var to = from + 1, reach = matches[from].end
  while to < matches.size and matches[to].first < reach {
    invariant every i in from..to { matches[i].end <= reach }
    invariant any i in from..to { matches[i].end == reach }

    reach = max(reach, matches[to].end)
    to += 1
  }

  to
}

// Whether `part` has only these matches, and all of them that overlap one of its own.
pub spec fn is_whole(part: [Match], matches: [Match]) -> Bool {
  every found in part {
    matches.has(found) and every other in matches {
      if overlap(found, other) { part.has(other) }
    }
  }
}

// Whether no match before this position reaches one from it on.
spec fn is_boundary(matches: [Match], at: Int) -> Bool {
  every i, before in matches {
    every j, after in matches {
      if i < at <= j { before.end <= after.first }
    }
  }
}

pub fn group_matches(matches: Matches) -> List<Proposal> {
  claim every found in matches {
    any proposal in result { proposal.matches.has(found) }
  }

  claim every proposal in result { is_whole(proposal.matches, matches) }
  claim if has_no_rivals(matches) {
    every proposal in result { proposal.has_one_heading() }
  }

  var all = List<Proposal>(), from = 0
  while from < matches.size {
    invariant 0 <= from <= matches.size and is_boundary(matches, from)

    to = end_of_run(matches, from)
    all.push(Proposal { matches: copy matches[from..to] })
    from = to
  }

  all
}
