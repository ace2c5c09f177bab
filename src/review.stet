// Which matches go into the index by themselves, and which wait for an editor.
import json { Json }
import server/store
import ./matching { Match, Matches, Passage }
import ./standing_choices { Answer, StandingChoice, StandingChoices }

// Matches that overlap, directly or through one another. An editor decides them together.
pub data Proposal { matches: List<Match> }

spec fn Proposal.has_one_heading(self) -> Bool {
  every found in @matches { found.heading == @matches[0].heading }
}

// Where the words that it's about begin and end.
pub fn Proposal.span(self) -> (Int, Int) {
  claim every found in @matches { result.0 <= found.first and found.end <= result.1 }

  first = @matches.map(it => it.first).min() else panic("a proposal has a match")
  end = @matches.map(it => it.end).max() else panic("a proposal has a match")
  (first, end)
}

// Whether one of its matches may be only part of a broken word.
pub fn Proposal.touches_break(self) -> Bool { @matches.any(it => it.touches_break) }

fn Proposal.has_word_among(self, positions: Set<Int>) -> Bool {
  claim result == any at: Int {
    positions.has(at) and any found in @matches { found.first <= at < found.end }
  }

  for done, found in @matches {
    invariant every at: Int {
      if positions.has(at) {
        every i in 0..done { not (@matches[i].first <= at < @matches[i].end) }
      }
    }

    for next in found.first..found.end {
      invariant every at: Int {
        if found.first <= at < next { not positions.has(at) }
      }

      if positions.has(next) { return true }
    }
  }

  false
}

spec fn overlap(a: Match, b: Match) -> Bool { a.first < b.end and b.first < a.end }

// Whether no word is matched by two headings.
spec fn has_no_rivals(matches: [Match]) -> Bool {
  every a in matches {
    every b in matches {
      if overlap(a, b) { a.heading == b.heading }
    }
  }
}

// Returns where the run of overlapping matches that begins at `from` ends.
fn end_of_run(matches: Matches, from: Int) -> Int {
  require 0 <= from < matches.size
  claim from < result <= matches.size
  claim every i in from..result {
    every j in result..matches.size { matches[i].end <= matches[j].first }
  }

  claim if has_no_rivals(matches) {
    every i in from..result { matches[i].heading == matches[from].heading }
  }

  var to = from + 1, reach = matches[from].end
  while to < matches.size and matches[to].first < reach {
    invariant every i in from..to { matches[i].end <= reach }
    invariant any i in from..to { matches[i].end == reach }

    reach = max(reach, matches[to].end)
    to += 1
  }

  to
}

// Whether `part` has only these matches, and all of them that overlap one of its own.
spec fn is_whole(part: [Match], matches: [Match]) -> Bool {
  every found in part {
    matches.has(found) and every other in matches {
      if overlap(found, other) { part.has(other) }
    }
  }
}

// Whether no match before this position reaches one from it on.
spec fn is_break(matches: [Match], at: Int) -> Bool {
  every i, before in matches {
    every j, after in matches {
      if i < at <= j { before.end <= after.first }
    }
  }
}

pub fn proposals(matches: Matches) -> List<Proposal> {
  claim every found in matches {
    any proposal in result { proposal.matches.has(found) }
  }

  claim every proposal in result { is_whole(proposal.matches, matches) }
  claim if has_no_rivals(matches) {
    every proposal in result { proposal.has_one_heading() }
  }

  var all = List<Proposal>(), from = 0
  while from < matches.size {
    invariant 0 <= from <= matches.size and is_break(matches, from)

    to = end_of_run(matches, from)
    all.push(Proposal { matches: copy matches[from..to] })
    from = to
  }

  all
}

// What editors have decided about one article.
// - `verdicts` says whether the match that begins at a word is that heading.
// - `reaches` says where the words that each verdict was given for end.
// - `cut_short` has the words `first..end` that a verdict was for, until a later choice took some.
// - `doubted` has the headings that were turned down in an earlier revision, and `upheld` has those
//   that were accepted.
pub type Review {
  verdicts: Map<(Int, Text), Bool> = Map(),
  doubted: Set<Text> = Set(),
  reaches: Map<(Int, Text), Int> = Map(),
  cut_short: Set<(Int, Int)> = Set(),
  upheld: Set<Text> = Set(),
}

pub Review is store.Row
pub Review is Equal

pub fn Review.new() -> Review { Review {} }

pub fn Review.has_choices(self) -> Bool { not @verdicts.is_empty() or not @cut_short.is_empty() }

// A verdict that was saved before there were `reaches` is good for one word.
fn Review.reach(self, key: (Int, Text)) -> Int { @reaches.get(key) else (key.0 + 1) }

// An edit can make a heading run on into words that the editor wasn't asked about. It's then no
// longer accepted, though one that was turned down stays so.
pub fn Review.verdict(self, found: Match) -> Bool? {
  key = (found.first, found.heading)
  is_accepted = try @verdicts.get(key)
  if is_accepted and found.end > @reach(key) { none } else { is_accepted }
}

pub spec fn Review.has_turned_down(self, first: Size, heading: Text) -> Bool {
  @verdicts.get((first, heading)) == some(false)
}

// A `proposed` entry goes in unless an editor turns it down. A `question` holds up the release.
pub type ProposalStatus = proposed | question | decided
pub ProposalStatus is Json

pub fn Review.status(self, proposal: Proposal) -> ProposalStatus {
  matches = proposal.matches
  if matches.all(it => @verdict(it) is not none) { return :decided }
  heading = matches[0].heading
  is_plain =
    matches.all(it => it.heading == heading and @verdict(it) is none and not it.touches_break)
  if is_plain and not @doubted.has(heading) { :proposed } else { :question }
}

pub fn Review.accepted(self, proposal: Proposal) -> List<Match> {
  claim every found in result {
    proposal.matches.has(found)
      and (@verdict(found) == some(true)
        or proposal.matches.all(other => other.heading == found.heading))
  }

  claim every found in result { @verdict(found) == some(true) or not found.touches_break }
  claim every found in result { @verdict(found) != some(false) }
  claim @status(proposal) is :question
    or every found in proposal.matches { result.has(found) or @verdict(found) == some(false) }

  match @status(proposal) {
    :proposed => proposal.matches
    :question => []
    :decided => proposal.matches.filter(it => @verdict(it) == some(true))
  }
}

// Whether the verdict under this key was given for the word at this position.
spec fn Review.is_about(self, key: (Int, Text), at: Int) -> Bool {
  key.0 == at or key.0 <= at < (@reaches.get(key) else key.0)
}

// Whether an editor has chosen about the word at this position, in this revision.
spec fn Review.has_chosen_at(self, at: Int) -> Bool {
  (any span in @cut_short { span.0 <= at < span.1 })
    or any key, _ in @verdicts { @is_about(key, at) }
}

spec fn Review.has_chosen_in(self, proposal: Proposal) -> Bool {
  any at: Int {
    @has_chosen_at(at) and any found in proposal.matches { found.first <= at < found.end }
  }
}

spec fn is_covered(at: Int, spans: [(Int, Int)]) -> Bool {
  any span in spans { span.0 <= at < span.1 }
}

// Each position is visited once, since a long proposal's verdicts all reach to its end.
fn positions_in(unsorted: [(Int, Int)]) -> Set<Int> {
  claim every at: Int { result.has(at) == is_covered(at, unsorted) }

  spans = unsorted.sorted_by(it => it.0)
  var found = Set<Int>(), reached = Int.min_value()
  for done, (first, end) in spans {
    invariant every at: Int {
      found.has(at) == any i in 0..done { spans[i].0 <= at < spans[i].1 }
    }

    invariant reached == Int.min_value() or any i in 0..done { spans[i].1 == reached }

    spec before = found
    from = max(first, reached)
    for next in from..end {
      invariant every at: Int { found.has(at) == (before.has(at) or from <= at < next) }

      found.add(next)
    }

    reached = max(reached, end)
  }

  found
}

// The positions of the words that editors have chosen about.
fn Review.chosen_words(self) -> Set<Int> {
  claim every at: Int { result.has(at) == @has_chosen_at(at) }

  var spans = @cut_short.keys()
  for key, _ in @verdicts {
    invariant every at: Int {
      is_covered(at, spans)
        == ((any span in @cut_short { span.0 <= at < span.1 })
          or any done, _ in @verdicts { not _rest.has(done) and @is_about(done, at) })
    }

    spans.push((key.0, max(@reach(key), key.0 + 1)))
  }

  positions_in(spans)
}

// How a proposal stands, with the id of any standing choice that decided it.
pub data Ruling { status: ProposalStatus, accepted: List<Match>, standing_choice: Text? = none }

// What the choices at its own place make of it.
pub fn Review.own_ruling(self, proposal: Proposal) -> Ruling {
  Ruling { status: @status(proposal), accepted: @accepted(proposal) }
}

// Fixing a typo ends the choices in a draft, which mustn't let a standing choice reverse one.
fn Review.ruling_by(self, take answer: Answer) -> Ruling {
  Answer { id, accepted, turned_down } = take answer
  if accepted.any(it => @doubted.has(it.heading))
      or turned_down.any(it => @upheld.has(it.heading)) {
    return Ruling { status: :question, accepted: [] }
  }

  Ruling { status: :decided, accepted, standing_choice: id }
}

// The standing choice for a proposal, unless an editor has chosen about one of its words.
spec fn Review.choice_for(
  self,
  proposal: Proposal,
  passage: Passage,
  standing: StandingChoices,
) -> StandingChoice? {
  if @has_chosen_in(proposal) { none } else { standing.choice_for(passage, proposal) }
}

// Whether it would reverse a choice that an editor made in an earlier revision.
spec fn Review.is_reversed_by(self, choice: StandingChoice, proposal: Proposal) -> Bool {
  any found in proposal.matches {
    (choice.verdicts.get(found.heading) == some(true) and @doubted.has(found.heading))
      or (choice.verdicts.get(found.heading) == some(false) and @upheld.has(found.heading))
  }
}

// What a standing choice may say of a heading in this proposal.
pub spec fn Review.standing_verdict(
  self,
  proposal: Proposal,
  heading: Text,
  passage: Passage,
  standing: StandingChoices,
) -> Bool? {
  choice = try @choice_for(proposal, passage, standing)
  if @is_reversed_by(choice, proposal) { none } else { choice.verdicts.get(heading) }
}

spec fn Review.is_right(
  self,
  ruling: Ruling,
  proposal: Proposal,
  passage: Passage,
  standing: StandingChoices,
) -> Bool {
  choice = @choice_for(proposal, passage, standing)
    else return @own_ruling(proposal) returns _ and ruling == @own_ruling(proposal)

  if @is_reversed_by(choice, proposal) {
    return ruling.status is :question
      and ruling.accepted.is_empty()
      and ruling.standing_choice is none
  }

  ruling.status is :decided and ruling.standing_choice == some(choice.id) and every found: Match {
    ruling.accepted.has(found)
      == (proposal.matches.has(found) and choice.verdicts.get(found.heading) == some(true))
  }
}

// What a release needs to know of each ruling.
spec fn Review.is_safe(
  self,
  ruling: Ruling,
  proposal: Proposal,
  passage: Passage,
  standing: StandingChoices,
) -> Bool {
  (every found in ruling.accepted {
    proposal.matches.has(found)
      and @verdict(found) != some(false)
      and (@verdict(found) == some(true)
        or (not found.touches_break
          and (proposal.has_one_heading()
            or @standing_verdict(proposal, found.heading, passage, standing) == some(true))))
  })
    and if ruling.status is :question {
      @may_ask(proposal)
    } else {
      every found in proposal.matches {
        ruling.accepted.has(found)
          or @verdict(found) == some(false)
          or (@verdict(found) is none
            and @standing_verdict(proposal, found.heading, passage, standing) == some(false))
      }
    }
}

spec fn Review.may_ask(self, proposal: Proposal) -> Bool {
  (any found in proposal.matches { @verdict(found) is none })
    and not (@verdicts.is_empty()
      and @doubted.is_empty()
      and @upheld.is_empty()
      and proposal.has_one_heading()
      and every found in proposal.matches { not found.touches_break })
}

// `chosen` has the words that editors have chosen about, which no standing choice may answer for.
fn Review.ruling(
  self,
  proposal: Proposal,
  passage: Passage,
  standing: StandingChoices,
  chosen: Set<Int>,
) -> Ruling {
  proved require every at: Int { chosen.has(at) == @has_chosen_at(at) }
  claim @is_right(result, proposal, passage, standing)
  claim @is_safe(result, proposal, passage, standing)

  prove every found in proposal.matches {
    if @verdicts.has((found.first, found.heading)) { @has_chosen_at(found.first) }
  }

  answer = standing.answer(passage, proposal) else return @own_ruling(proposal)
  if proposal.has_word_among(chosen) { @own_ruling(proposal) } else { @ruling_by(answer) }
}

// One for each of an article's proposals, in order. Its lists and its release all go by these.
pub fn Review.rulings(
  self,
  all: [Proposal],
  passage: Passage,
  standing: StandingChoices,
) -> List<Ruling> {
  claim result.size == all.size
  claim every at, ruling in result { @is_right(ruling, all[at], passage, standing) }
  claim every at, ruling in result { @is_safe(ruling, all[at], passage, standing) }

  chosen = @chosen_words()
  all.map(proposal => @ruling(proposal, passage, standing, chosen))
}

// Accepts the chosen headings, and turns down the proposal's others.
pub fn Review.decide(edit self, proposal: Proposal, chosen: [Text]) {
  claim every found in proposal.matches { @verdict(found) == some(chosen.has(found.heading)) }

  // No earlier choice still gives one of these words to a heading that wasn't chosen now.
  claim every other: Match {
    if @verdict(other) == some(true) and any found in proposal.matches { overlap(found, other) } {
      chosen.has(other.heading)
    }
  }

  // A choice accepts nothing that the editor wasn't asked about.
  claim every other: Match {
    if @verdict(other) == some(true) {
      (old self).verdict(other) == some(true) or any found in proposal.matches {
        found.first == other.first and found.heading == other.heading
      }
    }
  }

  // Its words, and those of every earlier choice, are then out of a standing choice's reach.
  claim every at: Int {
    if (old self).has_chosen_at(at)
        or any found in proposal.matches { found.first <= at < found.end } {
      @has_chosen_at(at)
    }
  }

  (first, end) = proposal.span()
  for key, _ in @verdicts {
    invariant every done, _ in @verdicts {
      _rest.has(done) or done.0 >= end or @reach(done) <= first
    }

    invariant every at: Int {
      if (old self).has_chosen_at(at) { @has_chosen_at(at) }
    }

    if key.0 < end and @reach(key) > first {
      @cut_short.add((key.0, @reach(key)))
      @reaches[key] = first
    }
  }

  for done, found in proposal.matches {
    invariant every key, is_accepted in @verdicts {
      if is_accepted and key.0 < end and @reach(key) > first { chosen.has(key.1) }
    }

    invariant every key, _ in @verdicts { key.0 >= end or @reach(key) <= end }
    invariant every at: Int {
      if (old self).has_chosen_at(at) { @has_chosen_at(at) }
    }

    invariant every i in 0..done {
      key = (proposal.matches[i].first, proposal.matches[i].heading)
      @verdicts.has(key) and @reaches.get(key) == some(end)
    }

    @verdicts[(found.first, found.heading)] = chosen.has(found.heading)
    @reaches[(found.first, found.heading)] = end
  }
}

// Verdicts are about words by their position, so they end when the text changes. What was turned
// down then has to be asked about, or fixing a typo would slip it back into the index.
pub fn Review.start_again(edit self) {
  claim @doubted.has_all(old @doubted) and @upheld.has_all(old @upheld)
  claim every key, is_accepted in old @verdicts {
    if is_accepted { @upheld.has(key.1) } else { @doubted.has(key.1) }
  }

  for (_, heading), is_accepted in @verdicts {
    if is_accepted { @upheld.add(heading) } else { @doubted.add(heading) }
  }

  @verdicts = Map()
  @cut_short = Set()
}

// Whether a standing choice says this of a match, in a proposal that has all its rivals.
pub spec fn Review.is_answered(
  self,
  found: Match,
  is_accepted: Bool,
  matches: [Match],
  passage: Passage,
  standing: StandingChoices,
) -> Bool {
  any proposal: Proposal {
    proposal.matches.has(found)
      and is_whole(proposal.matches, matches)
      and @standing_verdict(proposal, found.heading, passage, standing) == some(is_accepted)
  }
}

// The matches that a release would index, or none while a question is open.
pub fn Review.settled(
  self,
  matches: Matches,
  passage: Passage,
  standing: StandingChoices,
) -> List<Match>? {
  // A word that could be two headings is indexed only as an editor chose, there or for good.
  claim if result is some(indexed) {
    every found in indexed {
      @verdict(found) == some(true)
        or @is_answered(found, true, matches, passage, standing)
        or every other in matches {
          if overlap(found, other) { other.heading == found.heading }
        }
    }
  }

  // What may be only part of a word needs a choice at its own place.
  claim if result is some(indexed) {
    every found in indexed { @verdict(found) == some(true) or not found.touches_break }
  }

  // Nothing is made up, and a match is left out exactly when an editor turned it down.
  claim if result is some(indexed) {
    every found in indexed { matches.has(found) and @verdict(found) != some(false) }
  }

  claim if result is some(indexed) {
    every found in matches {
      indexed.has(found)
        or @verdict(found) == some(false)
        or @is_answered(found, false, matches, passage, standing)
    }
  }

  // What an editor said about a place holds, whatever the standing choices are.
  claim if result is some(indexed) {
    every found in matches {
      if @verdict(found) is some(is_accepted) { indexed.has(found) == is_accepted }
    }
  }

  // It waits exactly if one of the article's proposals is shown as a question.
  claim (result is none)
    == @rulings(proposals(matches), passage, standing).any(it => it.status is :question)

  // Once editors have decided everything, nothing waits.
  claim if matches.all(it => @verdict(it) is not none) { result is not none }

  // Nor does anything in a new article whose matches touch no break and have no rivals.
  claim if @verdicts.is_empty()
      and @doubted.is_empty()
      and @upheld.is_empty()
      and has_no_rivals(matches)
      and matches.all(it => not it.touches_break) {
    result is not none
  }

  all = proposals(matches)
  rulings = @rulings(all, passage, standing)
  if rulings.any(ruling => ruling.status is :question) { return none }

  // A proposal has all that overlaps its matches, so one heading there is one heading anywhere.
  prove every ruling in rulings {
    every found in ruling.accepted {
      @verdict(found) == some(true)
        or @is_answered(found, true, matches, passage, standing)
        or every other in matches {
          if overlap(found, other) { other.heading == found.heading }
        }
    }
  }

  prove every ruling in rulings {
    every found in ruling.accepted { matches.has(found) and @verdict(found) != some(false) }
  }

  prove every at, proposal in all {
    every found in proposal.matches {
      rulings[at].accepted.has(found)
        or @verdict(found) == some(false)
        or (@verdict(found) is none and @is_answered(found, false, matches, passage, standing))
    }
  }

  all_accepted(rulings)
}

fn all_accepted(take rulings: List<Ruling>) -> List<Match> {
  claim every found: Match {
    result.has(found) == any ruling in old rulings { ruling.accepted.has(found) }
  }

  var all = List<Match>()
  for done, ruling in take rulings {
    invariant every found: Match {
      all.has(found) == any i in 0..done { (old rulings)[i].accepted.has(found) }
    }

    all.append(ruling.accepted)
  }

  all
}
