// How the choices at a place and the standing choices together decide each proposal.
part of review

import ./proposals { Proposal }

// How a proposal stands, with the id of any standing choice that decided it.
pub data Ruling { status: ProposalStatus, accepted: List<Match>, standing_choice: Text? = none }

// What the choices at its own place make of it.
pub fn Review.own_ruling(self, proposal: Proposal) -> Ruling {
  Ruling { status: @status(proposal), accepted: @accepted(proposal) }
}

// Fixing a typo ends the choices in a draft, which mustn't let a standing choice reverse one.
fn Review.ruling_by(self, take answer: Answer) -> Ruling {
  Answer { id, accepted, turned_down } = take answer
  if accepted.any(it => @doubted.has(it.heading))
      or turned_down.any(it => @upheld.has(it.heading)) {
    return Ruling { status: :question, accepted: [] }
  }

  Ruling { status: :decided, accepted, standing_choice: id }
}

// The standing choice for a proposal, unless an editor has chosen about one of its words.
spec fn Review.choice_for(
  self,
  proposal: Proposal,
  passage: Passage,
  standing: StandingChoices,
) -> StandingChoice? {
  if @has_chosen_in(proposal) { none } else { standing.choice_for(passage, proposal) }
}

// Whether it would reverse a choice that an editor made in an earlier revision.
spec fn Review.is_reversed_by(self, choice: StandingChoice, proposal: Proposal) -> Bool {
  any found in proposal.matches {
    (choice.verdicts.get(found.heading) == some(true) and @doubted.has(found.heading))
      or (choice.verdicts.get(found.heading) == some(false) and @upheld.has(found.heading))
  }
}

// What a standing choice may say of a heading in this proposal.
pub spec fn Review.standing_verdict(
  self,
  proposal: Proposal,
  heading: Text,
  passage: Passage,
  standing: StandingChoices,
) -> Bool? {
  choice = try @choice_for(proposal, passage, standing)
  if @is_reversed_by(choice, proposal) { none } else { choice.verdicts.get(heading) }
}

spec fn Review.is_right(
  self,
  ruling: Ruling,
  proposal: Proposal,
  passage: Passage,
  standing: StandingChoices,
  refusals: Refusals,
) -> Bool {
  is_question =
    ruling.status is :question and ruling.accepted.is_empty() and ruling.standing_choice is none

  choice = @choice_for(proposal, passage, standing) else {
    if not (@own_ruling(proposal) returns _) { return false }
    own = @own_ruling(proposal)
    if own.status is not :proposed { return ruling == own }
    if any found in proposal.matches { refusals.covers(found) } { return is_question }
    return ruling == own or (is_question and @has_chosen_in(proposal))
  }

  if @is_reversed_by(choice, proposal) { return is_question }

  ruling.status is :decided and ruling.standing_choice == some(choice.id) and every found: Match {
    ruling.accepted.has(found)
      == (proposal.matches.has(found) and choice.verdicts.get(found.heading) == some(true))
  }
}

// What a release needs to know of each ruling.
spec fn Review.is_safe(
  self,
  ruling: Ruling,
  proposal: Proposal,
  passage: Passage,
  standing: StandingChoices,
  refusals: Refusals,
) -> Bool {
  (every found in ruling.accepted {
    proposal.matches.has(found)
      and @verdict(found) != some(false)
      and @allows(found)
      and (@verdict(found) == some(true)
        or (not found.touches_break
          and ((proposal.has_one_heading() and not refusals.covers(found))
            or @standing_verdict(proposal, found.heading, passage, standing) == some(true))))
  })
    and if ruling.status is :question {
      @may_ask(proposal, refusals)
    } else {
      every found in proposal.matches {
        ruling.accepted.has(found)
          or @verdict(found) == some(false)
          or (@verdict(found) is none
            and @standing_verdict(proposal, found.heading, passage, standing) == some(false))
      }
    }
}

spec fn Review.may_ask(self, proposal: Proposal, refusals: Refusals) -> Bool {
  (any found in proposal.matches { @verdict(found) is none })
    and (@has_choices()
      or not @doubted.is_empty()
      or not @upheld.is_empty()
      or not proposal.has_one_heading()
      or any found in proposal.matches { found.touches_break or refusals.covers(found) })
}

// No standing choice may answer for a word that an editor has chosen about.
fn Review.ruling(
  self,
  proposal: Proposal,
  passage: Passage,
  standing: StandingChoices,
  chosen: ChosenWords,
  refusals: Refusals,
) -> Ruling {
  proved require chosen.is_from(self)
  claim @is_right(result, proposal, passage, standing, refusals)
  claim @is_safe(result, proposal, passage, standing, refusals)

  prove every found in proposal.matches {
    if @verdicts.has((found.first, found.heading)) { @has_chosen_at(found.first) }
  }

  if standing.answer(passage, proposal) is some(answer)
      and not proposal.has_word_among(chosen.words) {
    return @ruling_by(answer)
  }

  own = @own_ruling(proposal)
  if own.status is :proposed
      and proposal.matches.any(it => not chosen.allows(it) or refusals.covers(it)) {
    return Ruling { status: :question, accepted: [] }
  }

  own
}

// One for each of an article's proposals, in order. Its lists and its release all go by these.
pub fn Review.rulings(
  self,
  all: [Proposal],
  passage: Passage,
  standing: StandingChoices,
) -> List<Ruling> {
  claim result.size == all.size
  claim every at, ruling in result {
    @is_right(ruling, all[at], passage, standing, standing.refusals(passage, all))
  }

  claim every at, ruling in result {
    @is_safe(ruling, all[at], passage, standing, standing.refusals(passage, all))
  }

  chosen = @by_word()
  refusals = standing.refusals(passage, all)
  all.map(proposal => @ruling(proposal, passage, standing, chosen, refusals))
}

// Whether a standing choice says this of a match, in a proposal that has all its rivals.
pub spec fn Review.is_answered(
  self,
  found: Match,
  is_accepted: Bool,
  matches: [Match],
  passage: Passage,
  standing: StandingChoices,
) -> Bool {
  any proposal: Proposal {
    proposal.matches.has(found)
      and is_whole(proposal.matches, matches)
      and @standing_verdict(proposal, found.heading, passage, standing) == some(is_accepted)
  }
}

// The matches that a release would index, or none while a question is open.
pub fn Review.settled(
  self,
  matches: Matches,
  passage: Passage,
  standing: StandingChoices,
) -> List<Match>? {
  // A word that could be two headings is indexed only as an editor chose, there or by a standing
  // choice.
  claim if result is some(indexed) {
    every found in indexed {
      @verdict(found) == some(true)
        or @is_answered(found, true, matches, passage, standing)
        or every other in matches {
          if overlap(found, other) { other.heading == found.heading }
        }
    }
  }

  // Whatever matches them now, words that an editor chose about go under no other heading.
  claim if result is some(indexed) {
    every found in indexed { @allows(found) }
  }

  // Words that a standing choice turned down for a heading go under it only by another choice.
  claim if result is some(indexed) {
    every found in indexed {
      if standing.refusals(passage, group_matches(matches)).covers(found) {
        @verdict(found) == some(true) or @is_answered(found, true, matches, passage, standing)
      }
    }
  }

  // What may be only part of a word needs a choice at its own place.
  claim if result is some(indexed) {
    every found in indexed { @verdict(found) == some(true) or not found.touches_break }
  }

  // Nothing is made up, and a match is left out exactly when an editor turned it down.
  claim if result is some(indexed) {
    every found in indexed { matches.has(found) and @verdict(found) != some(false) }
  }

  claim if result is some(indexed) {
    every found in matches {
      indexed.has(found)
        or @verdict(found) == some(false)
        or @is_answered(found, false, matches, passage, standing)
    }
  }

  // What an editor said about a place holds, whatever the standing choices are.
  claim if result is some(indexed) {
    every found in matches {
      if @verdict(found) is some(is_accepted) { indexed.has(found) == is_accepted }
    }
  }

  // It waits exactly if one of the article's proposals is shown as a question.
  claim (result is none)
    == @rulings(group_matches(matches), passage, standing).any(it => it.status is :question)

  // Once editors have decided everything, nothing waits.
  claim if matches.all(it => @verdict(it) is not none) { result is not none }

  // Nor does anything in a new article whose matches have no rivals, and touch no break or refusal.
  claim if not @has_choices()
      and @doubted.is_empty()
      and @upheld.is_empty()
      and has_no_rivals(matches)
      and every found in matches {
        not found.touches_break
          and not standing.refusals(passage, group_matches(matches)).covers(found)
      } {
    result is not none
  }

  all = group_matches(matches)
  rulings = @rulings(all, passage, standing)
  if rulings.any(ruling => ruling.status is :question) { return none }

  // A proposal has all that overlaps its matches, so one heading there is one heading anywhere.
  prove every ruling in rulings {
    every found in ruling.accepted {
      @verdict(found) == some(true)
        or @is_answered(found, true, matches, passage, standing)
        or every other in matches {
          if overlap(found, other) { other.heading == found.heading }
        }
    }
  }

  all_accepted(rulings)
}

fn all_accepted(take rulings: List<Ruling>) -> List<Match> {
  claim every found: Match {
    result.has(found) == any ruling in old rulings { ruling.accepted.has(found) }
  }

  var all = List<Match>()
  for ruling in take rulings { all.append(ruling.accepted) }

  all
}
