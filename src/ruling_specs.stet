// What it means for a ruling to be right. Only claims use this.
part of review

// The standing choice for a proposal, unless an editor has chosen about one of its words.
spec fn Review.choice_for(
  self,
  proposal: Proposal,
  passage: Passage,
  standing: StandingChoices,
) -> StandingChoice? {
  if @has_chosen_in(proposal) { none } else { standing.choice_for(passage, proposal) }
}

// Whether it would reverse a choice that an editor made in an earlier revision.
spec fn Review.is_reversed_by(self, choice: StandingChoice, proposal: Proposal) -> Bool {
  any found in proposal.matches {
    (choice.verdicts.get(found.heading) == some(true) and @doubted.has(found.heading))
      or (choice.verdicts.get(found.heading) == some(false) and @upheld.has(found.heading))
  }
}

// What a standing choice may say of a heading in this proposal.
pub spec fn Review.standing_verdict(
  self,
  proposal: Proposal,
  heading: Text,
  passage: Passage,
  standing: StandingChoices,
) -> Bool? {
  choice = try @choice_for(proposal, passage, standing)
  if @is_reversed_by(choice, proposal) { none } else { choice.verdicts.get(heading) }
}

spec fn Review.is_right(
  self,
  ruling: Ruling,
  proposal: Proposal,
  passage: Passage,
  standing: StandingChoices,
  refusals: Refusals,
) -> Bool {
  is_question =
    ruling.status is :question and ruling.accepted.is_empty() and ruling.standing_choice is none

  if every found in proposal.matches { @verdict(found) is not none } {
    return ruling.status is :decided and ruling.standing_choice is none and every found: Match {
      ruling.accepted.has(found) == (proposal.matches.has(found) and @verdict(found) == some(true))
    }
  }

  if any found in proposal.matches { @verdict(found) is not none } { return is_question }
  if @choice_for(proposal, passage, standing) is some(choice) {
    if @is_reversed_by(choice, proposal) { return is_question }
    return ruling.status is :decided
      and ruling.standing_choice == some(choice.id)
      and every found: Match {
        ruling.accepted.has(found)
          == (proposal.matches.has(found) and choice.verdicts.get(found.heading) == some(true))
      }
  }

  is_in_doubt = not proposal.has_one_heading() or any found in proposal.matches {
    found.touches_break or @doubted.has(found.heading) or refusals.covers(found)
  }

  if is_in_doubt { return is_question }

  // `is_safe` says which chosen words have to be asked about.
  (is_question and @has_chosen_in(proposal))
    or (ruling.status is :proposed
      and ruling.standing_choice is none
      and ruling.accepted == proposal.matches)
}

// What a release needs to know of each ruling.
spec fn Review.is_safe(
  self,
  ruling: Ruling,
  proposal: Proposal,
  passage: Passage,
  standing: StandingChoices,
  refusals: Refusals,
) -> Bool {
  (every found in ruling.accepted {
    proposal.matches.has(found)
      and @verdict(found) != some(false)
      and @allows(found)
      and (@verdict(found) == some(true)
        or (not found.touches_break
          and ((proposal.has_one_heading() and not refusals.covers(found))
            or @standing_verdict(proposal, found.heading, passage, standing) == some(true))))
  })
    and if ruling.status is :question {
      @may_ask(proposal, refusals)
    } else {
      every found in proposal.matches {
        ruling.accepted.has(found)
          or @verdict(found) == some(false)
          or (@verdict(found) is none
            and @standing_verdict(proposal, found.heading, passage, standing) == some(false))
      }
    }
}

spec fn Review.may_ask(self, proposal: Proposal, refusals: Refusals) -> Bool {
  (any found in proposal.matches { @verdict(found) is none })
    and (@has_choices()
      or not @doubted.is_empty()
      or not @upheld.is_empty()
      or not proposal.has_one_heading()
      or any found in proposal.matches { found.touches_break or refusals.covers(found) })
}

// Whether a standing choice says this of a match, in a proposal that has all its rivals.
pub spec fn Review.is_answered(
  self,
  found: Match,
  is_accepted: Bool,
  matches: [Match],
  passage: Passage,
  standing: StandingChoices,
) -> Bool {
  any proposal: Proposal {
    proposal.matches.has(found)
      and is_whole(proposal.matches, matches)
      and @standing_verdict(proposal, found.heading, passage, standing) == some(is_accepted)
  }
}
