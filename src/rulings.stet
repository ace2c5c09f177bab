// Which matches go into the index, and which wait for an editor.
part of review

// A `proposed` entry goes in unless an editor turns it down. A `question` holds up the release.
pub type ProposalStatus = proposed | question | decided
pub ProposalStatus is Json

// How a proposal stands, with the id of any standing choice that decided it.
pub data Ruling { status: ProposalStatus, accepted: List<Match>, standing_choice: Text? = none }

fn question() -> Ruling { Ruling { status: :question, accepted: [] } }

// These are all the rules that decide a proposal. The first that applies is the one that counts.
fn Review.ruling(
  self,
  proposal: Proposal,
  passage: Passage,
  standing: StandingChoices,
  by_word: AcceptedByWord,
  refusals: Refusals,
) -> Ruling {
  proved require by_word.is_from(self)
  claim @is_right(result, proposal, passage, standing, refusals)
  claim @is_safe(result, proposal, passage, standing, refusals)

  // 1. A choice at its own place decides it, if that answers every match.
  if @ruling_at_place(proposal) is some(ruling) { return ruling }

  // 2. If that answers only some, it's asked again.
  matches = proposal.matches
  if matches.any(it => @verdict(it) is not none) { return question() }

  // 3. The standing choice for its wording decides it, if no editor has chosen about any of its
  // words. But it's a question if that would reverse a choice in an earlier revision.
  if not proposal.has_word_among(@chosen_words)
      and standing.answer(passage, proposal) is some(answer) {
    if @would_be_reversed_by(answer) { return question() }
    return Ruling { status: :decided, accepted: answer.accepted, standing_choice: answer.id }
  }

  // 4. It's a question if it could be two headings, or only part of a broken word.
  if matches.any(it => it.heading != matches[0].heading or it.touches_break) { return question() }

  // 5. It's a question if its heading was turned down in an earlier revision, wasn't accepted by a
  // choice about one of its words, or was turned down for one of them by a standing choice.
  if matches.any(
    it => @doubted.has(it.heading) or @goes_against_choice(it, by_word) or refusals.covers(it)
  ) {
    return question()
  }

  // 6. Anything else goes in by itself.
  Ruling { status: :proposed, accepted: matches }
}

// Returns none unless the choices at its place answer every one of its matches.
pub fn Review.ruling_at_place(self, proposal: Proposal) -> Ruling? {
  if proposal.matches.any(it => @verdict(it) is none) { return none }
  Ruling { status: :decided, accepted: proposal.matches.filter(it => @verdict(it) == some(true)) }
}

// Fixing a typo ends the choices in a draft, which mustn't let a standing choice reverse one.
fn Review.would_be_reversed_by(self, answer: Answer) -> Bool {
  answer.accepted.any(it => @doubted.has(it.heading))
    or answer.turned_down.any(it => @upheld.has(it.heading))
}

// One for each of an article's proposals, in order. Its lists and its release all go by these.
pub fn Review.rulings(
  self,
  all: [Proposal],
  passage: Passage,
  standing: StandingChoices,
) -> List<Ruling> {
  claim result.size == all.size
  claim every at, ruling in result {
    @is_right(ruling, all[at], passage, standing, standing.refusals(passage, all))
  }

  claim every at, ruling in result {
    @is_safe(ruling, all[at], passage, standing, standing.refusals(passage, all))
  }

  by_word = @accepted_by_word()
  refusals = standing.refusals(passage, all)
  all.map(proposal => @ruling(proposal, passage, standing, by_word, refusals))
}

// The matches that a release would index, or none while a question is open.
pub fn Review.settled(
  self,
  matches: Matches,
  passage: Passage,
  standing: StandingChoices,
) -> List<Match>? {
  // A word that could be two headings is indexed only as an editor chose, there or by a standing
  // choice.
  claim if result is some(indexed) {
    every found in indexed {
      @verdict(found) == some(true)
        or @is_answered(found, true, matches, passage, standing)
        or every other in matches {
          if overlap(found, other) { other.heading == found.heading }
        }
    }
  }

  // Whatever matches them now, words that an editor chose about go under no other heading.
  claim if result is some(indexed) {
    every found in indexed { @allows(found) }
  }

  // Words that a standing choice turned down for a heading go under it only by another choice.
  claim if result is some(indexed) {
    every found in indexed {
      if standing.refusals(passage, group_matches(matches)).covers(found) {
        @verdict(found) == some(true) or @is_answered(found, true, matches, passage, standing)
      }
    }
  }

  // What may be only part of a word needs a choice at its own place.
  claim if result is some(indexed) {
    every found in indexed { @verdict(found) == some(true) or not found.touches_break }
  }

  // Nothing is made up, and a match is left out exactly when an editor turned it down.
  claim if result is some(indexed) {
    every found in indexed { matches.has(found) and @verdict(found) != some(false) }
  }

  claim if result is some(indexed) {
    every found in matches {
      indexed.has(found)
        or @verdict(found) == some(false)
        or @is_answered(found, false, matches, passage, standing)
    }
  }

  // What an editor said about a place holds, whatever the standing choices are.
  claim if result is some(indexed) {
    every found in matches {
      if @verdict(found) is some(is_accepted) { indexed.has(found) == is_accepted }
    }
  }

  // It waits exactly if one of the article's proposals is shown as a question.
  claim (result is none)
    == @rulings(group_matches(matches), passage, standing).any(it => it.status is :question)

  // Once editors have decided everything, nothing waits.
  claim if matches.all(it => @verdict(it) is not none) { result is not none }

  // Nor does anything in a new article whose matches have no rivals, and touch no break or refusal.
  claim if not @has_choices()
      and @doubted.is_empty()
      and @upheld.is_empty()
      and has_no_rivals(matches)
      and every found in matches {
        not found.touches_break
          and not standing.refusals(passage, group_matches(matches)).covers(found)
      } {
    result is not none
  }

  all = group_matches(matches)
  rulings = @rulings(all, passage, standing)
  if rulings.any(ruling => ruling.status is :question) { return none }

  // A proposal has all that overlaps its matches, so one heading there is one heading anywhere.
  prove every ruling in rulings {
    every found in ruling.accepted {
      @verdict(found) == some(true)
        or @is_answered(found, true, matches, passage, standing)
        or every other in matches {
          if overlap(found, other) { other.heading == found.heading }
        }
    }
  }

  all_accepted(rulings)
}

fn all_accepted(take rulings: List<Ruling>) -> List<Match> {
  claim every found: Match {
    result.has(found) == any ruling in old rulings { ruling.accepted.has(found) }
  }

  var all = List<Match>()
  for ruling in take rulings { all.append(ruling.accepted) }

  all
}
