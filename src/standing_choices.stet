// The answers that editors have given for a wording, wherever it comes up. They're private to the
// team, since one may have been made in a draft.
part refusals

import error
import sha256
import server/store
import ./matching { Match, Passage, Wording }
import ./proposals { Proposal }
import ./review

// Deleting a heading may rewrite them all in one change.
const max_choices = 25_000
const max_bytes = 30_000_000

// `words` is the wording as people read it. `verdicts` has each heading that the editor was shown,
// and whether they accepted it.
pub data StandingChoice { id: Text, wording: Text, words: Text, verdicts: Map<Text, Bool> }

// A wording can be as long as its article, which is too long for a key.
pub type Digest = [u8; 32]

fn digest(wording: Str) -> Digest { sha256.sha256(wording) }

pub data ChoiceIndexes {
  id: store.Index<Text>,
  heading: store.Index<Text>,
  bytes: store.Index<Text>,
  refused: store.Index<Fingerprint>,
}

ChoiceIndexes is store.Indexes<Digest, StandingChoice> {
  fn add_keys(edit self, _key: Digest, choice: StandingChoice) {
    claim every id: Text {
      @heading.has(id) == ((old self).heading.has(id) or choice.verdicts.has(id))
    }

    headings = choice.verdicts.keys()
    @id.add_unique(choice.id)
    @bytes.add_amount("all", choice.wording.size + choice.words.size + headings.sum(it => it.size))
    if choice.verdicts.any((_, is_accepted) => not is_accepted) {
      @refused.add(fingerprint(choice.wording))
    }

    for heading in headings { @heading.add(heading) }
  }
}

pub type StandingChoices {
  pub readonly rows: store.Table<Digest, StandingChoice, store.InMemory, ChoiceIndexes> =
    store.Table(),
}

pub StandingChoices is store.Tables

pub fn StandingChoices.new() -> StandingChoices { StandingChoices {} }

fn wording_of(proposal: Proposal, passage: Passage) -> Text {
  (first, end) = proposal.span()
  passage.wording(first, end).text
}

// The choice that has exactly this proposal's wording, if its editor was shown every candidate, and
// none of those may be part of a broken word.
pub spec fn StandingChoices.choice_for(
  self,
  passage: Passage,
  proposal: Proposal,
) -> StandingChoice? {
  if not (wording_of(proposal, passage) returns _) { return none }
  wording = wording_of(proposal, passage)
  if not (digest(wording) returns _) { return none }
  choice = try @rows.row(digest(wording))
  knows_all = every found in proposal.matches {
    choice.verdicts.has(found.heading) and not found.touches_break
  }

  if choice.wording == wording and knows_all { choice } else { none }
}

// Makes an editor's answer to this proposal the standing choice for its wording, in place of any
// other.
pub fn StandingChoices.make(
  edit self,
  id: Str,
  passage: Passage,
  proposal: Proposal,
  chosen: [Text],
) {
  // It's saved as it was given, about the headings that were shown and no others.
  claim if succeeds {
    @choice_for(passage, proposal) is some(choice) and choice.id == id and every heading: Text {
      choice.verdicts.get(heading)
        == if proposal.matches.any(it => it.heading == heading) {
          some(chosen.has(heading))
        } else {
          none
        }
    }
  }

  claim @rows.differs_only_at(old @rows, digest(wording_of(proposal, passage)))

  if proposal.touches_break() {
    fail error.conflict(
      "this may be part of a broken word, so choose for this place alone",
      code: "broken_word",
    )
  }

  (first, end) = proposal.span()
  wording = wording_of(proposal, passage)
  verdicts = Map.of(proposal.matches, it => (it.heading, chosen.has(it.heading)))
  words = passage.wording_to_show(first, end)
  @rows.put(digest(wording), StandingChoice { id, wording, words, verdicts })
  if @rows.size() > max_choices or @rows.sum_by(it => it.bytes, "all") > max_bytes {
    fail error.conflict(
      "there can be {max_choices} standing choices, of {max_bytes} bytes in all",
      code: "too_many_standing_choices",
    )
  }
}

// A standing choice's id, and what it does with each of a proposal's matches.
pub data Answer { id: Text, accepted: List<Match>, turned_down: List<Match> }

pub spec fn Answer.is_from(self, choice: StandingChoice, proposal: Proposal) -> Bool {
  @id == choice.id and every found: Match {
    @accepted.has(found)
        == (proposal.matches.has(found) and choice.verdicts.get(found.heading) == some(true))
      and @turned_down.has(found)
        == (proposal.matches.has(found) and choice.verdicts.get(found.heading) == some(false))
  }
}

// What the standing choice for this proposal's wording says, if it knew of every candidate.
pub fn StandingChoices.answer(self, passage: Passage, proposal: Proposal) -> Answer? {
  claim (result is none) == (@choice_for(passage, proposal) is none)
  claim if result is some(answer) and @choice_for(passage, proposal) is some(choice) {
    answer.is_from(choice, proposal)
  }

  if @rows.size() == 0 or proposal.touches_break() { return none }
  wording = wording_of(proposal, passage)
  try @rows.read(digest(wording), choice => choice.answer(wording, proposal))
}

fn StandingChoice.answer(self, wording: Str, proposal: Proposal) -> Answer? {
  matches = proposal.matches
  if @wording != wording or not matches.all(it => @verdicts.has(it.heading)) { return none }
  Answer {
    id: @id,
    accepted: matches.filter(it => @verdicts.get(it.heading) == some(true)),
    turned_down: matches.filter(it => @verdicts.get(it.heading) == some(false)),
  }
}

pub fn StandingChoices.remove(edit self, id: Str) {
  (key, _) = error.found(@rows.find(it => it.id, id))
  @rows.remove(key)
}

spec fn StandingChoices.verdict(self, key: Digest, heading: Str) -> Bool? {
  (try @rows.row(key)).verdicts.get(heading)
}

// Takes a heading out of every choice's candidates, and removes those that had no other.
pub fn StandingChoices.remove_heading(edit self, heading: Str) {
  claim every key: Digest {
    every other: Text {
      @verdict(key, other) == if other == heading { none } else { (old self).verdict(key, other) }
    }
  }

  claim every key: Digest {
    (old self).verdict(key, heading) is not none or identical(@rows.row(key), (old @rows).row(key))
  }

  all = @rows.all_with_key(it => it.heading, heading).to_list()
  for done, (key, choice) in all {
    invariant every at: Digest {
      every other: Text {
        @verdict(at, other)
          == if other == heading and any i in 0..done { all[i].0 == at } {
            none
          } else {
            (old self).verdict(at, other)
          }
      }
    }

    invariant every at: Digest {
      (old self).verdict(at, heading) is not none or identical(@rows.row(at), (old @rows).row(at))
    }

    var rest = copy choice
    rest.verdicts.retain((other, _) => other != heading)
    if rest.verdicts.is_empty() { @rows.remove(key) } else { @rows.put(key, rest) }
  }
}
