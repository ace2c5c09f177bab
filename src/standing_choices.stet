// The answers that editors have kept for a wording, wherever it comes up. They're private to the
// team, since one may have been made in a draft.
import error
import sha256
import server/store
import ./matching { Match, Passage }
import ./review { Proposal }

// Deleting a heading may rewrite them all in one change.
const max_choices = 25_000
const max_bytes = 30_000_000

// `words` is the wording as people read it. `verdicts` has each heading that the editor was shown,
// and whether they accepted it.
pub data StandingChoice { id: Text, wording: Text, words: Text, verdicts: Map<Text, Bool> }

// A wording can be as long as its article, which is too long for a key.
pub type Digest = [u8; 32]

fn digest(wording: Str) -> Digest { sha256.sha256(wording) }

pub data ChoiceIndexes {
  id: store.Index<Text>,
  heading: store.Index<Text>,
  bytes: store.Index<Text>,
}

ChoiceIndexes is store.Indexes<Digest, StandingChoice> {
  fn add_keys(edit self, _key: Digest, choice: StandingChoice) {
    headings = choice.verdicts.keys()
    @id.add_unique(choice.id)
    @bytes.add_amount("all", choice.wording.size + choice.words.size + headings.sum(it => it.size))
    for heading in headings { @heading.add(heading) }
  }
}

pub type StandingChoices {
  pub readonly rows: store.Table<Digest, StandingChoice, store.InMemory, ChoiceIndexes> =
    store.Table(),
}

pub StandingChoices is store.Tables

pub fn StandingChoices.new() -> StandingChoices { StandingChoices {} }

// Keeps an editor's answer to this proposal, in place of any other for its wording.
pub fn StandingChoices.keep(
  edit self,
  id: Str,
  passage: Passage,
  proposal: Proposal,
  chosen: [Text],
) {
  if proposal.touches_break() {
    fail error.conflict(
      "this may be part of a broken word, so choose for this place alone",
      code: "broken_word",
    )
  }

  (first, end) = proposal.span()
  wording = passage.wording(first, end)
  verdicts = Map.of(proposal.matches, it => (it.heading, chosen.has(it.heading)))
  words = passage.wording_to_show(first, end)
  @rows.put(digest(wording), StandingChoice { id, wording, words, verdicts })
  if @rows.size() > max_choices or @rows.sum_by(it => it.bytes, "all") > max_bytes {
    fail error.conflict(
      "there can be {max_choices} standing choices, of {max_bytes} bytes in all",
      code: "too_many_standing_choices",
    )
  }
}

// A standing choice's id, and what it does with each of a proposal's matches.
pub data Answer { id: Text, accepted: List<Match>, turned_down: List<Match> }

// What the standing choice for this proposal's wording says, if it knew of every candidate.
pub fn StandingChoices.answer(self, passage: Passage, proposal: Proposal) -> Answer? {
  if @rows.size() == 0 or proposal.touches_break() { return none }
  (first, end) = proposal.span()
  wording = passage.wording(first, end)
  try @rows.read(digest(wording), choice => choice.answer(wording, proposal))
}

fn StandingChoice.answer(self, wording: Str, proposal: Proposal) -> Answer? {
  matches = proposal.matches
  if @wording != wording or not matches.all(it => @verdicts.has(it.heading)) { return none }
  Answer {
    id: @id,
    accepted: matches.filter(it => @verdicts.get(it.heading) == some(true)),
    turned_down: matches.filter(it => @verdicts.get(it.heading) == some(false)),
  }
}

pub fn StandingChoices.remove(edit self, id: Str) {
  (key, _) = error.found(@rows.find(it => it.id, id))
  @rows.remove(key)
}

// Takes a heading out of every choice's candidates, and removes those that had no other.
pub fn StandingChoices.remove_heading(edit self, heading: Str) {
  for (key, choice) in @rows.all_with_key(it => it.heading, heading).to_list() {
    var rest = copy choice
    rest.verdicts.retain((other, _) => other != heading)
    if rest.verdicts.is_empty() { @rows.remove(key) } else { @rows.put(key, rest) }
  }
}
