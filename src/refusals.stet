// A refusal is a standing choice's turning down of a heading. This finds those that bear on a
// passage. It goes by their wordings alone, since an edit to the headings can move where a proposal
// begins and ends.
part of standing_choices

import ./proposals { Proposal }

// A rolling hash, so that trying a run of words takes no longer when it's long.
const multiplier: u64 = 0x9e37_79b9_7f4a_7c15

fn roll(hash: u64, byte: u8) -> u64 { hash *% multiplier +% u64(byte) }

// A text's size and hash. Two texts may share these.
type Fingerprint = (Int, u64)

fn fingerprint(wording: Str) -> Fingerprint {
  var hash: u64 = 0
  for byte in wording.bytes { hash = roll(hash, byte) }
  (wording.size, hash)
}

// The words `first..end`.
data Run { first: Int, end: Int }

// `turned_down` has the headings that each standing choice turned down, and `at_word` has the
// positions there of those whose wording takes in a word.
pub type Refusals { turned_down: List<Set<Text>> = [], at_word: Map<Int, List<Int>> = Map() }

// Whether it shares a word with a wording that a standing choice turned down for its heading.
pub fn Refusals.covers(self, found: Match) -> Bool {
  for at in found.first..found.end {
    choices = @at_word.get(at) else continue
    if choices.any(which => @turned_down[which].has(found.heading)) { return true }
  }

  false
}

// The runs are in order, and may overlap.
fn Refusals.add(edit self, choice: StandingChoice, runs: [Run]) {
  var reached = 0
  for run in runs {
    for at in max(run.first, reached)..run.end {
      @at_word.get_or_insert(at, []).push(@turned_down.size)
    }

    reached = run.end
  }

  @turned_down.push(Set.of(choice.verdicts.filter_map((id, is_accepted) => if is_accepted {
    none
  } else {
    some(id)
  })))
}

// The next size above this that a refusal's wording has.
fn StandingChoices.next_size(self, size: Int) -> Int? {
  key = try @rows.all_by(it => it.refused).after(size).limit(1).keys().first()
  @rows.read(key, choice => choice.wording.size)
}

// `hashes[n]` is the hash of the first n bytes of the passage's wording. `next_in_proposal` has,
// for each word, the first from there on that's in a proposal. It stops at the last proposal's end.
data HashedPassage { whole: Wording, hashes: List<u64>, next_in_proposal: List<Int> }

fn HashedPassage.new(passage: Passage, proposals: [Proposal]) -> HashedPassage {
  whole = passage.whole_wording()
  var hashes: List<u64> = [0], next_in_proposal = List<Int>()
  for at, byte in whole.text.bytes { hashes.push(roll(hashes[at], byte)) }
  for proposal in proposals {
    (first, end) = proposal.span()
    for at in next_in_proposal.size..end { next_in_proposal.push(max(at, first)) }
  }

  HashedPassage { whole, hashes, next_in_proposal }
}

// The runs of `size` bytes that share a word with a proposal, and whose fingerprints are wanted.
fn HashedPassage.runs(
  self,
  size: Int,
  is_wanted: fn(Fingerprint) -> Bool,
) -> Map<Fingerprint, List<Run>> {
  // Rolling over a run multiplies the hash of all that's before it by this. Taking that product
  // away leaves the hash of the run alone.
  var growth: u64 = 1
  for _ in 0..size { growth = growth *% multiplier }

  var found = Map<Fingerprint, List<Run>>(), last_word = 0
  for first_word, word_to_reach in @next_in_proposal {
    start = @whole.starts[first_word]
    stop = start + size
    while last_word < @whole.ends.size and @whole.ends[last_word] < stop { last_word += 1 }

    // A run has to get as far as a proposal, and stop exactly where a word does.
    if last_word < word_to_reach or @whole.ends.get(last_word) != some(stop) { continue }
    key = (size, @hashes[stop] -% @hashes[start] *% growth)
    if is_wanted(key) {
      found.get_or_insert(key, []).push(Run { first: first_word, end: last_word + 1 })
    }
  }

  found
}

// The refusals that bear on these proposals, which are in order. It reads the passage once for each
// size of wording, however many standing choices there are.
pub fn StandingChoices.refusals(self, passage: Passage, proposals: [Proposal]) -> Refusals {
  var refusals = Refusals {}
  var size = @next_size(0) else return refusals
  hashed = HashedPassage(passage, proposals)
  while size <= hashed.whole.text.size {
    for key, runs in hashed.runs(size, key => @rows.count_by(it => it.refused, key) > 0) {
      for choice in @rows.all_with_key(it => it.refused, key).values() {
        refusals.add(choice, runs.filter(it => hashed.whole.of(it.first, it.end) == choice.wording))
      }
    }

    size = @next_size(size) else break
  }

  refusals
}
