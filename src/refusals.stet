// Finding what standing choices have turned down in a passage. This goes by their wordings alone,
// since an edit to the headings can move where a proposal begins and ends.
part of standing_choices

// A rolling hash, so that trying a run of words takes no longer when it's long.
const multiplier: u64 = 0x9e37_79b9_7f4a_7c15

fn roll(hash: u64, byte: u8) -> u64 { hash *% multiplier +% u64(byte) }

// A text's size and hash. Two texts may share these.
type Fingerprint = (Int, u64)

fn fingerprint(wording: Str) -> Fingerprint {
  var hash: u64 = 0
  for byte in wording.bytes { hash = roll(hash, byte) }
  (wording.size, hash)
}

// The words `first..end`.
data Run { first: Int, end: Int }

// `turned_down` has the headings that each standing choice turned down, and `at_word` has the
// positions there of those whose wording takes in a word.
pub type Refusals { turned_down: List<Set<Text>> = [], at_word: Map<Int, List<Int>> = Map() }

// Whether it shares a word with a wording that a standing choice turned down for its heading.
pub fn Refusals.covers(self, found: Match) -> Bool {
  for at in found.first..found.end {
    choices = @at_word.get(at) else continue
    if choices.any(which => @turned_down[which].has(found.heading)) { return true }
  }

  false
}

// The runs are in order, and may overlap.
fn Refusals.add(edit self, choice: StandingChoice, runs: [Run]) {
  var reached = 0
  for run in runs {
    for at in max(run.first, reached)..run.end {
      @at_word.get_or_insert(at, []).push(@turned_down.size)
    }

    reached = run.end
  }

  @turned_down.push(Set.of(choice.verdicts.filter_map((id, is_accepted) => if is_accepted {
    none
  } else {
    some(id)
  })))
}

// The next size above this that a refused wording has.
fn StandingChoices.next_size(self, size: Int) -> Int? {
  key = try @rows.all_by(it => it.refused).after(size).limit(1).keys().first()
  @rows.read(key, choice => choice.wording.size)
}

// `hashes` has one for each beginning of the passage's wording. `next_proposed` has, for each word,
// the first from there on that's in a proposal.
data Search { whole: WholeWording, hashes: List<u64>, next_proposed: List<Int> }

fn Search.new(passage: Passage, proposals: [Proposal]) -> Search {
  var search = Search { whole: passage.whole_wording(), hashes: [0], next_proposed: [] }
  for at, byte in search.whole.text.bytes { search.hashes.push(roll(search.hashes[at], byte)) }
  for proposal in proposals {
    (first, end) = proposal.span()
    for at in search.next_proposed.size..end { search.next_proposed.push(max(at, first)) }
  }

  search
}

// The runs of this size that share a word with a proposal, and whose fingerprints are wanted.
fn Search.runs(self, size: Int, is_wanted: fn(Fingerprint) -> Bool) -> Map<Fingerprint, List<Run>> {
  var found = Map<Fingerprint, List<Run>>(), shift: u64 = 1, last = 0
  for _ in 0..size { shift = shift *% multiplier }
  for first, proposed in @next_proposed {
    start = @whole.starts[first]
    while last < @whole.ends.size and @whole.ends[last] < start + size { last += 1 }
    if last < proposed or @whole.ends.get(last) != some(start + size) { continue }
    key = (size, @hashes[start + size] -% @hashes[start] *% shift)
    if is_wanted(key) {
      found.get_or_insert(key, []).push(Run { first, end: last + 1 })
    }
  }

  found
}

// The refusals that bear on these proposals, which are in order. It reads the passage once for each
// size of wording, however many standing choices there are.
pub fn StandingChoices.refusals(self, passage: Passage, proposals: [Proposal]) -> Refusals {
  var refusals = Refusals {}
  var size = @next_size(0) else return refusals
  search = Search(passage, proposals)
  while size <= search.whole.text.size {
    for key, runs in search.runs(size, key => @rows.count_by(it => it.refused, key) > 0) {
      for choice in @rows.all_with_key(it => it.refused, key).values() {
        refusals.add(choice, runs.filter(it => search.whole.of(it.first, it.end) == choice.wording))
      }
    }

    size = @next_size(size) else break
  }

  refusals
}
