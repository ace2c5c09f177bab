// A Review as earlier versions saved it, and how that's read today. Keep this for as long as any
// data folder or backup may be that old.
part of review

// - `reaches` has each verdict's `end`. The very first version didn't save that.
// - `cut_short` has the words `first..end` that a verdict stood at until a later choice took some.
//   Versions before standing choices didn't save that.
data ReviewV1 {
  verdicts: Map<(Int, Text), Bool> = Map(),
  doubted: Set<Text> = Set(),
  reaches: Map<(Int, Text), Int> = Map(),
  cut_short: Set<(Int, Int)> = Set(),
  upheld: Set<Text> = Set(),
} where verdicts.all((key, _) => key.0 < Int.max_value())  // It's a word's position in an article.

pub ReviewV1 is store.Row

// A verdict that was saved without its end is good for one word.
fn ReviewV1.end_of(self, key: VerdictKey) -> Int { @reaches.get(key) else (key.0 + 1) }

// A verdict's first word counts even if it's been cut to nothing, since `cut_short` may lack it.
spec fn ReviewV1.is_about(self, key: VerdictKey, at: Int) -> Bool {
  key.0 == at or key.0 <= at < (@reaches.get(key) else key.0)
}

fn ReviewV1.upgraded(self) -> Review {
  claim result.doubted == @doubted and result.upheld == @upheld
  claim every key: VerdictKey { result.verdicts.get(key)?.is_accepted == @verdicts.get(key) }
  claim every key, verdict in result.verdicts {
    verdict.end == (@reaches.get(key) else (key.0 + 1))
  }

  claim every at: Int {
    result.chosen_words.has(at)
      == ((any span in @cut_short { span.0 <= at < span.1 })
        or any key, _ in @verdicts { @is_about(key, at) })
  }

  var verdicts = Map<VerdictKey, Verdict>()
  for key, is_accepted in @verdicts { verdicts[key] = Verdict { is_accepted, end: @end_of(key) } }
  Review { verdicts, chosen_words: @chosen_words(), doubted: @doubted, upheld: @upheld }
}

fn ReviewV1.chosen_words(self) -> Set<Int> {
  var spans = @cut_short.keys()
  for key, _ in @verdicts {
    invariant every at: Int {
      is_covered(at, spans)
        == ((any span in @cut_short { span.0 <= at < span.1 })
          or any done, _ in @verdicts { not _rest.has(done) and @is_about(done, at) })
    }

    spans.push((key.0, max(@end_of(key), key.0 + 1)))
  }

  positions_in(spans)
}

spec fn is_covered(at: Int, spans: [(Int, Int)]) -> Bool {
  any span in spans { span.0 <= at < span.1 }
}

// Each position is visited once, since a long proposal's verdicts all reach to its end.
fn positions_in(unsorted: [(Int, Int)]) -> Set<Int> {
  claim every at: Int { result.has(at) == is_covered(at, unsorted) }

  spans = unsorted.sorted_by(it => it.0)
  var found = Set<Int>(), reached = Int.min_value()
  for done, (first, end) in spans {
    invariant every at: Int {
      found.has(at) == any i in 0..done { spans[i].0 <= at < spans[i].1 }
    }

    invariant reached == Int.min_value() or any i in 0..done { spans[i].1 == reached }

    spec before = found
    from = max(first, reached)
    for next in from..end {
      invariant every at: Int { found.has(at) == (before.has(at) or from <= at < next) }

      found.add(next)
    }

    reached = max(reached, end)
  }

  found
}
