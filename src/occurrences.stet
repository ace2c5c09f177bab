// What it means for a passage to name a heading. Only claims use this, and it knows nothing of the
// store's indexes or the matcher's caches.
part of matching

// Whether the words `first..end` can be read as one: they're one already, or two around a break.
spec fn Passage.is_word(self, first: Int, end: Int) -> Bool {
  0 <= first
    and end <= @words.size
    and (end == first + 1 or (end == first + 2 and @words[first + 1].gap is :broken))
}

spec fn Passage.spelling(self, first: Int, end: Int) -> [u8] {
  if not @is_word(first, end) { return [] }
  if end == first + 1 {
    @words[first].text.bytes
  } else {
    @words[first].text.bytes + @words[first + 1].text.bytes
  }
}

// Whether each of these says so exactly if it begins or ends at a break.
pub spec fn Passage.marks_breaks(self, matches: [Match]) -> Bool {
  every found in matches {
    found.touches_break == (@is_break(found.first) or @is_break(found.end))
  }
}

// A place where a passage may name a heading, if the word at `first` is read in this way. `ends`
// has the position after each word of the name.
pub data Occurrence { naming: Naming, first: Size, ends: List<Size>, reading: Reading }

pub spec fn Occurrence.end(self) -> Int { @ends.last() else @first }

// Whether the name is written there, with nothing changed but its first word's beginning.
spec fn Occurrence.is_spelled(self, passage: Passage) -> Bool {
  name = @naming.words
  0 < name.size
    and @ends.size == name.size
    and passage.is_word(@first, @ends[0])
    and name[0].text == @reading.radical
    and (@naming.heading.mutates or @reading.mutation is none)
    and every at in 1..name.size { passage.goes_on_with(name[at], @ends[at - 1], @ends[at]) }
}

// Whether the words `first..end` are this later word of a name.
spec fn Passage.goes_on_with(self, word: Word, first: Int, end: Int) -> Bool {
  @is_word(first, end)
    and @spelling(first, end) == word.text.bytes
    and @words[first].gap.spelling() == word.gap.spelling()
    and @words[first].gap is not :blank
}

// Whether it's a heading's name that's spelled from `first` on, under this mutation.
spec fn Occurrence.is_begun(
  self,
  passage: Passage,
  headings: Headings,
  first: Int,
  mutation: Text?,
) -> Bool {
  @first == first
    and @reading.mutation == mutation
    and headings.has_naming(@naming)
    and @is_spelled(passage)
}

// Whether its first `count` words make this phrase, and end at this position.
spec fn Occurrence.reaches(self, count: Int, phrase: [u8], end: Int) -> Bool {
  1 <= count <= @ends.size
    and @ends[count - 1] == end
    and words.joined(@naming.words, count) == phrase
}

// Whether the passage could really be naming that heading there.
pub spec fn Occurrence.is_in(
  self,
  passage: Passage,
  language: Language,
  headings: Headings,
) -> Bool {
  headings.has_naming(@naming)
    and @is_spelled(passage)
    and language.may_read(passage.spelling(@first, @ends[0]), @reading)
}

// Whether one of these has its words, its heading, and the name that it calls the heading by.
pub spec fn Occurrence.is_among(self, matches: [Match]) -> Bool {
  any found in matches {
    found.first == @first
      and found.end == @end()
      and found.heading == @naming.id
      and found.phrase.bytes == words.joined(@naming.words, @naming.words.size)
  }
}

// Whether these include every reading of the word that some heading's name begins with.
spec fn are_all_openings(
  language: Language,
  headings: Headings,
  word: [u8],
  readings: [Reading],
) -> Bool {
  every it: Occurrence {
    if headings.has_naming(it.naming)
        and words.joined(it.naming.words, 1) == it.reading.radical.bytes
        and language.may_read(word, it.reading) {
      readings.has(it.reading)
    }
  }
}
