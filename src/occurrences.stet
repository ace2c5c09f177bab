// What it means for a passage to name a heading. Only claims use this, and it knows nothing of the
// store's indexes or the matcher's caches.
part of matching

// A place where a passage may name a heading, if the word at `first` is read in this way.
pub data Occurrence { naming: Naming, first: Size, reading: Reading }

pub spec fn Occurrence.end(self) -> Int { @first + @naming.words.size }

// Whether the name is written there, with nothing changed but its first word's beginning.
spec fn Occurrence.is_spelled(self, passage: Passage) -> Bool {
  (name, all) = (@naming.words, passage.words)
  0 < name.size
    and @end() <= all.size
    and name[0].text == @reading.radical
    and (@naming.heading.mutates or @reading.mutation is none)
    and every at in 1..name.size {
      all[@first + at].text == name[at].text
        and all[@first + at].link == name[at].link
        and passage.gaps[@first + at] is not :blank
    }
}

// Whether the passage could really be naming that heading there.
pub spec fn Occurrence.is_in(
  self,
  passage: Passage,
  language: Language,
  headings: Headings,
) -> Bool {
  headings.has_naming(@naming)
    and @is_spelled(passage)
    and language.may_read(passage.words[@first].text.bytes, @reading)
}

// Whether one of these has its words, its heading, and the name that it calls the heading by.
pub spec fn Occurrence.is_among(self, matches: [Match]) -> Bool {
  any found in matches {
    found.first == @first
      and found.end == @end()
      and found.heading == @naming.id
      and found.phrase.bytes == words.joined(@naming.words, @naming.words.size)
  }
}

// Whether these include every reading of the word that some heading's name begins with.
spec fn are_all_openings(
  language: Language,
  headings: Headings,
  word: [u8],
  readings: [Reading],
) -> Bool {
  every it: Occurrence {
    if headings.has_naming(it.naming)
        and words.joined(it.naming.words, 1) == it.reading.radical.bytes
        and language.may_read(word, it.reading) {
      readings.has(it.reading)
    }
  }
}
