// Finding the headings in an article, however their first letters have changed.
part occurrences

import error
import unicode
import ./articles { Page, PageNumber }
import ./headings { Headings, Naming, Owner }
import ./mutations { Language, Reading }
import ./words { Gap, Word }

const max_matches = 25_000

// An article's pages as one run of words, since a name may go over the page. `pages` has the page
// of each word, and `gaps` has the gap before it.
pub type Passage { text: Text, words: List<Word>, pages: List<PageNumber>, gaps: List<Gap> }
  where gaps.size == words.size

pub fn Passage.new(pages: [Page]) -> Passage {
  var text = "", page_ends = List<Int>()
  for page in pages {
    text.add(unicode.trim(page.text))
    text.push(' ')
    page_ends.push(text.size)
  }

  all = words.split(text)
  page_of_word = all.map(word => pages[page_ends.partition_point(end => end <= word.start)].number)
  Passage { text, words: all, pages: page_of_word, gaps: words.gaps(pages.map(it => it.text[..])) }
}

// Whether a name can run on into the word at this position.
fn Passage.runs_into(self, at: Int) -> Bool { @gaps.get(at) is some(gap) and gap is not :blank }

// The words `first..end`, as they were written.
pub fn Passage.quote(self, first: Int, end: Int) -> Str {
  @text[@words[first].start..@words[end - 1].end]
}

// The same, with a few more on each side.
pub fn Passage.context(self, first: Int, end: Int) -> Str {
  @quote(max(first - 6, 0), min(end + 6, @words.size))
}

// Whether one of the words `first..end` is on this page.
pub spec fn Passage.is_on(self, first: Int, end: Int, page: PageNumber) -> Bool {
  any at, number in @pages { first <= at < end and number == page }
}

pub fn Passage.pages_of(self, first: Int, end: Int) -> List<PageNumber> {
  claim every page: PageNumber { result.has(page) == @is_on(first, end, page) }
  claim if first < end { not result.is_empty() }

  var pages = copy @pages[first..end]
  pages.dedup()
  pages
}

// The words `first..end` could be this heading, by the one of its names that has this phrase.
pub data Match { first: Int, end: Int, heading: Text, phrase: Text, mutation: Text? = none }
  where first < end

pub type Matches = List<Match> where every i in 1..it.size { it[i - 1].first <= it[i].first }

// Remembers what it has looked up, so it's good only until the headings change.
pub type Matcher {
  pub readonly language: Language,
  pub readonly headings: read Headings,
  openings: Map<Text, List<Reading>> = Map(),
  owners: Map<Text, List<Owner>> = Map(),
}
  claim every word, readings in @openings {
    are_all_openings(@language, @headings, word.bytes, readings)
  }
  claim every phrase, owners in @owners { @headings.are_all_owners(phrase.bytes, owners) }

pub fn Matcher.new(take language: Language, headings: Headings) -> Matcher {
  Matcher { language, headings }
}

// The readings of a word that some heading begins with.
fn Matcher.openings_of(edit self, word: Str) -> List<Reading> {
  claim are_all_openings(@language, @headings, word.bytes, result)

  @openings.get_or_insert_by(word, () => {
    @language.readings(word).filter(reading => @headings.has_name_beginning(reading.radical))
  })
}

// Adds a match on the words `first..end` for each heading that the phrase names.
fn Matcher.add_owners(
  edit self,
  edit found: List<Match>,
  phrase: Str,
  first: Int,
  end: Int,
  mutation: Text?,
) {
  claim every it: Occurrence {
    if it.is_among(old found) { it.is_among(found) }
  }

  claim every it: Occurrence {
    if it.first == first
        and it.end() == end
        and @headings.has_naming(it.naming)
        and words.joined(it.naming.words, it.naming.words.size) == phrase.bytes
        and (it.naming.heading.mutates or mutation is none) {
      it.is_among(found)
    }
  }

  owners = @owners.get_or_insert_by(phrase, () => @headings.owners_of(phrase))
  for at, owner in owners {
    invariant every done in 0..at {
      if owners[done].mutates or mutation is none {
        any added in found {
          added.first == first
            and added.end == end
            and added.heading == owners[done].id
            and added.phrase == phrase
        }
      }
    }

    if owner.mutates or mutation is none {
      found.push(Match { first, end, heading: owner.id, phrase, mutation })
    }
  }
}

// Only the first word of a name mutates. The rest have to be as the editor wrote them.
fn Matcher.add_matches(
  edit self,
  edit found: List<Match>,
  passage: Passage,
  first: Int,
  reading: Reading,
) {
  claim every it: Occurrence {
    if it.is_among(old found) { it.is_among(found) }
  }

  claim every it: Occurrence {
    if it.first == first
        and it.reading == reading
        and @headings.has_naming(it.naming)
        and it.is_spelled(passage) {
      it.is_among(found)
    }
  }

  var phrase = reading.radical, end = first + 1
  loop {
    invariant first < end and every it: Occurrence {
      if it.is_among(old found) { it.is_among(found) }
    }

    invariant every it: Occurrence {
      if it.first == first
          and it.reading == reading
          and @headings.has_naming(it.naming)
          and it.is_spelled(passage) {
        if it.end() < end {
          it.is_among(found)
        } else {
          phrase.bytes == words.joined(it.naming.words, end - first)
        }
      }
    }

    @add_owners(edit found, phrase, first, end, reading.mutation)
    if not passage.runs_into(end) { return }
    next = passage.words[end]
    phrase += next.link + next.text
    end += 1
    if not @headings.has_name_beginning(phrase) { return }
  }
}

// Every match, including those that overlap.
pub fn Matcher.matches(edit self, passage: Passage) -> Matches {
  // No name of any heading is missed, however its first word has mutated.
  claim if succeeds {
    every it: Occurrence {
      if it.is_in(passage, @language, @headings) { it.is_among(result) }
    }
  }

  var found = List<Match>()
  for first, word in passage.words {
    invariant every it: Occurrence {
      if it.first < first and it.is_in(passage, @language, @headings) { it.is_among(found) }
    }

    for reading in @openings_of(word.text) { @add_matches(edit found, passage, first, reading) }

    if found.size > max_matches {
      fail error.conflict(
        "an article has more than {max_matches} matches",
        code: "too_many_matches",
      )
    }
  }

  found
}
