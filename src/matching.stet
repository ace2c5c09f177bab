// Finding the headings in an article, however their first letters have changed.
part occurrences

import error
import unicode
import ./articles { Page, PageNumber }
import ./headings { Headings, Naming, Owner }
import ./mutations { Language, Reading }
import ./words { Gap, Word }

const max_matches = 25_000

// An article's pages as one run of words, since a name may go over the page. `text` has each page
// without the white space around it, and `pages` has the page of each word.
pub type Passage { text: Text, words: List<Word>, pages: List<PageNumber> }

pub fn Passage.new(pages: [Page]) -> Passage {
  var text = "", all = List<Word>(), page_of_word = List<PageNumber>()
  var last_word: Str? = none, between = List<Str>()
  for page in pages {
    // This is where the page would end in `text`, had it kept the white space at its bottom.
    (top_space, _) = unicode.split_prefix_where(page.text, c => c.is_space())
    page_end = text.size + page.text.size - top_space.size
    text.add(unicode.trim(page.text))
    text.push(' ')

    var rest: Str = page.text
    while words.cut_word(rest) is some((before, word, after)) {
      between.push(before)
      gap: Gap = if last_word is some(last) { Gap.after(last, between) } else { :blank }
      end = page_end - after.size
      all.push(Word { text: words.fold(word), gap, start: end - word.size, end })
      page_of_word.push(page.number)
      between.clear()
      (last_word, rest) = (word, after)
    }

    between.push(rest)
  }

  Passage { text, words: all, pages: page_of_word }
}

// Whether a name can run on into the word at this position.
pub fn Passage.runs_into(self, at: Int) -> Bool {
  @words.get(at) is some(word) and word.gap is not :blank
}

// Whether a break comes just before this position.
pub fn Passage.is_break(self, at: Int) -> Bool {
  @words.get(at) is some(word) and word.gap is :broken
}

// A word of the passage, or two that are joined over a break, and the position after it.
data Token { text: Text, end: Int }

// The word at this position by itself, and joined to the next if there's a break between them.
fn Passage.tokens_at(self, at: Int) -> List<Token> {
  require 0 <= at < @words.size
  claim every end: Int { @is_word(at, end) == (at < end <= at + result.size) }
  claim every more, token in result {
    token.end == at + more + 1 and token.text.bytes == @spelling(at, token.end)
  }

  alone = Token { text: @words[at].text, end: at + 1 }
  if not @is_break(at + 1) { return [alone] }
  [alone, Token { text: @words[at].text + @words[at + 1].text, end: at + 2 }]
}

// The words `first..end`, as they were written.
pub fn Passage.quote(self, first: Int, end: Int) -> Str {
  @text[@words[first].start..@words[end - 1].end]
}

// The same, with a few more on each side.
pub fn Passage.context(self, first: Int, end: Int) -> Str {
  @quote(max(first - 6, 0), min(end + 6, @words.size))
}

// A run of words as they were written, with each break joined, and the bytes at which each of them
// starts and ends.
pub data Wording { text: Text, starts: List<Int>, ends: List<Int> }

// The text of its words `first..end`.
pub fn Wording.of(self, first: Int, end: Int) -> Str { @text[@starts[first]..@ends[end - 1]] }

// Where there's no break, it has what `before` gives for a word's position.
fn Passage.unbroken(self, first: Int, end: Int, before: fn(Int) -> Str) -> Wording {
  var wording = Wording { text: "", starts: [], ends: [] }
  for at in first..end {
    if at > first and not @is_break(at) { wording.text.add(before(at)) }
    wording.starts.push(wording.text.size)
    wording.text.add(words.as_written(@quote(at, at + 1)))
    wording.ends.push(wording.text.size)
  }

  wording
}

// What a standing choice knows the words `first..end` by.
pub fn Passage.wording(self, first: Int, end: Int) -> Wording {
  @unbroken(first, end, at => @words[at].gap.spelling())
}

pub fn Passage.whole_wording(self) -> Wording { @wording(0, @words.size) }

// A wording for people to read: on one line, with its own hyphens and apostrophes.
pub fn Passage.wording_to_show(self, first: Int, end: Int) -> Text {
  text = @unbroken(first, end, at => @text[@words[at - 1].end..@words[at].start]).text
  unicode.split_where(text, c => c.is_space()).filter(it => not it.is_empty()).join(" ")
}

// Whether one of the words `first..end` is on this page.
pub spec fn Passage.is_on(self, first: Int, end: Int, page: PageNumber) -> Bool {
  any at, number in @pages { first <= at < end and number == page }
}

pub fn Passage.pages_of(self, first: Int, end: Int) -> List<PageNumber> {
  claim every page: PageNumber { result.has(page) == @is_on(first, end, page) }
  claim if first < end { not result.is_empty() }

  var pages = copy @pages[first..end]
  pages.dedup()
  pages
}

// The words `first..end` could be this heading, by the one of its names that has this phrase. If
// they begin or end at a break, they may be only part of a word.
pub data Match {
  first: Int,
  end: Int,
  heading: Text,
  phrase: Text,
  mutation: Text? = none,
  touches_break: Bool = false,
} where first < end

pub type Matches = List<Match> where every i in 1..it.size { it[i - 1].first <= it[i].first }

// Remembers what it has looked up, so it's good only until the headings change.
pub type Matcher {
  pub readonly language: Language,
  pub readonly headings: read Headings,
  openings: Map<Text, List<Reading>> = Map(),
  owners: Map<Text, List<Owner>> = Map(),
}
  claim every word, readings in @openings {
    are_all_openings(@language, @headings, word.bytes, readings)
  }
  claim every phrase, owners in @owners { @headings.are_all_owners(phrase.bytes, owners) }

pub fn Matcher.new(take language: Language, headings: Headings) -> Matcher {
  Matcher { language, headings }
}

// The readings of a word that some heading begins with.
fn Matcher.openings_of(edit self, word: Str) -> List<Reading> {
  claim are_all_openings(@language, @headings, word.bytes, result)

  @openings.get_or_insert_by(word, () => {
    @language.readings(word).filter(reading => @headings.has_name_beginning(reading.radical))
  })
}

// Adds a match on the words `first..end` for each heading that the phrase names.
fn Matcher.add_owners(
  edit self,
  edit found: List<Match>,
  passage: Passage,
  phrase: Str,
  first: Int,
  end: Int,
  mutation: Text?,
) {
  claim if passage.marks_breaks(old found) { passage.marks_breaks(found) }
  claim every it: Occurrence {
    if it.is_among(old found) { it.is_among(found) }
  }

  claim every it: Occurrence {
    if it.first == first
        and it.end() == end
        and @headings.has_naming(it.naming)
        and words.joined(it.naming.words, it.naming.words.size) == phrase.bytes
        and (it.naming.heading.mutates or mutation is none) {
      it.is_among(found)
    }
  }

  touches_break = passage.is_break(first) or passage.is_break(end)
  owners = @owners.get_or_insert_by(phrase, () => @headings.owners_of(phrase))
  for at, owner in owners {
    invariant every done in 0..at {
      if owners[done].mutates or mutation is none {
        any added in found {
          added.first == first
            and added.end == end
            and added.heading == owners[done].id
            and added.phrase == phrase
        }
      }
    }

    if owner.mutates or mutation is none {
      found.push(Match { first, end, heading: owner.id, phrase, mutation, touches_break })
    }
  }
}

// Adds the matches that begin with this phrase, which the words `first..end` spell. Only the first
// word of a name mutates. The rest have to be as the editor wrote them.
fn Matcher.add_matches(
  edit self,
  edit found: List<Match>,
  passage: Passage,
  phrase: Str,
  first: Int,
  end: Int,
  mutation: Text?,
) {
  claim if passage.marks_breaks(old found) { passage.marks_breaks(found) }
  claim every it: Occurrence {
    if it.is_among(old found) { it.is_among(found) }
  }

  claim every it: Occurrence {
    every count: Size {
      if it.is_begun(passage, @headings, first, mutation) and it.reaches(count, phrase.bytes, end) {
        it.is_among(found)
      }
    }
  }

  decreases max(passage.words.size - end, 0)

  @add_owners(edit found, passage, phrase, first, end, mutation)
  if not passage.runs_into(end) { return }
  tokens = passage.tokens_at(end)
  for at, next in tokens {
    invariant every it: Occurrence {
      every count: Size {
        if it.is_begun(passage, @headings, first, mutation)
            and it.reaches(count, phrase.bytes, end) {
          it.is_among(found) or (count < it.ends.size and it.ends[count] > end + at)
        }
      }
    }

    longer = phrase + passage.words[end].gap.spelling() + next.text
    prove every it: Occurrence {
      every count: Size {
        if it.is_begun(passage, @headings, first, mutation)
            and it.reaches(count, phrase.bytes, end)
            and count < it.ends.size
            and it.ends[count] == next.end {
          it.reaches(count + 1, longer.bytes, next.end)
        }
      }
    }

    if @headings.has_name_beginning(longer) {
      // allow(deep-input): each call adds a word of some name, which has at most 100 characters.
      @add_matches(edit found, passage, longer, first, next.end, mutation)
    }
  }
}

// Adds the matches whose first word is this one, however it has mutated.
fn Matcher.add_matches_from(
  edit self,
  edit found: List<Match>,
  passage: Passage,
  first: Int,
  token: Token,
) {
  claim if passage.marks_breaks(old found) { passage.marks_breaks(found) }
  claim every it: Occurrence {
    if it.is_among(old found) { it.is_among(found) }
  }

  claim every it: Occurrence {
    if it.first == first
        and it.is_in(passage, @language, @headings)
        and it.ends[0] == token.end
        and token.text.bytes == passage.spelling(first, token.end) {
      it.is_among(found)
    }
  }

  readings = @openings_of(token.text)
  for at, reading in readings {
    invariant every it: Occurrence {
      if it.first == first
          and it.is_in(passage, @language, @headings)
          and it.ends[0] == token.end
          and readings[..at].has(it.reading) {
        it.is_among(found)
      }
    }

    @add_matches(edit found, passage, reading.radical, first, token.end, reading.mutation)
  }
}

// Every match, including those that overlap.
pub fn Matcher.matches(edit self, passage: Passage) -> Matches {
  // No name of any heading is missed, however its first word has mutated.
  claim if succeeds {
    every it: Occurrence {
      if it.is_in(passage, @language, @headings) { it.is_among(result) }
    }
  }

  claim if succeeds { passage.marks_breaks(result) }

  var found = List<Match>()
  for first in 0..passage.words.size {
    tokens = passage.tokens_at(first)
    for at, token in tokens {
      invariant every it: Occurrence {
        if it.is_in(passage, @language, @headings)
            and (it.first < first or (it.first == first and it.ends[0] <= first + at)) {
          it.is_among(found)
        }
      }

      @add_matches_from(edit found, passage, first, token)
    }

    if found.size > max_matches {
      fail error.conflict(
        "an article has more than {max_matches} matches",
        code: "too_many_matches",
      )
    }
  }

  found
}
