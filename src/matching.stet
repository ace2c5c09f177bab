// Finding the headings in an article, however their first letters have changed.
import error
import unicode
import ./articles { Page, PageNumber }
import ./headings { Headings, Owner }
import ./mutations { Language, Reading }
import ./words { Word }

const max_matches = 25_000

// An article's pages as one run of words, since a name may go over the page. `pages` has the page
// of each word.
pub type Passage { text: Text, words: List<Word>, pages: List<PageNumber> }

pub fn Passage.new(pages: [Page]) -> Passage {
  var text = "", page_ends = List<Int>()
  for page in pages {
    text.add(unicode.trim(page.text))
    text.push(' ')
    page_ends.push(text.size)
  }

  all = words.split(text)
  page_of_word = all.map(word => pages[page_ends.partition_point(end => end <= word.start)].number)
  Passage { text, words: all, pages: page_of_word }
}

// The words `first..end`, as they were written.
pub fn Passage.quote(self, first: Int, end: Int) -> Str {
  @text[@words[first].start..@words[end - 1].end]
}

// The same, with a few more on each side.
pub fn Passage.context(self, first: Int, end: Int) -> Str {
  @quote(max(first - 6, 0), min(end + 6, @words.size))
}

pub fn Passage.pages_of(self, first: Int, end: Int) -> List<PageNumber> {
  var pages = copy @pages[first..end]
  pages.dedup()
  pages
}

// The words `first..end` could be this heading. `see_from` is set if they're one of its other
// names, and is that name's phrase.
pub data Match {
  first: Int,
  end: Int,
  heading: Text,
  see_from: Text? = none,
  mutation: Text? = none,
}

pub type Matches = List<Match> where every i in 1..it.size { it[i - 1].first <= it[i].first }

// Remembers what it has looked up, so it's good only until the headings change.
pub type Matcher {
  language: Language,
  headings: read Headings,
  openings: Map<Text, List<Reading>> = Map(),
  owners: Map<Text, List<Owner>> = Map(),
}

pub fn Matcher.new(take language: Language, headings: Headings) -> Matcher {
  Matcher { language, headings }
}

// The readings of a word that some heading begins with.
fn Matcher.openings_of(edit self, word: Str) -> List<Reading> {
  @openings.get_or_insert_by(word, () => {
    @language.readings(word).filter(reading => @headings.has_name_beginning(reading.radical))
  })
}

// Only the first word of a name mutates. The rest have to be as the editor wrote them.
fn Matcher.add_matches(
  edit self,
  edit found: List<Match>,
  all: [Word],
  first: Int,
  reading: Reading,
) {
  var phrase = reading.radical, end = first + 1
  loop {
    for owner in @owners.get_or_insert_by(phrase, () => @headings.owners_of(phrase)) {
      if owner.mutates or reading.mutation is none {
        found.push(Match {
          first,
          end,
          heading: owner.id,
          see_from: owner.see_from,
          mutation: reading.mutation,
        })
      }
    }

    next = all.get(end) else return
    phrase += next.link + next.text
    end += 1
    if not @headings.has_name_beginning(phrase) { return }
  }
}

// Every match, including those that overlap.
pub fn Matcher.matches(edit self, passage: Passage) -> Matches {
  var found = List<Match>()
  for first, word in passage.words {
    for reading in @openings_of(word.text) {
      @add_matches(edit found, passage.words, first, reading)
    }

    if found.size > max_matches {
      fail error.conflict(
        "an article has more than {max_matches} matches",
        code: "too_many_matches",
      )
    }
  }

  found
}
