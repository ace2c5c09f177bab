// A reader's search of the index.
import error
import text_search
import ./alphabet { Alphabet }
import ./headings { Kind }
import ./index { Line }
import ./mutations { Language }
import ./words

// The spellings of one word of a search, and of the radicals that it may be a mutation of.
data Term { typed: List<Text>, radicals: List<Text> }

// A word without its accents, both as it's written and in the alphabet's own letters. Those differ
// if a variant stands for some other letter, as ü may for y.
fn spellings(alphabet: Alphabet, word: Str) -> List<Text> {
  [text_search.fold(word), text_search.fold(alphabet.without_variants(word))]
}

fn Term.new(language: Language, word: Text) -> Term {
  var term = Term { typed: [], radicals: [] }
  for written in [word, text_search.fold(word)] {
    for spelling in spellings(language.alphabet, written) { term.typed.push_unique(spelling) }
    for reading in language.readings(written) {
      for spelling in spellings(language.alphabet, reading.radical) {
        term.radicals.push_unique(spelling)
      }
    }
  }

  term
}

// `key_prefix` is how the sort key of each line that's wanted begins.
pub type Search {
  pub readonly key_prefix: Text,
  kind: Kind?,
  terms: List<Term>,
  may_spellings_differ: Bool,
}

pub fn Search.new(language: Language, text: Str, letter: Text?, kind: Kind?) -> Search {
  alphabet = language.alphabet
  key_prefix = if letter is some(wanted) {
    alphabet.key_of_letter(wanted)
      else fail error.with_field(error.bad_request("must be a letter of the alphabet"), "letter")
  } else {
    ""
  }

  terms = words.split(text).map(word => Term(language, word.text))
  may_spellings_differ = alphabet.table.variants.any(
    (variant, meant) => text_search.fold(variant) != text_search.fold(meant)
  )
  Search { key_prefix, kind, terms, may_spellings_differ }
}

// A radical has to be a whole word. Otherwise "a" would find all that begins with "ga".
fn Term.finds(self, word: Text) -> Bool {
  @typed.any(typed => word.starts_with(typed)) or @radicals.has(word)
}

// The spellings of a line's words. It's saved with those in the alphabet's letters, and splitting
// its name again is slow, so that's only done if it could give others.
fn Search.spellings_in(self, line: Line) -> List<Text> {
  saved = line.search_words.map(word => text_search.fold(word))
  if not @may_spellings_differ { return saved }
  saved
    + words.split("{line.name} {line.qualifier else ""}").map(word => text_search.fold(word.text))
}

pub fn Search.finds(self, line: Line) -> Bool {
  if @kind is some(kind) and kind != line.kind { return false }
  if @terms.is_empty() { return true }
  spelled = @spellings_in(line)
  @terms.all(term => spelled.any(word => term.finds(word)))
}
