// A reader's search of the index.
import error
import ./headings { Kind }
import ./index { Line }
import ./mutations { Language }
import ./words

// One word of a search, without its accents, and the radicals that it may be a mutation of.
data Term { typed: Text, radicals: List<Text> }

// `key_prefix` is how the sort key of each line that's wanted begins.
pub type Search { pub readonly key_prefix: Text, kind: Kind?, terms: List<Term> }

pub fn Search.new(language: Language, text: Str, letter: Text?, kind: Kind?) -> Search {
  alphabet = language.alphabet
  key_prefix = if letter is some(wanted) {
    alphabet.key_of_letter(wanted)
      else fail error.with_field(error.bad_request("must be a letter of the alphabet"), "letter")
  } else {
    ""
  }

  terms = words.split(text).map(word => Term {
    typed: alphabet.without_variants(word.text),
    radicals: language.readings(word.text).map(it => alphabet.without_variants(it.radical)),
  })

  Search { key_prefix, kind, terms }
}

// A radical has to be a whole word. Otherwise "a" would find all that begins with "ga".
fn Term.finds(self, word: Text) -> Bool { word.starts_with(@typed) or @radicals.has(word) }

pub fn Search.finds(self, line: Line) -> Bool {
  (@kind is none or @kind == some(line.kind))
    and @terms.all(term => line.search_words.any(word => term.finds(word)))
}
