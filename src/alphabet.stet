// The alphabet that the editors supply: how a word divides into letters, and how names sort.
part alphabet_order

import error
import json { Json }
import ./words

const longest_letter = 4
const longest_exception = 100

pub type Spelling = Text
  where it.char_count() <= longest_letter and words.is_one(it),
    "must be 1 to 4 characters of a word"

type Letters = List<Spelling> where 1 <= it.size <= 200
type Variants = Map<Text, Spelling> where it.size <= 500
type Exception = Text where it.char_count() <= longest_exception
type Exceptions = List<Exception> where it.size <= 5_000

// - `letters` are in order, and a pair such as "ll" is one letter.
// - `variants` are other ways to write a letter, such as "ŵ" for "w".
// - `exceptions` put a bar between characters that aren't a pair after all. "ban|gor" is about
//   that one word, and "llan|g*" is about every word that begins that way.
pub data AlphabetTable is Json {
  letters: Letters,
  variants: Variants = Map(),
  exceptions: Exceptions = [],
}

// `ranks` has the place in the alphabet of each letter and variant. `exceptions` is keyed by the
// exception without its bars. Both have folded keys, which may be longer than what was written, so
// each has the size of its longest beside it.
pub type Alphabet {
  pub readonly table: AlphabetTable,
  ranks: Map<Text, Int>,
  max_letter_size: Size,
  exceptions: Map<Text, Text>,
  max_exception_size: Size,
}
  claim every _, rank in @ranks { 0 <= rank < @table.letters.size }

fn bad_field(field: Str, reason: error.Sentence) -> error.Error {
  error.with_field(error.bad_request(reason), field)
}

// Fails if the table could be read in two ways.
pub fn Alphabet.new(table: AlphabetTable) -> Alphabet {
  // Each letter has its place in the table, and each variant has its letter's.
  claim if succeeds {
    every rank, letter in table.letters { result.ranks.get(words.fold(letter)) == some(rank) }
  }

  claim if succeeds {
    every variant, letter in table.variants {
      result.ranks.get(words.fold(variant)) == result.ranks.get(words.fold(letter))
    }
  }

  var ranks = Map<Text, Int>(), exceptions = Map<Text, Text>()
  for rank, letter in table.letters {
    invariant every done in 0..rank { ranks.get(words.fold(table.letters[done])) == some(done) }

    if ranks.has(words.fold(letter)) { fail bad_field("letters[{rank}]", "is listed twice") }
    ranks[words.fold(letter)] = rank
  }

  for variant, letter in table.variants {
    invariant every rank, listed in table.letters { ranks.get(words.fold(listed)) == some(rank) }
    invariant every done, meant in table.variants {
      _rest.has(done)
        or (ranks.has(words.fold(done))
          and ranks.get(words.fold(done)) == ranks.get(words.fold(meant)))
    }

    field = "variants.{variant}"
    if Spelling.of(variant) is none { fail bad_field(field, "must be 1 to 4 characters of a word") }
    if ranks.has(words.fold(variant)) { fail bad_field(field, "is listed twice") }
    ranks[words.fold(variant)] = table.letters.find_where(
      it => words.fold(it) == words.fold(letter)
    ) else fail bad_field(field, "must stand for one of the letters")
  }

  for at, written in table.exceptions {
    (field, exception) = ("exceptions[{at}]", words.fold(written))
    if not exception.trim_suffix("*").split('|').all(words.is_one) {
      fail bad_field(field, "must be one word, divided by bars")
    }

    key = exception.replace("|", "")
    if exceptions.has(key) { fail bad_field(field, "is listed twice") }
    exceptions[key] = exception.trim_suffix("*")
  }

  Alphabet {
    table,
    ranks,
    max_letter_size: ranks.map((key, _) => key.size).max() else 0,
    exceptions,
    max_exception_size: exceptions.map((key, _) => key.size).max() else 0,
  }
}

// An exception for the whole word wins, and then the one for its longest beginning.
fn Alphabet.exception_for(self, word: Str) -> Str? {
  if @exceptions.get(word) is some(exception) { return exception }
  var beginning = "", longest: Str? = none
  for c in word.first_bytes(@max_exception_size).chars {
    beginning.push_char(c)
    if @exceptions.get("{beginning}*") is some(exception) { longest = exception }
  }

  longest
}

// The size of the longest letter that the text begins with, or else of its first character.
fn Alphabet.first_letter_size(self, text: Str) -> Int {
  require not text.is_empty()
  claim 0 < result <= text.size and (result == utf8_width(text[0]) or @ranks.has(text[..result]))

  var end = 0, size = 0
  for c in text.chars {
    end += c.utf8_size()
    if size == 0 or @ranks.has(text[..end]) { size = end }
    if end >= @max_letter_size { break }
  }

  size
}

// Divides a folded word into its letters.
pub fn Alphabet.letters_of(self, word: Str) -> List<Text> {
  claim @is_word(result)

  var stops = List<Int>()
  if @exception_for(word) is some(exception) {
    for part in exception.split('|') { stops.push((stops.last() else 0) + part.size) }
    _ = stops.pop()  // The end of a beginning isn't a bar.
  }

  stops.push(word.size)
  var letters = List<Text>(), at = 0
  for stop in stops {
    while at < stop {
      size = @first_letter_size(word[at..stop])
      letters.push(word[at..at + size])
      at += size
    }
  }

  letters
}

// Divides a name into words, and those into letters.
pub fn Alphabet.divide(self, name: Str) -> List<List<Text>> {
  claim @is_name(result)

  words.split(name).map(word => @letters_of(word.text))
}

// In a sort key, the end of a name is less than a space, and that's less than a digit. Then come
// the letters in order, and last is a mark that goes before any character that the alphabet lacks.
const end_of_name: u8 = 1
const first_letter_code = 0x100
const unlisted = '\u{1000}'

fn Alphabet.letter_key(self, letter: Text) -> Text {
  proved require @is_letter(letter)
  claim result.bytes == @letter_bytes(letter)

  if @ranks.get(letter) is some(rank) {
    code = Char.of(u32(first_letter_code + rank)) else panic("there are at most 200 letters")
    return "{code}"
  }

  if letter.bytes.all(byte => byte.is_digit()) { letter } else { "{unlisted}{letter}" }
}

// Returns a text whose plain order is the name's order in this alphabet, word by word. Whatever
// is added to its end only breaks a tie.
pub fn Alphabet.sort_key(self, name: Str) -> Text {
  claim result.bytes == @name_bytes(@divide(name))

  var key = ""
  for word in @divide(name) {
    for letter in word { key.add(@letter_key(letter)) }
    key.push(' ')
  }

  key.push(end_of_name)
  key
}

// The same for a line of the index, where equal names go by `then`, and last by how they're
// written.
pub fn Alphabet.line_key(self, name: Str, then: Str) -> Text {
  claim @is_key_for(result.bytes, @divide(name), @divide(then))

  @sort_key(name) + @sort_key(then) + name
}

// How the sort key of each name with this first letter begins. It's none for any other text.
pub fn Alphabet.key_of_letter(self, letter: Str) -> Text? {
  folded = words.fold(letter)
  if @ranks.has(folded) { @letter_key(folded) } else { none }
}

// Respells a folded word with the alphabet's own letters, so that môn becomes mon.
pub fn Alphabet.without_variants(self, word: Str) -> Text {
  var plain = ""
  for letter in @letters_of(word) {
    plain.add(
      if @ranks.get(letter) is some(rank) { words.fold(@table.letters[rank]) } else { letter }
    )
  }

  plain
}
