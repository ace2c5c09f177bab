// Splitting text into words. Articles, headings and searches all go through here, so they agree
// on what a word is.
import unicode

// `text` is the word as `fold` gives it, and `start..end` is where it was written, in bytes.
//
// `link` is what comes between it and the word before. That's a space where a name could simply
// run on, and otherwise the punctuation, so that "St. Clears" is found and "Ysgol. Bangor" isn't.
pub data Word { text: Text, link: Text, start: Size, end: Size }

// Drops the differences that a reader wouldn't call spelling: case, soft hyphens, and how an
// accent was typed. The accent itself stays, since tân isn't tan.
pub fn fold(text: Str) -> Text {
  if text.is_ascii() { return text.lower_ascii() }
  var visible = ""
  for c in text.chars {
    if not unicode.is_default_ignorable(c) { visible.push_char(c) }
  }

  unicode.name_key(visible)
}

// Like `fold`, but it keeps the case, which may be all that tells Arth from arth.
pub fn as_written(text: Str) -> Text {
  if text.is_ascii() { return text }
  unicode.nfc(unicode.split_where(text, unicode.is_default_ignorable).join(""))
}

// Spaces, hyphens and apostrophes end a word, but not a name: Pen-y-bont, Tre'r-ddôl.
fn is_joiner(c: Char) -> Bool {
  c is '-' | '\u{2010}' | '\u{2011}' | '\'' | '\u{2018}' | '\u{2019}' | '\u{2bc}'
    or c.is_space()
    or unicode.category(c) is :space_separator
}

fn begins_word(c: Char) -> Bool {
  if Int(c) < 128 { return c is 'a'..='z' | 'A'..='Z' | '0'..='9' }
  (unicode.is_letter(c) or unicode.is_digit(c))
    and not is_joiner(c)
    and not unicode.is_default_ignorable(c)
}

fn continues_word(c: Char) -> Bool {
  if Int(c) < 128 { return begins_word(c) }
  begins_word(c) or unicode.category(c) is :nonspacing_mark or unicode.is_default_ignorable(c)
}

// Text that's pasted from a word processor may end its lines in any of Unicode's ways.
fn count_line_ends(gap: Str) -> Int {
  chars = gap.replace("\r\n", "\n").char_list()
  chars.count(c => c is '\n'..='\r' | '\u{85}' | '\u{2028}' | '\u{2029}')
}

fn link_for(gap: Str) -> Text {
  if gap == " " { return " " }
  var link = ""
  for c in gap.chars {
    if not is_joiner(c) and not unicode.is_default_ignorable(c) { link.push_char(c) }
  }

  // A name doesn't run on past a blank line, as from a headline into its story.
  if count_line_ends(gap) > 1 { link.add("¶") }
  if link.is_empty() { " " } else { link }
}

pub fn split(text: Str) -> List<Word> {
  claim terminates

  var found = List<Word>(), rest = text
  loop {
    (gap, from_word) = unicode.split_prefix_where(rest, c => not begins_word(c))
    if from_word.is_empty() { return found }
    (word, after) = unicode.split_prefix_where(from_word, continues_word)
    start = text.size - from_word.size
    found.push(Word { text: fold(word), link: link_for(gap), start, end: start + word.size })
    prove after.size < rest.size
    rest = after
  }
}

// How a word stands to the one before it. If it's `broken`, the two may be one word that didn't fit
// its line. A `blank` is a blank line, or a page with no words, where there's no break.
pub type Gap = plain | broken | blank

fn is_unseen(c: Char) -> Bool { c.is_space() or unicode.is_default_ignorable(c) }

fn has_blank_line(text: Str) -> Bool {
  unicode.split_where(text, c => not is_unseen(c)).any(spaces => count_line_ends(spaces) > 1)
}

// What's left of `after` past a hyphen that's straight after the word. A soft hyphen can't be seen
// within a line, so `split` leaves it in the word.
fn past_hyphen(word: Str, after: Str) -> Str? {
  (hyphens, rest) = unicode.split_prefix_where(after, c => c is '-' | '\u{2010}' | '\u{2011}')
  (_, unseen) = unicode.split_suffix_where(word, unicode.is_default_ignorable)
  is_soft = hyphens.is_empty() and unseen.contains("\u{ad}")
  if is_soft or hyphens.char_count() == 1 { rest } else { none }
}

// `between` has what lies between this word and the next, in a piece for each page that it touches.
fn gap_after(word: Str, between: [Str]) -> Gap {
  if between is [" "] { return :plain }
  one_page = between.join("\n")
  if past_hyphen(word, one_page) is some(rest)
      and count_line_ends(rest) > 0
      and rest.chars.all(is_unseen) {
    return :broken
  }

  if between.size > 2 or between.any(has_blank_line) { :blank } else { :plain }
}

// The gap before each word of these pages.
pub fn gaps(pages: [Str]) -> List<Gap> {
  var found = List<Gap>(), between = List<Str>(), last: Str? = none
  for page in pages {
    var reached = 0
    for word in split(page) {
      between.push(page[reached..word.start])
      found.push(if last is some(before) { gap_after(before, between) } else { :plain })
      between.clear()
      last = page[word.start..word.end]
      reached = word.end
    }

    between.push(page[reached..])
  }

  found
}

// Whether the text is one word, with nothing around it.
pub fn is_one(text: Str) -> Bool {
  split(text) is [word] and word.start == 0 and word.end == text.size
}

// The first `count` words, with the links between them.
pub spec fn joined(all: [Word], count: Int) -> [u8] {
  decreases max(count, 0)

  word = all.get(count - 1) else return []
  if count == 1 {
    word.text.bytes
  } else {
    joined(all, count - 1) + word.link.bytes + word.text.bytes
  }
}

// The phrases that lead up to a name, such as "ysgol", "ysgol y" and "ysgol y graig".
pub fn phrase_steps(name: Str) -> List<Text> {
  claim result.size == split(name).size
  claim every at, step in result { step.bytes == joined(split(name), at + 1) }

  all = split(name)
  var steps = List<Text>()
  for done, word in all {
    invariant steps.size == done and every at, step in steps { step.bytes == joined(all, at + 1) }

    steps.push(
      if steps.last() is some(so_far) { so_far + word.link + word.text } else { word.text }
    )
  }

  steps
}

// What a name is matched by. It's empty if the name has no words.
pub fn phrase(name: Str) -> Text {
  claim result.bytes == joined(split(name), split(name).size)

  phrase_steps(name).last() else ""
}
