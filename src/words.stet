// Splitting text into words. Articles, headings and searches all go through here, so they agree
// on what a word is.
import unicode

// What lies between a word and the one before it.
// - A name runs over a `link` if it has the same one. That's the punctuation, or a space if there's
//   none, so that "St. Clears" is found and "Ysgol. Bangor" isn't.
// - If it's `broken`, the two may be one word that didn't fit its line.
// - No name runs over a `blank`, which is a blank line, a page with no words or an article's start.
pub type Gap = link(Text) | broken | blank

// How it's written in a phrase or a wording. No link has a line end, so no name or standing choice
// can be spelled with a blank.
pub fn Gap.spelling(self) -> Str {
  match self {
    :link(link) => link
    :broken => " "
    :blank => "\n"
  }
}

// `text` is the word as `fold` gives it, and `start..end` is where it was written, in bytes.
pub data Word { text: Text, gap: Gap, start: Size, end: Size }

// Drops the differences that a reader wouldn't call spelling: case, soft hyphens, and how an
// accent was typed. The accent itself stays, since tân isn't tan.
pub fn fold(text: Str) -> Text {
  if text.is_ascii() { return text.lower_ascii() }
  var visible = ""
  for c in text.chars {
    if not unicode.is_default_ignorable(c) { visible.push_char(c) }
  }

  unicode.name_key(visible)
}

// Like `fold`, but it keeps the case, which may be all that tells Arth from arth.
pub fn as_written(text: Str) -> Text {
  if text.is_ascii() { return text }
  unicode.nfc(unicode.split_where(text, unicode.is_default_ignorable).join(""))
}

// Spaces, hyphens and apostrophes end a word, but not a name: Pen-y-bont, Tre'r-ddôl.
fn is_joiner(c: Char) -> Bool {
  c is '-' | '\u{2010}' | '\u{2011}' | '\'' | '\u{2018}' | '\u{2019}' | '\u{2bc}'
    or c.is_space()
    or unicode.category(c) is :space_separator
}

fn begins_word(c: Char) -> Bool {
  if Int(c) < 128 { return c is 'a'..='z' | 'A'..='Z' | '0'..='9' }
  (unicode.is_letter(c) or unicode.is_digit(c))
    and not is_joiner(c)
    and not unicode.is_default_ignorable(c)
}

fn continues_word(c: Char) -> Bool {
  if Int(c) < 128 { return begins_word(c) }
  begins_word(c) or unicode.category(c) is :nonspacing_mark or unicode.is_default_ignorable(c)
}

// Text that's pasted from a word processor may end its lines in any of Unicode's ways.
fn count_line_ends(text: Str) -> Int {
  chars = text.replace("\r\n", "\n").char_list()
  chars.count(c => c is '\n'..='\r' | '\u{85}' | '\u{2028}' | '\u{2029}')
}

fn link_for(between: Str) -> Text {
  if between == " " { return " " }
  var link = ""
  for c in between.chars {
    if not is_joiner(c) and not unicode.is_default_ignorable(c) { link.push_char(c) }
  }

  // A dash on a line of its own parts two stories, so it mustn't pass for a name's hyphen. A name
  // that an earlier version saved with a blank line gets this sign too, and saved phrases have it.
  if count_line_ends(between) > 1 { link.add("¶") }
  if link.is_empty() { " " } else { link }
}

// What comes before the text's first word, that word, and what comes after it.
pub fn cut_word(text: Str) -> (Str, Str, Str)? {
  claim terminates
  claim if result is some((_, word, after)) { after.size < word.size + after.size <= text.size }

  (before, from_word) = unicode.split_prefix_where(text, c => not begins_word(c))
  if from_word.is_empty() { return none }
  (word, after) = unicode.split_prefix_where(from_word, continues_word)
  (before, word, after)
}

// The words of a name or a search. Those aren't laid out in lines and pages, so every gap is a
// link.
pub fn split(text: Str) -> List<Word> {
  claim terminates

  var found = List<Word>(), rest = text
  loop {
    (before, word, after) = cut_word(rest) else return found
    end = text.size - after.size
    found.push(Word { text: fold(word), gap: :link(link_for(before)), start: end - word.size, end })
    rest = after
  }
}

fn is_unseen(c: Char) -> Bool { c.is_space() or unicode.is_default_ignorable(c) }

fn has_blank_line(text: Str) -> Bool {
  unicode.split_where(text, c => not is_unseen(c)).any(spaces => count_line_ends(spaces) > 1)
}

// What's left of `after` past a hyphen that's straight after the word. A soft hyphen can't be seen
// within a line, so `cut_word` leaves it in the word.
fn past_hyphen(word: Str, after: Str) -> Str? {
  (hyphens, rest) = unicode.split_prefix_where(after, c => c is '-' | '\u{2010}' | '\u{2011}')
  (_, unseen) = unicode.split_suffix_where(word, unicode.is_default_ignorable)
  is_soft = hyphens.is_empty() and unseen.contains("\u{ad}")
  if is_soft or hyphens.char_count() == 1 { rest } else { none }
}

fn is_break(word: Str, between: Str) -> Bool {
  past_hyphen(word, between) is some(rest)
    and count_line_ends(rest) > 0
    and rest.chars.all(is_unseen)
}

// The gap after a word of an article. `between` has what lies between it and the next, in a piece
// for each page that it touches.
pub fn Gap.after(word: Str, between: [Str]) -> Gap {
  if between is [" "] { return :link(" ") }
  if is_break(word, between.join("\n")) { return :broken }
  if between.any(has_blank_line) { return :blank }
  match between {
    [within_page] => :link(link_for(within_page))
    [foot, head] => {
      // The white space where two pages meet counts as one space.
      (foot_marks, _) = unicode.split_suffix_where(foot, c => c.is_space())
      (_, head_marks) = unicode.split_prefix_where(head, c => c.is_space())
      :link(link_for("{foot_marks} {head_marks}"))
    }
    else => :blank  // A page between them has no words.
  }
}

// Whether the text is one word, with nothing around it.
pub fn is_one(text: Str) -> Bool {
  split(text) is [word] and word.start == 0 and word.end == text.size
}

// The first `count` words, with the gaps between them.
pub spec fn joined(all: [Word], count: Int) -> [u8] {
  decreases max(count, 0)

  word = all.get(count - 1) else return []
  if count == 1 {
    word.text.bytes
  } else {
    joined(all, count - 1) + word.gap.spelling().bytes + word.text.bytes
  }
}

// The phrases that lead up to a name, such as "ysgol", "ysgol y" and "ysgol y graig".
pub fn phrase_steps(name: Str) -> List<Text> {
  claim result.size == split(name).size
  claim every at, step in result { step.bytes == joined(split(name), at + 1) }

  all = split(name)
  var steps = List<Text>()
  for done, word in all {
    invariant steps.size == done and every at, step in steps { step.bytes == joined(all, at + 1) }

    steps.push(
      if steps.last() is some(so_far) {
        so_far + word.gap.spelling() + word.text
      } else {
        word.text
      }
    )
  }

  steps
}

// What a name is matched by. It's empty if the name has no words.
pub fn phrase(name: Str) -> Text {
  claim result.bytes == joined(split(name), split(name).size)

  phrase_steps(name).last() else ""
}
