// What alphabetical order is, and the proof that sort keys keep it. Each `compare` is negative if
// its first argument comes first, and 0 for a tie.
part of alphabet

// Digits come first, then the alphabet's own letters, and then the characters that it lacks.
spec fn Alphabet.group_of(self, letter: Text) -> Int {
  if @ranks.has(letter) { 1 } else if letter.size == 1 and '0' <= letter[0] <= '9' { 0 } else { 2 }
}

spec fn Alphabet.compare_letters(self, a: Text, b: Text) -> Int {
  if @ranks.get(a) is some(first) and @ranks.get(b) is some(second) { return first - second }
  if @group_of(a) != @group_of(b) { return @group_of(a) - @group_of(b) }
  if a == b { 0 } else if a < b { -1 } else { 1 }
}

// The first letters that differ decide, and otherwise the shorter word comes first.
spec fn Alphabet.compare_words(self, a: [Text], b: [Text]) -> Int {
  if a.is_empty() or b.is_empty() { return a.size - b.size }
  order = @compare_letters(a[0], b[0])
  if order != 0 { order } else { @compare_words(a[1..], b[1..]) }
}

// Names go word by word in the same way.
spec fn Alphabet.compare_names(self, a: [List<Text>], b: [List<Text>]) -> Int {
  if a.is_empty() or b.is_empty() { return a.size - b.size }
  order = @compare_words(a[0], b[0])
  if order != 0 { order } else { @compare_names(a[1..], b[1..]) }
}

// Whether this is the sort key of a line with this name, whose ties go by `then`.
pub spec fn Alphabet.is_key_for(self, key: [u8], name: [List<Text>], then: [List<Text>]) -> Bool {
  @is_name(name) and @is_name(then) and (@name_bytes(name) + @name_bytes(then)).is_prefix_of(key)
}

pub spec data Keyed { key: List<u8>, name: List<List<Text>>, then: List<List<Text>> }

// The line whose name comes first has the lesser key. If the names tie, `then` decides.
pub proof fn keys_keep_order(alphabet: Alphabet, a: Keyed, b: Keyed) {
  require alphabet.is_key_for(a.key, a.name, a.then), alphabet.is_key_for(b.key, b.name, b.then)

  spec order = alphabet.compare_names(a.name, b.name)
  claim if order < 0 or (order == 0 and alphabet.compare_names(a.then, b.then) < 0) {
    a.key.less(b.key)
  }

  (name_a, then_a) = (alphabet.name_bytes(a.name), alphabet.name_bytes(a.then))
  (name_b, then_b) = (alphabet.name_bytes(b.name), alphabet.name_bytes(b.then))
  names_keep_order(alphabet, a.name, b.name)
  names_keep_order(alphabet, a.then, b.then)  // in case the names tie
  joined_keys(name_a, name_b, then_a, then_b)
  ahead_is_less(name_a + then_a, name_b + then_b, a.key, b.key)
}

// A letter is one of the alphabet's, or else a single character.
spec fn Alphabet.is_letter(self, letter: Text) -> Bool {
  @ranks.has(letter) or (letter.size > 0 and letter.size == utf8_width(letter[0]))
}

spec fn Alphabet.is_word(self, word: [Text]) -> Bool {
  every letter in word { @is_letter(letter) }
}

spec fn Alphabet.is_name(self, name: [List<Text>]) -> Bool {
  every word in name { @is_word(word) }
}

spec fn Alphabet.letter_bytes(self, letter: Text) -> [u8] {
  if @ranks.get(letter) is some(rank) { return utf8_of(first_letter_code + rank) }
  if @group_of(letter) == 0 { letter.bytes } else { utf8_of(Int(unlisted)) + letter.bytes }
}

spec fn Alphabet.word_bytes(self, word: [Text]) -> [u8] {
  word.flat_map(letter => @letter_bytes(letter)) + [' ']
}

spec fn Alphabet.name_bytes(self, name: [List<Text>]) -> [u8] {
  name.flat_map(word => @word_bytes(word)) + [end_of_name]
}

// Whether keys that begin with `a` and `b` are in this order, whatever follows.
spec fn keeps_order(order: Int, a: [u8], b: [u8]) -> Bool {
  (order != 0 or a == b) and (order >= 0 or is_ahead(a, b))
}

// Whether `a` is less than `b` at a byte that both of them have.
spec fn is_ahead(a: [u8], b: [u8]) -> Bool {
  if a.is_empty() or b.is_empty() { return false }
  if a[0] != b[0] { a[0] < b[0] } else { is_ahead(a[1..], b[1..]) }
}

proof fn ahead_is_less(a: [u8], b: [u8], key_a: [u8], key_b: [u8]) {
  require a.is_prefix_of(key_a), b.is_prefix_of(key_b)
  claim if is_ahead(a, b) { key_a.less(key_b) }

  if a.size > 0 and b.size > 0 { ahead_is_less(a[1..], b[1..], key_a[1..], key_b[1..]) }
}

proof fn joined_keys(a: [u8], b: [u8], after_a: [u8], after_b: [u8]) {
  claim if is_ahead(a, b) or (a == b and is_ahead(after_a, after_b)) {
    is_ahead(a + after_a, b + after_b)
  }

  if a.size > 0 and b.size > 0 { joined_keys(a[1..], b[1..], after_a, after_b) }
}

proof fn letters_keep_order(alphabet: Alphabet, a: Text, b: Text) {
  require alphabet.is_letter(a), alphabet.is_letter(b)
  claim keeps_order(
    alphabet.compare_letters(a, b),
    alphabet.letter_bytes(a),
    alphabet.letter_bytes(b),
  )
}

proof fn word_begins(alphabet: Alphabet, word: [Text]) {
  require alphabet.is_word(word)
  claim if word.is_empty() {
    alphabet.word_bytes(word) == [' ']
  } else {
    alphabet.word_bytes(word) == alphabet.letter_bytes(word[0]) + alphabet.word_bytes(word[1..])
      and alphabet.word_bytes(word)[0] > ' '
  }
}

proof fn words_keep_order(alphabet: Alphabet, a: [Text], b: [Text]) {
  require alphabet.is_word(a), alphabet.is_word(b)
  claim keeps_order(alphabet.compare_words(a, b), alphabet.word_bytes(a), alphabet.word_bytes(b))

  word_begins(alphabet, a)
  word_begins(alphabet, b)  // If `a` has ended, its space is less than any letter here.
  if a.size > 0 and b.size > 0 {
    letters_keep_order(alphabet, a[0], b[0])
    words_keep_order(alphabet, a[1..], b[1..])
    joined_keys(
      alphabet.letter_bytes(a[0]),
      alphabet.letter_bytes(b[0]),
      alphabet.word_bytes(a[1..]),
      alphabet.word_bytes(b[1..]),
    )
  }
}

proof fn name_begins(alphabet: Alphabet, name: [List<Text>]) {
  require alphabet.is_name(name)
  claim if name.is_empty() {
    alphabet.name_bytes(name) == [end_of_name]
  } else {
    alphabet.name_bytes(name) == alphabet.word_bytes(name[0]) + alphabet.name_bytes(name[1..])
      and alphabet.name_bytes(name)[0] > end_of_name
  }

  if name.size > 0 { word_begins(alphabet, name[0]) }
}

proof fn names_keep_order(alphabet: Alphabet, a: [List<Text>], b: [List<Text>]) {
  require alphabet.is_name(a), alphabet.is_name(b)
  claim keeps_order(alphabet.compare_names(a, b), alphabet.name_bytes(a), alphabet.name_bytes(b))

  name_begins(alphabet, a)
  name_begins(alphabet, b)  // If `a` has ended, its last byte is less than any word here.
  if a.size > 0 and b.size > 0 {
    words_keep_order(alphabet, a[0], b[0])
    names_keep_order(alphabet, a[1..], b[1..])
    joined_keys(
      alphabet.word_bytes(a[0]),
      alphabet.word_bytes(b[0]),
      alphabet.name_bytes(a[1..]),
      alphabet.name_bytes(b[1..]),
    )
  }
}
