fn texts(text: Str) -> List<Text> { split(text).map(word => word.text) }

test "hyphens and apostrophes end a word" {
  expect texts("Aeth i’r dre'n Pen-y-bont, 1927!")
    == ["aeth", "i", "r", "dre", "n", "pen", "y", "bont", "1927"]

  expect texts(" … ").is_empty()
}

test "a word is the same however it was typed, but keeps its accents" {
  expect texts("MÔN Mo\u{302}n Mon") == ["môn", "môn", "mon"]
  expect texts("Caer\u{ad}dydd TŶ") == ["caerdydd", "tŷ"]
}

test "a name runs on over spaces and hyphens, but not over punctuation or a blank line" {
  expect phrase(each("Pen-y-bont", "pen y  bont", "Pen\u{a0}y\r\nbont.")) == "pen y bont"
  expect phrase(each("St. Clears", "St.Clears")) == "st.clears"
  expect phrase("Ysgol\n\nBangor") != phrase("Ysgol Bangor")
  expect phrase_steps("Ysgol y Graig") == ["ysgol", "ysgol y", "ysgol y graig"]
}

// Every way that Unicode has to end a line.
const line_ends: List<Text> = [
  "\n",
  "\r\n",
  "\r",
  "\u{b}",
  "\u{c}",
  "\u{85}",
  "\u{2028}",
  "\u{2029}",
]

test "a name runs over the end of a line and never over a blank one, however lines end" {
  (first, padding) = (line_ends[each(0..line_ends.size)], each("", " ", "\t\u{a0}"))
  expect phrase("Ysgol{padding}{first}{padding}Bangor") == "ysgol bangor"
  for second in line_ends {
    between = first + padding + second
    if between != "\r\n" { expect phrase("Ysgol{between}Bangor") != "ysgol bangor" }
  }
}

test "every word is where it says it is" (text: Text) {
  var reached = 0
  for word in split(text) {
    expect reached <= word.start < word.end
    expect not word.text.is_empty() and word.text == fold(text[word.start..word.end])
    reached = word.end
  }
}
