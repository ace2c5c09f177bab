import json
import unicode
import ./alphabet { Alphabet, AlphabetTable }
import ./headings { Heading, Name }
import ./index { Citation, Index }
import ./mutations { MutationTable }
import ./welsh

// How many of this heading's lines a search finds.
fn count_found(language: Language, heading: Heading, typed: Str) -> Int {
  var index = Index()
  phrases = heading.see_from.map(name => words.phrase(name))
  _ = index.cite(1, "article", Map.of_pairs([("id", Citation { pages: [1], phrases })]))
  index.relist("id", heading, language.alphabet)
  search = Search(language, typed, none, none)
  index.lines.all().values().count(line => search.finds(line))
}

fn finds(language: Language, name: Text, typed: Str) -> Bool {
  count_found(language, Heading { name: Name(name), kind: :place }, typed) == 1
}

// Each Latin letter that Unicode writes as one of a to z with accents, and some with a stroke.
fn accented_letters() -> List<(Text, Text)> {
  var pairs: List<(Text, Text)> = [("ø", "o"), ("Ł", "l"), ("đ", "d"), ("q\u{303}", "q")]
  for code in 0xc0..0x2000 {
    c = Char.of(u32(code)) else continue
    base = unicode.nfd("{c}").char_list()[0].lower_ascii()
    if base is 'a'..='z' { pairs.push(("{c}", "{base}")) }
  }

  pairs
}

// The sample, one with no accents, one where they're letters, and one where they're other letters.
fn language_with(which: Int) -> Language {
  tables = [
    welsh.alphabet_json(),
    `{"letters":["c","g"]}`,
    `{"letters":["c","g","a","ã","ñ","ö"]}`,
    `{"letters":["c","g","e","y"],"variants":{"ä":"e","ü":"y","k":"c"}}`,
  ]

  Language(
    Alphabet(json.decode<AlphabetTable>(tables[which])),
    json.decode<MutationTable>(welsh.mutations_json()),
  )
}

test "a search ignores every accent, in the name or as typed, whatever the alphabet lists" {
  set_time_limit(120s)
  language = language_with(each(0..4))
  for (accented, bare) in accented_letters() {
    for (shown, typed) in [(accented, bare), (bare, accented), (accented, accented)] {
      expect finds(language, "Ynys Co{shown}o", "co{typed}")
      expect finds(language, "Ynys Co{shown}o", "Go{typed}o")
      expect not finds(language, "Ynys Co{shown}o", "co{typed}i")
    }
  }
}

test "so it does in a qualifier, a see line and a letter that mutates" {
  language = language_with(each(0..4))
  heading = Heading { name: "Bala", kind: :place, qualifier: "Mälmö", see_from: ["Ñandü"] }
  expect count_found(language, heading, each("malmo bala", "nandu")) == 1
  expect finds(language, "Ćao", each("gao", "ǵão"))
}

test "a variant still stands for its letter" {
  expect finds(language_with(3), "Kräków", each("crecow", "creców", "krakow"))
}
