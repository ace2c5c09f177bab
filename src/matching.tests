import json
import ./mutations { MutationTable }
import ./headings { Heading, Name }
import ./review { Review }
import ./standing_choices { StandingChoices }
import ./welsh

fn place(name: Name) -> Heading { Heading { name, kind: :place } }

// The texts are pages 1, 2 and so on.
fn scan(known: [Heading], texts: [Str]) -> (Passage, Matches) {
  var list = Headings()
  for heading in known { list.save(heading.name, heading) }
  passage = Passage(List.filled_by(texts.size, at => Page { number: at + 1, text: texts[at] }))
  var matcher = Matcher(welsh.language(), list)
  matches = matcher.matches(passage)
  (passage, matches)
}

// Describes each match as "heading=words@pages".
fn find(known: [Heading], texts: [Str]) -> List<Text> {
  (passage, matches) = scan(known, texts)
  matches.map(it => {
    "{it.heading}={passage.quote(it.first, it.end)}@{passage.pages_of(it.first, it.end)}"
  })
}

// What a release does about this name, if it's the only heading and no editor has chosen.
fn outcome(name: Name, texts: [Text]) -> Text {
  (passage, matches) = scan([place(name)], texts.map(it => it[..]))
  indexed = Review().settled(matches, passage, StandingChoices()) else return "asked"
  if indexed.is_empty() { "missed" } else { "indexed" }
}

test "a heading is found in each mutation, and only as a whole word" {
  expect find([place("Conwy")], ["I Gonwy, yng Nghonwy.", "", "Aberconwy a CHONWY'n"])
    == ["Conwy=Gonwy@[1]", "Conwy=Nghonwy@[1]", "Conwy=CHONWY@[3]"]
}

test "a word is matched to every heading that it could be" {
  expect find([place("Llan"), place("Glan")], ["i Lan"]) == ["Glan=Lan@[1]", "Llan=Lan@[1]"]
  expect find([place("Bangor"), place("Prifysgol Bangor")], ["i Brifysgol Bangor"])
    == ["Prifysgol Bangor=Brifysgol Bangor@[1]", "Bangor=Bangor@[1]"]
}

// This applies the table forward, from each heading, where the service works back from the word.
test "every first letter, under every mutation, finds exactly the headings that it could be" {
  table = json.decode<MutationTable>(welsh.mutations_json()).mutations
  letters = welsh.letters().table.letters.map(letter => "{letter}")
  known = letters.map(letter => place("{letter}an"))
  for written in letters + table.map(it => "{it.to}") {
    sources = letters.filter(
      letter => letter == written or table.any(it => it.from == letter and it.to == written)
    )
    expect find(known, ["{written}an"]).sorted()
      == sources.map(letter => "{letter}an={written}an@[1]").sorted()
  }
}

test "a name of several words may go over the page, but not over a full stop" {
  pont = [place("Pen-y-bont")]
  expect find(pont, ["ym Mhen y\n", "bont"]) == ["Pen-y-bont=Mhen y bont@[1, 2]"]
  expect find(pont, [each("Pen y. Bont", "Pen y pont", "Pen y")]).is_empty()
}

test "a headline doesn't run into its story, where lines end with a carriage return" {
  school = [place("Ysgol Bangor")]
  expect find(school, ["Newyddion yr Ysgol\r\rBangor oedd y lle"]).is_empty()
  expect find(school, ["Ysgol\rBangor"]) == ["Ysgol Bangor=Ysgol\rBangor@[1]"]
}

// What the layout of a column can put between two words.
table Spacing | written: Str {
  space       | " \t\u{a0}"
  line_feed   | "\n"
  return_feed | "\r\n"
  separator   | "\u{2028}"
  form_feed   | "\u{c}"
  new_page    | "|"
}

// Every run of 1 to 4 of them.
fn layouts() -> List<List<Spacing>> {
  var all = List<List<Spacing>>(), longest: List<List<Spacing>> = [[]]
  for _ in 0..4 {
    longest = longest.flat_map(run => Spacing.all.map(next => run + [next]))
    all.extend(longest)
  }

  all
}

// Whether it has two line ends on one page, or a page with no words.
fn has_blank(layout: [Spacing]) -> Bool {
  pages = layout.split_where(it => it is :new_page).list()
  pages.size > 2 or pages.any(page => page.count(it => it is not :space) > 1)
}

fn set_in_pages(before: Str, layout: [Spacing], after: Str) -> List<Text> {
  "{before}{layout.map(it => it.written).join("")}{after}".split('|').map(page => copy page)
}

test "a name runs over any layout that has no blank line or empty page, and over no other" {
  // A name can't get over one by having a blank line, or the sign for one, in its own spelling.
  known = [place("Ysgol Bethel"), Heading { ..place("Ysgol\n\nBethel"), kind: :subject }]
  for layout in layouts() {
    found = find(known, set_in_pages("Ysgol", layout, "Bethel").map(it => it[..]))
    expect (layout, found.size) == (layout, if has_blank(layout) { 0 } else { 1 })
  }
}

test "a mark on a line of its own is a pilcrow, as a blank line is in a name that was saved so" {
  pilcrow = [place(each<Name>("Ysgol ¶ Bethel", "Ysgol\n\nBethel", "Ysgol-\n\nBethel"))]
  for pages in [["Ysgol ¶ Bethel", ""], ["Ysgol\n-\nBethel", ""], ["Ysgol\n-", "-\nBethel"]] {
    expect find(pilcrow, pages).size == 1 and find([place("Ysgol Bethel")], pages).is_empty()
  }

  // The white space where two pages meet isn't counted.
  expect find([place("Ysgol Bethel")], ["Ysgol\n-\n", "\nBethel"]).size == 1
}

test "a hyphen breaks a word in any layout that ends a line or a page" {
  set_time_limit(120s)
  hyphen = each("-", "\u{ad}", "\u{2010}")
  for layout in layouts() {
    is_break = layout.any(it => it is not :space)
    pages = set_in_pages("i Gaer{hyphen}", layout, "narfon")
    expect ["Caernarfon", "Caer", "Narfon"].map(name => outcome(Name(name), pages))
      == if is_break { ["indexed", "asked", "asked"] } else { ["missed", "indexed", "indexed"] }
  }
}

test "a name runs over a break at its own hyphen in any layout, and is on its words' pages alone" {
  for layout in layouts() {
    pages = set_in_pages("Pen-y-", layout, "bont")
    (passage, matches) = scan([place("Pen-y-bont")], pages.map(it => it[..]))
    expected: List<PageNumber> = if pages.size == 1 { [1] } else { [1, PageNumber(pages.size)] }
    expect (layout, matches.map(it => passage.pages_of(it.first, it.end))) == (layout, [expected])
  }
}

test "any white space may follow a break, but a page with anything else on it stops one" {
  for code in 0..=0x3000 {
    c = Char.of(u32(code)) else panic("it's below the surrogates")
    if not c.is_space() { continue }
    expect outcome("Caer", ["Caer-{c}\n{c}", "{c}{c}", "{c}narfon"]) == "asked"
  }

  expect outcome("Caernarfon", ["Caer-", "* * *", "narfon"]) == "missed"
}

test "any pages have the same words apart as together" (texts: List<Text>) {
  passage = Passage(List.filled_by(texts.size, at => Page { number: 1, text: texts[at] }))
  apart = texts.flat_map(text => words.split(text))
  expect passage.words.map(word => word.text) == apart.map(word => word.text)
  expect passage.words.map(word => (word.start, word.end))
    == words.split(passage.text).map(word => (word.start, word.end))
}

test "only a hyphen that's alone between two words is a break" {
  for between in ["\n", " -\n", " \u{ad}\n", "--\n", "–\n", "'\n", ".-\n", "\n-", "-\n'", "-\n("] {
    expect outcome("Caernarfon", ["Caer{between}narfon"]) == "missed"
    expect outcome("Caer", ["Caer{between}narfon"]) == "indexed"
  }

  expect outcome("Caer", [each("Caer-\n", "-\nCaer", "Ca\u{ad}er\nnarfon")]) == "indexed"
}

test "a name is found wherever its words are broken, once each" {
  (first, second) = ("Nghastell".char_list(), "Dŵr".char_list())
  for in_first in 1..first.size {
    for in_second in 1..second.size {
      text = "yng {broken(first, in_first)} {broken(second, in_second)}"
      expect outcome("Castell Dŵr", [text]) == "indexed"
    }
  }

  expect outcome("Llanfairpwll", ["Llan-\nfair-\npwll"]) == "missed"
  expect outcome(each<Name>("Llanfair", "Fair", "Fairpwll"), ["Llan-\nfair-\npwll"]) == "asked"
}

fn broken(word: [Char], at: Int) -> Text {
  "{word[..at].map(c => "{c}").join("")}-\n{word[at..].map(c => "{c}").join("")}"
}

test "other forms are matched, and a heading may be told not to mutate" {
  school = Heading { name: "Ysgol", kind: :subject, forms: ["ysgolion"] }
  expect find([school], ["ein hysgolion"]) == ["Ysgol=hysgolion@[1]"]
  expect find([Heading { ..place("Paris"), mutates: false }], ["Baris Paris"])
    == ["Paris=Paris@[1]"]
}

test "an article with too many matches is refused, and not cut short" {
  expect find([place("Môn")], ["Môn ".repeat(max_matches)]).size == max_matches
  expect find([place("Môn")], ["Môn ".repeat(max_matches + 1)]) fails error.Error {
    status: 409,
    ..,
  }
}

fn passage_of(texts: [Str]) -> Passage { scan([], texts).0 }

fn wording_of(texts: [Str]) -> Text {
  passage = passage_of(texts)
  passage.whole_wording().text
}

test "a wording is the same however its words were broken, spaced or typed" {
  for text in [
    "Ysgol\nBethel",
    "Ysgol-Bethel",
    "Ysgol \u{a0}Be\u{ad}thel",
    "Ysgol Be-\nthel",
    "Ys\u{ad} \r\n gol Be-\nthel",
  ] {
    expect wording_of([text]) == wording_of(["Ysgol Bethel"])
  }

  expect wording_of(["Ysgol", "Be-", "thel"]) == wording_of(["Ysgol Bethel"])
  expect wording_of([each("Mo\u{302}n", "Mo\u{ad}\u{302}n", "Mô-\nn")]) == wording_of(["Môn"])
  expect wording_of(["St. Clears"]) == wording_of(["St.Clears"])
}

test "capitals, accents, mutations and punctuation make another wording" {
  texts = [
    "Tân Du", "tân Du", "TÂN Du", "Tân du", "Tan Du", "Dân Du", "TânDu", "Tân. Du", "Tân, Du",
  ]
  expect Set.of(texts.map(text => wording_of([text]))).size == texts.size
}

test "a wording has nothing from around its words, and is shown with its own hyphens" {
  passage = passage_of(["o'r Ys-\ngol\r\n Tre'r-ddo\u{302}l, ger"])
  expect passage.wording(2, 7).text == "Ysgol Tre r ddôl"
  expect passage.wording_to_show(2, 7) == "Ysgol Tre'r-ddôl"
}
