// A plain model of what the service finds in an article, and of the index that it prints. It knows
// by heart what each word can be and how the names sort, and shares no code with the service.
import json { Json }

pub type Need = nothing | nasals | no_pairs

// `radicals` are what it can be a mutation of, while the tables have what it `needs`.
pub table Word | written: Str | radicals: [Str]  | needs: Need {
  conwy        | "Conwy"      | []               | :nothing
  nghonwy      | "Nghonwy"    | ["Conwy"]        | :nasals
  chwilog      | "Chwilog"    | []               | :nothing
  ghwilog      | "Ghwilog"    | ["Chwilog"]      | :no_pairs
  heryri       | "hEryri"     | ["Eryri"]        | :nothing
  snowdonia    | "Snowdonia"  | []               | :nothing
  lan          | "Lan"        | ["Glan", "Llan"] | :nothing
  llan         | "Llan"       | []               | :nothing
  brifysgol    | "Brifysgol"  | ["Prifysgol"]    | :nothing
  bangor       | "Bangor"     | []               | :nothing
  fangor       | "Fangor"     | ["Bangor"]       | :nothing
  y            | "Y"          | []               | :nothing
  rhyl         | "Rhyl"       | []               | :nothing
  l            | "L"          | []               | :nothing
  ngho         | "Ngho"       | []               | :nothing
  nwy          | "nwy"        | []               | :nothing
  ban          | "Ban"        | []               | :nothing
  gor          | "gor"        | []               | :nothing
}

// The only pairs that make a word together.
table joined(first: Word, second: Word) -> Word? {
  :l    | :lan => :llan
  :ngho | :nwy => :nghonwy
  :ban  | :gor => :bangor
  _     | _    => none
}

// `is_broken` says that it has a hyphen, and then its line or its page ends.
pub data PlacedWord { word: Word, page: Int, stops_name: Bool, is_broken: Bool }

pub type Slot = conwy | chwilog | eryri | glan | llan | bangor | prifysgol | rhyl

// `see_also` has ids.
pub data ModelHeading is Json {
  name: Text,
  kind: Text = "place",
  qualifier: Text? = none,
  forms: List<Text> = [],
  see_from: List<Text> = [],
  see_also: List<Text> = [],
  mutates: Bool = true,
}

pub fn ModelHeading.names(self) -> List<Text> { [@name] + @forms + @see_from }

// Each heading as it's first written, and as an editor may edit it.
pub fn edition(slot: Slot, is_edited: Bool) -> ModelHeading {
  match (slot, is_edited) {
    (:conwy, _) => ModelHeading { name: "Conwy", mutates: not is_edited }
    (:chwilog, false) => ModelHeading { name: "Chwilog" }
    (:chwilog, true) => ModelHeading { name: "Banc", forms: ["Chwilog", "Bangor Llan Conwy"] }
    (:eryri, false) => ModelHeading { name: "Eryri", see_from: ["Snowdonia"] }
    (:eryri, true) => ModelHeading { name: "Snowdonia", see_from: ["Eryri"] }
    (:glan, false) => ModelHeading { name: "Glan" }
    (:glan, true) => ModelHeading { name: "Glan Conwy" }
    (:llan, false) => ModelHeading { name: "Llan" }
    (:llan, true) => ModelHeading { name: "Bangor", qualifier: "Chwarel", forms: ["Llan"] }
    (:bangor, false) => ModelHeading { name: "Bangor" }
    (:bangor, true) => ModelHeading { name: "Bangor", qualifier: "Cymru" }
    (:prifysgol, false) => ModelHeading { name: "Prifysgol Bangor" }
    (:prifysgol, true) => ModelHeading { name: "Coleg", see_from: ["Prifysgol Bangor"] }
    (:rhyl, false) => ModelHeading { name: "Rhyl" }
    (:rhyl, true) => ModelHeading { name: "Y Rhyl" }
  }
}

pub type Order = welsh | without_exceptions | english

fn names_in(order: Order) -> List<Text> {
  bangors = "Bangor,Bangor (Cymru),Bangor (Chwarel)"
  beginning = match order {
    :welsh => "Banc,{bangors},Coleg,Conwy,Chwilog"
    :without_exceptions => "{bangors},Banc,Coleg,Conwy,Chwilog"
    :english => "Banc,Bangor,Bangor (Chwarel),Bangor (Cymru),Chwilog,Coleg,Conwy"
  }

  rest = "Eryri,Glan,Glan Conwy,Llan,Prifysgol Bangor,Rhyl,Snowdonia,Y Rhyl"
  "{beginning},{rest}".split(',').map(it => copy it)
}

// The words `first..end` could be this heading, by this one of its names.
pub data Mention { first: Int, end: Int, heading: Text, name: Text }

pub fn Mention.covers(self, at: Int) -> Bool { @first <= at < @end }

pub fn Mention.touches_break(self, text: [PlacedWord]) -> Bool {
  (@first > 0 and text[@first - 1].is_broken) or (@end < text.size and text[@end - 1].is_broken)
}

// `name` is what the article called the heading.
pub data ModelCitation { heading: Text, issue: Int, page: Int, name: Text }

// The editors' tables, and their headings by id.
pub data Vocabulary {
  order: Order = :welsh,
  has_nasals: Bool = true,
  headings: Map<Text, ModelHeading> = Map(),
}

fn Vocabulary.meets(self, need: Need) -> Bool {
  match need {
    :nothing => true
    :nasals => @has_nasals
    :no_pairs => @order is :english
  }
}

// Where the name ends, in each way that the text spells it from `at` on.
fn Vocabulary.ends(self, text: [PlacedWord], at: Int, name: [Str], mutates: Bool) -> List<Int> {
  here = text.get(at) else return []
  var ways: List<(Word, Int)> = [(here.word, at + 1)], ends = List<Int>()
  if here.is_broken
      and text.get(at + 1) is some(next)
      and joined(here.word, next.word) is some(whole) {
    ways.push((whole, at + 2))
  }

  for (word, end) in ways {
    may_mutate = mutates and @meets(word.needs)
    if word.written != name[0] and not (may_mutate and word.radicals.has(name[0])) { continue }
    if name.size == 1 {
      ends.push(end)
    } else if not text[end - 1].stops_name {
      ends.extend(@ends(text, end, name[1..], false))
    }
  }

  ends
}

// Tries every name at every word.
pub fn Vocabulary.mentions(self, text: [PlacedWord]) -> List<Mention> {
  var found = List<Mention>()
  for first in 0..text.size {
    for id, heading in @headings {
      for name in heading.names() {
        for end in @ends(text, first, name.words().list(), heading.mutates) {
          found.push(Mention { first, end, heading: id, name })
        }
      }
    }
  }

  found
}

fn ModelHeading.label(self) -> Text {
  if @qualifier is some(qualifier) { "{@name} ({qualifier})" } else { @name }
}

pub fn page_text(pages: [Int]) -> Text {
  var text = ""
  for page in 1..=(pages.max() else 0) {
    if not pages.has(page) { continue }
    if not pages.has(page - 1) {
      text.add(if text.is_empty() { "{page}" } else { ", {page}" })
    } else if not pages.has(page + 1) {
      text.add("–{page}")
    }
  }

  text
}

fn Vocabulary.own_line(self, id: Str, heading: ModelHeading, cited: [ModelCitation]) -> Text {
  var line = heading.label()
  for issue in 1..=2 {
    pages = cited.filter(it => it.heading == id and it.issue == issue).map(it => it.page)
    if not pages.is_empty() { line.add("; {issue}: {page_text(pages)}") }
  }

  for name in names_in(@order) {
    for other in heading.see_also {
      if cited.any(it => it.heading == other) and @headings.get(other)?.label() == some(name) {
        line.add("; see also {name}")
      }
    }
  }

  line
}

pub fn Vocabulary.printed(self, cited: [ModelCitation]) -> List<Text> {
  var lines = List<Text>()
  for name in names_in(@order) {
    for id, heading in @headings {
      own = cited.filter(it => it.heading == id)
      if heading.label() == name and not own.is_empty() {
        lines.push(@own_line(id, heading, cited))
      }

      if heading.see_from.has(name) and own.any(it => it.name == name) {
        lines.push("{name}, see {heading.label()}")
      }
    }
  }

  lines
}
