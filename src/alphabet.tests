import random
import ./welsh

fn Alphabet.spell(self, word: Str) -> Text { @letters_of(word).join(".") }

fn from_json(text: Str) -> Alphabet { Alphabet(json.decode<AlphabetTable>(text)) }

test "a pair is one letter, unless an exception divides it" {
  cymraeg = welsh.letters()
  expect cymraeg.spell("llanddwyn") == "ll.a.n.dd.w.y.n"
  expect cymraeg.spell("angor") == "a.ng.o.r"
  expect cymraeg.spell("bangor") == "b.a.n.g.o.r"
  expect cymraeg.spell("bangorian") == "b.a.ng.o.r.i.a.n"
  expect cymraeg.spell("llangollen") == "ll.a.n.g.o.ll.e.n"
}

test "the most exact exception wins" {
  small = from_json(`{"letters":["n","g","ng"],"exceptions":["n|g*","ngn|g*","ngngn","g|n*"]}`)
  expect small.spell("ngg") == "n.g.g"
  expect small.spell("ngngg") == "ng.n.g.g"
  expect small.spell("ngngn") == "ng.ng.n"
  expect small.spell("gng") == "g.ng"
}

test "names sort as in a Welsh dictionary" {
  names = [
    "1927", "Angor", "Ail", "Anaf", "Banc", "Bangor", "Banhadlen", "Cwm", "Chwilog", "Dyffryn",
    "Ddôl", "Fron", "Ffair", "Gwynedd", "Ngwynedd", "Harlech", "Lôn", "Lwyd", "Llanfair",
    "Llangollen", "Llanhari", "Môn", "Mostyn", "Pen-y-bont", "Penarth", "Ruthun", "Rhyl",
    "Tŷ Mawr", "Tywyn", "Theatr", "Ysgol", "Ørsted",
  ]

  cymraeg = welsh.letters()
  expect names.reversed().sorted_by(name => cymraeg.sort_key(name)) == names
}

test "a table that could be read in two ways is refused" {
  table = each(
    `{"letters":["a","A"]}`,
    `{"letters":["a"],"variants":{"a":"a"}}`,
    `{"letters":["a"],"variants":{"â":"e"}}`,
    `{"letters":["a"],"variants":{"":"a"}}`,
    `{"letters":["a"],"exceptions":["a|aa","aa|a"]}`,
    `{"letters":["a"],"exceptions":["a||a"]}`,
    `{"letters":["a"],"exceptions":["a a"]}`,
    `{"letters":["a"],"exceptions":["*"]}`,
  )

  expect from_json(table) fails error.Error { status: 400, .. }
}

type Letter = a | n | g | ng | h
type Spelled = List<Letter> where 1 <= it.size <= 8

fn written(word: Spelled) -> Text { word.map(letter => letter.name).join("") }

// This starts from the letters that the editor means, and writes them out as exceptions.
test "two words sort by their letters, in any alphabet" (
  first: Spelled,
  second: Spelled,
  seed: u64,
) {
  if written(first) == written(second) { return }
  var order = copy Letter.all[..], rng = random.new(seed)
  rng.shuffle(edit order)
  exceptions = [first, second].map(word => {
    var marked = ""
    for at, letter in word {
      if at > 0 and word[at - 1] is :n and letter is :g { marked.add("|") }
      marked.add(letter.name)
    }

    marked
  })

  supplied = from_json(
    json.object().put("letters", order.map(it => it.name)).put("exceptions", exceptions).finish()
  )
  places =
    [first, second].map(word => word.map(letter => order.find(letter) else panic("it's listed")))
  expect (supplied.sort_key(written(first)) < supplied.sort_key(written(second)))
    == (places[0] < places[1])
}

// Every text of up to this many of the pieces.
fn texts_of(pieces: [Str], most: Int) -> List<Text> {
  if most == 0 { return [""] }
  var all: List<Text> = [""]
  for rest in texts_of(pieces, most - 1) {
    for piece in pieces { all.push(piece + rest) }
  }

  all
}

// Writes the best exception's bars into the word, and then joins each "ng" that has no bar in it.
fn plain_spelling(word: Str, exceptions: [Text]) -> Text {
  best = exceptions
    .filter(it => {
      (beginning, star) = it.replace("|", "").cut('*')
      word == beginning or (star is not none and word.starts_with(beginning))
    })
    .max_by(it => (not it.ends_with("*"), it.replace("|", "").size))
  start = (best else "").replace("*", "")
  marked = (start + word[start.replace("|", "").size..]).replace("ng", "ŋ").replace("|", "")
  marked.char_list().map(it => "{it}").join(".").replace("ŋ", "ng")
}

test "every short word is divided as any two exceptions say" {
  marked = texts_of(["n", "g", "|g"], 3).map(rest => "n{rest}")
  all = marked + marked.map(it => "{it}*")
  short_words = texts_of(["n", "g"], 4).map(rest => "n{rest}")
  for at, first in all {
    for second in all[..at] {
      if first.replace("|", "") == second.replace("|", "") { continue }
      table = json.object().put("letters", ["n", "g", "ng"]).put("exceptions", [first, second])
      supplied = from_json(table.finish())
      for word in short_words {
        expect supplied.spell(word) == plain_spelling(word, [first, second])
      }
    }
  }
}

test "dividing a word loses none of it" (text: Text) {
  cymraeg = welsh.letters()
  for word in words.split("llan{text} ban{text}") {
    expect cymraeg.letters_of(word.text).join("") == word.text
  }
}
