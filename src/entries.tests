import random
import ./alphabet { Alphabet, AlphabetTable }
import ./headings { Heading }
import ./index { Citation }
import ./mutations { Language, MutationTable }
import ./welsh

// `sorts_as` is a letter of the alphabet, a digit, or a character that the alphabet lacks. No two
// of these make a pair when they're written together.
table Sign    | written: Str | sorts_as: Str {
  a           | "a"          | "a"
  capital_a   | "A"          | "a"
  a_with_roof | "â"          | "a"
  c           | "c"          | "c"
  ch          | "Ch"         | "ch"
  d           | "d"          | "d"
  one         | "1"          | "1"
  nine        | "9"          | "9"
  b           | "b"          | "b"
  omega       | "ω"          | "ω"
}

type DrawnWord = (Sign, Sign?, Sign?)
type DrawnName = (DrawnWord, DrawnWord?)

fn signs(name: DrawnName) -> List<List<Sign>> {
  [some(name.0), name.1]
    .filter_map(word => word)
    .map(word => [some(word.0), word.1, word.2].filter_map(sign => sign))
}

fn written(name: DrawnName, gap: Str) -> Text {
  signs(name).map(word => word.map(sign => sign.written).join("")).join(gap)
}

fn shuffled_letters(seed: u64) -> List<Text> {
  var letters: List<Text> = ["a", "c", "ch", "d"], rng = random.new(seed)
  rng.shuffle(edit letters)
  letters
}

fn places(name: DrawnName, letters: [Text]) -> List<List<Int>> {
  order = "1 9 {letters.join(" ")} b ω"
  signs(name).map(word => {
    word.map(sign => order.words().list().find(sign.sorts_as) else panic("it's listed"))
  })
}

// The ids of the headings, from all the pages.
fn read_through(index: Index, letters: Alphabet, letter: Text?) -> List<Text> {
  language = Language(letters, json.decode<MutationTable>(welsh.mutations_json()))
  var ids = List<Text>(), cursor = ""
  loop {
    page = list(index, Search(language, "", letter, none), cursor, 2)
    for found in page.entries {
      if found is :heading(heading) { ids.push(heading.id) }
    }

    cursor = page.next else return ids
  }
}

type FewNames = List<DrawnName> where it.size <= 5

// Each name comes with every qualifier and with none, so that many are equal.
test "entries go word by word and then by qualifier, in any alphabet" (
  names: FewNames,
  qualifiers: FewNames,
  seed: u64,
) {
  letters = shuffled_letters(seed)
  table = json.object().put("letters", letters).object("variants", json.object().put("â", "a"))
  supplied = Alphabet(json.decode<AlphabetTable>(table.finish()))
  var index = Index(), wanted = Map<Text, (List<List<Int>>, List<List<Int>>)>()
  index.set_issue_title(1, "Ionawr")
  for at, name in names {
    for which in 0..=qualifiers.size {
      (id, qualifier) = ("{wanted.size}", qualifiers.get(which))
      heading = Heading {
        name: written(name, if at % 2 == 0 { " " } else { "-" }),
        kind: :place,
        qualifier: qualifier.map(it => headings.Name(written(it, " "))),
      }

      _ = index.cite(1, id, Map.of_pairs([(id, Citation { pages: [1] })]))
      index.relist(id, heading, supplied)
      wanted[id] = (places(name, letters), qualifier.map(it => places(it, letters)) else [])
    }
  }

  listed = read_through(index, supplied, none)
  expect listed.sorted() == wanted.keys().sorted()
  expect listed.map(id => wanted.get(id) else panic("it was added")).is_sorted()
  for rank, letter in letters {
    expect read_through(index, supplied, letter)
      == listed.filter(id => wanted.get(id) is some((name, _)) and name[0][0] == 2 + rank)
  }
}
