import ./welsh

fn could_be(word: Str, radical: Str) -> Bool {
  welsh.language().readings(word).any(reading => reading.radical == radical)
}

test "each kind of mutation is undone" {
  expect could_be(each("caerdydd", "gaerdydd", "nghaerdydd", "chaerdydd"), "caerdydd")
  expect could_be(each("wynedd", "ngwynedd"), "gwynedd")
  expect could_be("lanelli", "llanelli") and could_be("hysgol", "ysgol")
  expect welsh.language()
    .readings("mhwllheli")
    .has(Reading { radical: "pwllheli", mutation: "nasal" })
}

test "a word may have several radicals" {
  expect could_be("fangor", each("bangor", "mangor"))
  expect could_be("lan", each("lan", "llan", "glan"))
}

test "half of a pair doesn't mutate, and nothing mutates twice" {
  expect not could_be("ghwilog", "chwilog")
  expect not could_be("dheatr", "theatr")
  expect not could_be("aerdydd", "caerdydd")
}

test "an exception decides what the first letter is" {
  letters =
    Alphabet(json.decode<alphabet.AlphabetTable>(`{"letters":["t","th"],"exceptions":["t|homas"]}`))
  table = json.decode<MutationTable>(`{"mutations":[{"name":"soft","from":"T","to":"D"}]}`)
  expect Language(letters, table).readings("dhomas").map(it => it.radical) == ["dhomas", "thomas"]
  expect Language(letters, table).readings("dheatr").map(it => it.radical) == ["dheatr"]
}

// Folding may give more characters, as ß does, or more bytes, or something that isn't one word.
fn characters_that_fold() -> List<Text> {
  var all = List<Text>()
  for code in 0x80..0x30000 {
    written = "{Char.of(u32(code)) else continue}"
    if words.is_one(written) and words.fold(written) != written { all.push(written) }
  }

  all
}

fn supplied(take table: json.Writer) -> Alphabet {
  Alphabet(json.decode<alphabet.AlphabetTable>(table.finish()))
}

test "the longest spelling of any character is followed, wherever a table may have it" {
  for character in characters_that_fold() {
    written = character.repeat(4)
    folded = words.fold(written)
    with_letter = supplied(json.object().put("letters", [written]))
    expect with_letter.letters_of("{folded}1") == [folded, "1"]

    variants = json.object().put(written, "1")
    with_variant = supplied(json.object().put("letters", ["1"]).object("variants", variants))
    expect with_variant.without_variants(folded) == "1"

    mutation = Mutation { name: "any", from: written, to: written }
    language = Language(with_letter, MutationTable { mutations: [mutation] })
    expect language.readings(folded).has(Reading { radical: folded, mutation: "any" })
  }
}

test "the longest exception of any character is followed" {
  for character in characters_that_fold() {
    beginning = character.repeat(96)

    // Any other is refused, as not being one word.
    if not words.is_one(words.fold(beginning)) { continue }
    table = json.object().put("letters", ["12"]).put("exceptions", ["{beginning}1|2*"])
    expect supplied(table).letters_of(words.fold("{beginning}123")).last_items(3) == ["1", "2", "3"]
  }
}
