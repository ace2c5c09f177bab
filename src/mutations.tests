import ./welsh

fn could_be(word: Str, radical: Str) -> Bool {
  welsh.language().readings(word).any(reading => reading.radical == radical)
}

test "each kind of mutation is undone" {
  expect could_be(each("caerdydd", "gaerdydd", "nghaerdydd", "chaerdydd"), "caerdydd")
  expect could_be(each("wynedd", "ngwynedd"), "gwynedd")
  expect could_be("lanelli", "llanelli") and could_be("hysgol", "ysgol")
  expect welsh.language()
    .readings("mhwllheli")
    .has(Reading { radical: "pwllheli", mutation: "nasal" })
}

test "a word may have several radicals" {
  expect could_be("fangor", each("bangor", "mangor"))
  expect could_be("lan", each("lan", "llan", "glan"))
}

test "half of a pair doesn't mutate, and nothing mutates twice" {
  expect not could_be("ghwilog", "chwilog")
  expect not could_be("dheatr", "theatr")
  expect not could_be("aerdydd", "caerdydd")
}

test "an exception decides what the first letter is" {
  letters =
    Alphabet(json.decode<alphabet.AlphabetTable>(`{"letters":["t","th"],"exceptions":["t|homas"]}`))
  table = json.decode<MutationTable>(`{"mutations":[{"name":"soft","from":"T","to":"D"}]}`)
  expect Language(letters, table).readings("dhomas").map(it => it.radical) == ["dhomas", "thomas"]
  expect Language(letters, table).readings("dheatr").map(it => it.radical) == ["dheatr"]
}
