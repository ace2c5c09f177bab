// The sample tables, for other tests to use.
import json
import ./alphabet { Alphabet, AlphabetTable }
import ./mutations { Language, MutationTable }

const alphabet_file: [u8] = embed "../tables/alphabet.json"
const mutations_file: [u8] = embed "../tables/mutations.json"

pub fn alphabet_json() -> Text { alphabet_file.utf8_lossy() }
pub fn mutations_json() -> Text { mutations_file.utf8_lossy() }
pub fn letters() -> Alphabet { Alphabet(json.decode<AlphabetTable>(alphabet_file)) }

pub fn language() -> Language {
  Language(letters(), json.decode<MutationTable>(mutations_file))
}
