// The sample tables, for other tests to use.
import json
import ./alphabet { Alphabet, AlphabetTable }

const alphabet_file: [u8] = embed "../tables/alphabet.json"

pub fn alphabet_json() -> Text { alphabet_file.utf8_lossy() }
pub fn letters() -> Alphabet { Alphabet(json.decode<AlphabetTable>(alphabet_file)) }
