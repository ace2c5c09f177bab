// The editors' table of how a word's first letter can change, as Caerdydd does in "i Gaerdydd".
import json { Json }
import ./alphabet { Alphabet, Spelling }
import ./words

type Name = Text where 1 <= it.char_count() <= 40

type Replacement = Text
  where it.is_empty() or Spelling.of(it) is not none,
    "must be empty, or 1 to 4 characters of a word"

// A word that begins with the letter `from` may begin with `to` instead. `name` is for people.
pub data Mutation is Json { name: Name, from: Spelling, to: Replacement }

type Mutations = List<Mutation> where 1 <= it.size <= 100
pub data MutationTable is Json { mutations: Mutations }

// A word as a dictionary would list it, and the mutation, if any, that leads from it to the text.
pub data Reading { radical: Text, mutation: Text? }

// A mutation as it applies to folded words. Folding may lengthen a Spelling, as ß becomes ss.
data FoldedMutation { name: Text, from: Text, to: Text }

// Both tables, which together say what a written word could be.
pub type Language { pub readonly alphabet: Alphabet, mutations: List<FoldedMutation> }

pub fn Language.new(take alphabet: Alphabet, table: MutationTable) -> Language {
  claim never panics  // Every reader's search begins here, with whatever table was accepted.
  claim result.mutations.size == table.mutations.size
  claim every at, it in table.mutations {
    result.mutations[at].from == words.fold(it.from)
      and result.mutations[at].to == words.fold(it.to)
  }

  mutations = table.mutations.map(it => {
    FoldedMutation { name: it.name, from: words.fold(it.from), to: words.fold(it.to) }
  })

  Language { alphabet, mutations }
}

// Chwilog doesn't begin with c, nor Llanelli with l.
fn begins_with_letters(alphabet: Alphabet, word: Str, beginning: Str) -> Bool {
  var so_far = ""
  for letter in alphabet.letters_of(word) {
    so_far.add(letter)
    if so_far.size >= beginning.size { break }
  }

  so_far == beginning
}

// Whether the word is the reading's radical, or what one of the table's mutations makes of that.
pub spec fn Language.may_read(self, word: [u8], reading: Reading) -> Bool {
  radical = reading.radical
  if reading.mutation is none { return word == radical.bytes }
  any mutation in @mutations {
    reading.mutation == some(mutation.name)
      and mutation.from.bytes.is_prefix_of(radical.bytes)
      and word == mutation.to.bytes + radical.bytes[mutation.from.size..]
      and begins_with_letters(@alphabet, radical, mutation.from) returns _
      and begins_with_letters(@alphabet, radical, mutation.from)
  }
}

// Every way to read a folded word, beginning with the word itself. Most aren't real words, and it's
// for the caller to look them up.
pub fn Language.readings(self, word: Str) -> List<Reading> {
  claim every reading: Reading {
    if @may_read(word.bytes, reading) { result.has(reading) }
  }

  var found: List<Reading> = [Reading { radical: word, mutation: none }]
  for mutation in @mutations {
    rest = word.strip_prefix(mutation.to) else continue
    radical = mutation.from + rest
    if begins_with_letters(@alphabet, radical, mutation.from) {
      found.push(Reading { radical, mutation: mutation.name })
    }
  }

  found
}
