// The editors' headings. These are private to the team, since one may have been made for a draft.
import error
import json { Json }
import server/store
import ./words { Word }

// Headings and their `see_from` names, together. A new alphabet sorts them all in one change.
const max_lines = 25_000

pub type Kind = place | subject
pub Kind is Json

pub type Name = Text
  where it.char_count() <= 100 and not words.split(it).is_empty(),
    "must have a word, and at most 100 characters"

type Names = List<Name> where it.size <= 20
type HeadingIds = List<Text> where it.size <= 20

// - `qualifier` tells headings of one name apart, as in Llanfair (Môn). It isn't matched.
// - `forms` are other ways that articles write it, such as a plural. Readers never see them.
// - `see_from` are other names, which are matched too, and get a "see" line in the index.
// - `mutates` is false for a name that never changes its first letter.
pub data Heading is Json {
  name: Name,
  kind: Kind,
  qualifier: Name? = none,
  forms: Names = [],
  see_from: Names = [],
  see_also: HeadingIds = [],
  mutates: Bool = true,
}

pub spec fn Heading.is_called(self, name: Text) -> Bool {
  @name == name or (any form in @forms { form == name }) or any other in @see_from { other == name }
}

fn Heading.names(self) -> List<Text> {
  claim every name: Text { @is_called(name) == result.has(name) }

  var all: List<Text> = [@name]
  for name in @forms + @see_from { all.push(name) }
  all
}

// Whether one of its names is matched as this phrase.
pub spec fn Heading.answers_to(self, phrase: Text) -> Bool {
  any name: Text {
    @is_called(name) and words.phrase(name) returns _ and words.phrase(name) == phrase
  }
}

// Those of its names that the edited heading no longer has, as a name, a form or a "see" name.
pub fn Heading.names_lost_in(self, edited: Heading) -> List<Text> {
  claim every name: Text {
    result.has(name) == (@is_called(name) and not edited.answers_to(words.phrase(name)))
  }

  kept = edited.names().map(name => words.phrase(name))
  @names().filter(name => not kept.has(words.phrase(name)))
}

data HeadingIndexes {
  identity: store.Index<(Text, Text, Text)>,
  phrase: store.Index<Text>,
  phrase_step: store.Index<Text>,
  see_also: store.Index<Text>,
  lines: store.Index<Text>,
}

// Whether a heading can be found by this name, and by each run of its first words.
spec fn HeadingIndexes.has_keys(self, name: [Word]) -> Bool {
  every key: Text {
    (key.bytes != words.joined(name, name.size) or @phrase.has(key))
      and every count in 1..=name.size {
        key.bytes != words.joined(name, count) or @phrase_step.has(key)
      }
  }
}

fn HeadingIndexes.add_name(edit self, name: Text) {
  claim @has_keys(words.split(name))
  claim every key: Text {
    if (old self).phrase.has(key) { @phrase.has(key) }
  }

  claim every key: Text {
    if (old self).phrase_step.has(key) { @phrase_step.has(key) }
  }

  @phrase.add(words.phrase(name))
  steps = words.phrase_steps(name)
  for at, step in steps {
    invariant every done in 0..at { @phrase_step.has(steps[done]) }

    @phrase_step.add(step)
  }
}

HeadingIndexes is store.Indexes<Text, Heading> {
  fn add_keys(edit self, _id: Text, heading: Heading) {
    claim every name: Text {
      if heading.is_called(name) { @has_keys(words.split(name)) }
    }

    qualifier = words.phrase(heading.qualifier else "")
    @identity.add_unique((words.phrase(heading.name), qualifier, heading.kind.name))
    @lines.add_amount("all", 1 + heading.see_from.size)
    for id in heading.see_also { @see_also.add(id) }
    names = heading.names()
    for at, name in names {
      invariant every done in 0..at { @has_keys(words.split(names[done])) }

      @add_name(name)
    }
  }
}

pub type Headings {
  pub readonly rows: store.Table<Text, Heading, store.InMemory, HeadingIndexes> = store.Table(),
}

pub Headings is store.Tables

pub fn Headings.new() -> Headings { Headings {} }

// Adds a heading, or replaces it.
pub fn Headings.save(edit self, id: Str, heading: Heading) {
  phrases = heading.names().map(name => words.phrase(name))
  if Set.of(phrases).size < phrases.size {
    fail error.bad_request("name, forms and see_from must all be different")
  }

  if Set.of(heading.see_also).size < heading.see_also.size
      or heading.see_also.any(other => other == id or not @rows.has(other)) {
    fail error.with_field(
      error.bad_request("must be the ids of other headings, once each"),
      "see_also",
    )
  }

  if @rows.has_conflict(id, heading) {
    fail error.conflict("another heading has this name, so add a qualifier", code: "same_heading")
  }

  @rows.put(id, heading)
  if @rows.sum_by(it => it.lines, "all") > max_lines {
    fail error.conflict(
      "there can be {max_lines} headings and see_from names",
      code: "too_many_headings",
    )
  }
}

// Removes a heading, and every other heading's reference to it.
pub fn Headings.remove(edit self, id: Str) {
  for other in @rows.all_with_key(it => it.see_also, id).keys() {
    _ = @rows.update(other, heading => heading.see_also.retain(target => target != id))
  }

  @rows.remove(id)
}

// One of a heading's names, forms or "see" names, and its words.
pub data Naming { id: Text, heading: Heading, name: Text, words: List<Word> }

pub spec fn Headings.has_naming(self, naming: Naming) -> Bool {
  @rows.row(naming.id) == some(naming.heading)
    and naming.heading.is_called(naming.name)
    and words.split(naming.name) returns _
    and words.split(naming.name) == naming.words
    and naming.words.size > 0
}

// Whether these include every heading that the phrase names.
pub spec fn Headings.are_all_owners(self, phrase: [u8], owners: [Owner]) -> Bool {
  every naming: Naming {
    if @has_naming(naming) and words.joined(naming.words, naming.words.size) == phrase {
      any owner in owners {
        owner.id == naming.id and owner.mutates == naming.heading.mutates
      }
    }
  }
}

// A heading that a phrase names.
pub data Owner { id: Text, mutates: Bool }

pub fn Headings.owners_of(self, phrase: Str) -> List<Owner> {
  claim @are_all_owners(phrase.bytes, result)

  @rows
    .all_with_key(it => it.phrase, phrase)
    .to_list()
    .map(((id, heading)) => { Owner { id, mutates: heading.mutates } })
}

// Whether some heading has a name whose first words, or all of them, are this phrase.
pub fn Headings.has_name_beginning(self, phrase: Str) -> Bool {
  claim every naming: Naming {
    every count in 1..=naming.words.size {
      if @has_naming(naming) and words.joined(naming.words, count) == phrase.bytes { result }
    }
  }

  @rows.count_by(it => it.phrase_step, phrase) > 0
}
