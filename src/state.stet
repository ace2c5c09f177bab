// The stored data, and what it means for that to be sound.
part state_rules

import error
import server/saved_state { Tx }
import server/store
import ./access
import ./alphabet { Alphabet, AlphabetTable }
import ./articles { Articles, Status }
import ./headings { Headings }
import ./index { CitationKey, Index, LineKey, own_line }
import ./issues { Issue }
import ./matching { Matcher }
import ./mutations { Language, MutationTable }
import ./standing_choices { StandingChoices }
import ./words

pub type State {
  // These have one row each, under `current`. A plain field would be copied by every change.
  alphabets: store.Table<Text, AlphabetTable> = store.Table(),
  mutation_tables: store.Table<Text, MutationTable> = store.Table(),

  pub headings: Headings = Headings(),
  pub issues: store.Table<Int, Issue> = store.Table(),
  pub articles: Articles = Articles(),
  pub standing_choices: StandingChoices = StandingChoices(),
  pub index: Index = Index(),
}

pub State is store.Tables

pub const database = saved_state.Database<State>.new()

const current = "current"

pub fn State.alphabet(self) -> AlphabetTable? { @alphabets.get(current) }
pub fn State.mutations(self) -> MutationTable? { @mutation_tables.get(current) }

pub fn State.set_alphabet(edit self, alphabet: Alphabet) { @alphabets.put(current, alphabet.table) }
pub fn State.set_mutations(edit self, table: MutationTable) { @mutation_tables.put(current, table) }

// For when something has been released, which can't happen without an alphabet.
pub fn State.alphabet_in_use(self) -> Alphabet {
  table = @alphabet() else panic("there's an alphabet")
  Alphabet(table) catch _ { panic("the table was checked when it was saved") }
}

// Returns none until the editors have supplied both tables.
pub fn State.language(self) -> Language? {
  if not @alphabets.has(current) { return none }
  Language(@alphabet_in_use(), try @mutations())
}

pub fn State.matcher(self) -> Matcher {
  language = @language()
    else fail error.conflict("supply the alphabet and the mutations first", code: "no_tables")
  Matcher(language, @headings)
}

// Whether the index rests on published articles alone, and has no entry that's empty or missing.
pub spec fn State.is_sound(self) -> Bool {
  (every key: CitationKey { @may_cite(key) })
    and (every id: Text { @may_show_title(id) })
    and every line: LineKey { @index.is_right_about(line) }
}

// A title in the index has to be a published article's own.
pub spec fn State.may_show_title(self, id: Text) -> Bool {
  title = @index.article_titles.row(id) else return true
  @articles.rows.row(id) is some(article)
    and article.status is :published
    and article.title == title
}

// A citation needs a page, and a published article in a released issue.
pub spec fn State.may_cite(self, key: CitationKey) -> Bool {
  (_, issue, id) = key
  citation = @index.citations.row(key) else return true
  not citation.pages.is_empty()
    and @articles.rows.row(id) is some(article)
    and article.status is :published
    and article.issue == issue
    and @index.issue_titles.row(issue) is not none
}

// Whether each of a heading's other names that a citation uses has its "see" line.
pub spec fn State.has_see_lines(self, id: Text) -> Bool {
  heading = @headings.rows.row(id) else return true
  every name in heading.see_from {
    if words.phrase(name) returns phrase {
      if @index.has_support((id, phrase)) { @index.has_line((id, phrase)) }
    }
  }
}

// In a sound index, whatever is listed has a page of a published article to turn to.
pub proof fn lines_lead_to_pages(state: State, line: LineKey) {
  require state.is_sound(), state.index.has_line(line)
  claim any key: CitationKey {
    key.0 == line.0
      and state.articles.rows.row(key.2)?.status is some(:published)
      and state.index.citations.row(key) is some(citation)
      and not citation.pages.is_empty()
      and (line.1 == own_line or citation.phrases.has(line.1))
  }
}

pub proof fn new_state_is_sound() { claim State {}.is_sound() }
