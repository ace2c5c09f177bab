// What a reader is sent, and the proof that it doesn't depend on the team's unpublished work.
import error
import server/http
import server/store
import ./articles { Articles }
import ./entries { Entry, EntryList }
import ./headings { Headings, Kind }
import ./issues { Issue }
import ./paging
import ./search { Search }
import ./standing_choices { StandingChoices }
import ./state { State }

type SearchText = Text where it.char_count() <= 200
pub data Wanted is http.Query { q: SearchText = "", letter: Text?, kind: Kind? }

pub fn list(state: State, wanted: Wanted, page: paging.Page) -> EntryList {
  // Nothing can be released without the tables.
  language = state.language() else return EntryList { entries: [], next: none }
  search = Search(language, wanted.q, wanted.letter, wanted.kind)
  entries.list(state.index, search, page.cursor, page.limit)
}

// A heading that only drafts mention gets 404, like one that doesn't exist.
pub fn show(state: State, id: Str) -> Entry { error.found(entries.find(state.index, id)) }

// Every route in index_routes.stet. Add a case for each new one.
pub type Get = list(Wanted, paging.Page) | show(Text)

type Outcome = listed(EntryList) | shown(Entry) | failed(error.Error)

fn outcome_of(state: State, get: Get) -> Outcome {
  match get {
    :list(wanted, page) => :listed(list(state, wanted, page) catch e { return :failed(e) })
    :show(id) => :shown(show(state, id) catch e { return :failed(e) })
  }
}

// A reader gets the same reply or error, whatever articles, choices, headings and issues the team
// has. Only the index and the two tables count. Nothing has to call this.
pub fn hides_the_teams_work(
  edit state: State,
  get: Get,
  take articles: Articles,
  take standing_choices: StandingChoices,
  take headings: Headings,
  take issues: store.Table<Int, Issue>,
) -> ProofOnly<Bool> fails nothing {
  claim result

  before = outcome_of(state, get)
  (state.articles, state.headings, state.issues) = (articles, headings, issues)
  state.standing_choices = standing_choices
  after = outcome_of(state, get)
  proof_only(identical(before, after))
}
