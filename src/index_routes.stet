// The routes for readers, who don't sign in.
import error
import server/http { Anyone, Request }
import server/verbs { Verbs }
import ./entries { Entry, EntryList }
import ./headings { Kind }
import ./paging
import ./search { Search }
import ./state { database }

pub fn add_routes(edit router: http.Router<Text>) {
  router.read("GET /index", list)
  router.read("GET /index/:id", show)
}

type SearchText = Text where it.char_count() <= 200
data Wanted is http.Query { q: SearchText = "", letter: Text?, kind: Kind? }

fn list(_: Anyone, request: Request, wanted: Wanted, page: paging.Page) -> EntryList {
  database.read(request, state => {
    // Nothing can be released without the tables.
    language = state.language() else return EntryList { entries: [], next: none }
    search = Search(language, wanted.q, wanted.letter, wanted.kind)
    entries.list(state.index, search, page.cursor, page.limit)
  })
}

// A heading that only drafts mention gets 404, like one that doesn't exist.
fn show(_: Anyone, request: Request, id: Str) -> Entry {
  database.read(request, state => error.found(entries.find(state.index, id)))
}
