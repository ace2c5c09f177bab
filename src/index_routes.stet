// The routes for readers, who don't sign in.
import error
import server/http { Anyone, Request }
import server/verbs { Verbs }
import ./entries { Entry, EntryList }
import ./paging
import ./state { database }

pub fn add_routes(edit router: http.Router<Text>) {
  router.read("GET /index", list)
  router.read("GET /index/:id", show)
}

fn list(_: Anyone, request: Request, wanted: paging.Page) -> EntryList {
  database.read(request, state => entries.list(state.index, wanted.cursor, wanted.limit))
}

// A heading that only drafts mention gets 404, like one that doesn't exist.
fn show(_: Anyone, request: Request, id: Str) -> Entry {
  database.read(request, state => error.found(entries.find(state.index, id)))
}
