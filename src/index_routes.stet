// The routes for readers, who don't sign in. Put any logic in reader_replies.stet, where the proof
// about drafts covers it.
import server/http { Anyone, Request }
import server/verbs { Verbs }
import ./entries { Entry, EntryList }
import ./paging
import ./reader_replies { Wanted }
import ./state { database }

pub fn add_routes(edit router: http.Router<Text>) {
  router.read("GET /index", list)
  router.read("GET /index/:id", show)
}

fn list(_: Anyone, request: Request, wanted: Wanted, page: paging.Page) -> EntryList {
  database.read(request, state => reader_replies.list(state, wanted, page))
}

fn show(_: Anyone, request: Request, id: Str) -> Entry {
  database.read(request, state => reader_replies.show(state, id))
}
