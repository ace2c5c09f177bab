// The routes for the team's list of headings.
import codec
import error
import format
import json { Json }
import server/http { Request, Response, SignedIn, Staff }
import server/verbs { Verbs }
import ./headings { Heading }
import ./paging
import ./publishing
import ./state { database }

pub fn add_routes(edit router: http.Router<Text>) {
  router.read("GET /headings", list)
  router.read("GET /headings/:id", show)

  // allow(mass-assignment): every field of a heading is the editor's to set.
  router.write("POST /headings", add)

  // allow(mass-assignment): as above.
  router.write("PUT /headings/:id", replace_heading)
  router.write("DELETE /headings/:id", remove)
}

data HeadingView is Json { id: Text, heading: format.Flat<Heading> }
data HeadingList is Json { headings: List<HeadingView>, next: Text? }

fn view(id: Str, heading: Heading) -> HeadingView {
  HeadingView { id, heading: format.Flat(heading) }
}

fn list(_: SignedIn<Text>, request: Request, wanted: paging.Page) -> HeadingList {
  database.read(request, state => {
    page = state.headings.rows.all()
      .page(wanted.cursor, wanted.limit, (id, heading) => view(id, heading))
    HeadingList { headings: page.items, next: page.next }
  })
}

fn show(_: SignedIn<Text>, id: Str) -> HeadingView {
  view(id, error.found(database.state().headings.rows.get(id)))
}

fn add(editor: Staff<Text>, request: Request, heading: Heading) -> Response {
  // Readers see this id. The store's own ids have a counter, whose gaps would count the drafts.
  id = codec.hex(Random.bytes(12))
  database.write(request, editor, (state, _) => {
    state.headings.save(id, heading)
    http.json_of(201, view(id, heading))
  })
}

fn replace_heading(editor: Staff<Text>, request: Request, id: Str, heading: Heading) -> Response {
  database.write(request, editor, (state, _) => {
    publishing.revise_heading(edit state, id, heading)
    http.json_of(200, view(id, heading))
  })
}

fn remove(editor: Staff<Text>, request: Request, id: Str) -> Response {
  database.write(request, editor, (state, _) => {
    publishing.remove_heading(edit state, id)
    http.empty(204)
  })
}
