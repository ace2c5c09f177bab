// The routes for the team's list of headings.
import codec
import error
import format
import json { Json }
import server/http { Request, Response, SignedIn, Staff }
import server/verbs { Verbs }
import ./headings { Heading }
import ./labels
import ./paging
import ./publishing { NameInUse, NamesInUse }
import ./state { database }

pub fn add_routes(edit router: http.Router<Text>) {
  router.read("GET /headings", list)
  router.read("GET /headings/:id", show)

  // allow(mass-assignment): every field of a heading is the editor's to set.
  router.write("POST /headings", add)

  // allow(mass-assignment): as above.
  router.write("PUT /headings/:id", replace_heading)
  router.write("DELETE /headings/:id", remove)
}

data HeadingView is Json { id: Text, heading: format.Flat<Heading> }
data HeadingList is Json { headings: List<HeadingView>, next: Text? }

fn view(id: Str, heading: Heading) -> HeadingView {
  HeadingView { id, heading: format.Flat(heading) }
}

fn list(_: SignedIn<Text>, request: Request, wanted: paging.Page) -> HeadingList {
  database.read(request, state => {
    page = state.headings.rows.all()
      .page(wanted.cursor, wanted.limit, (id, heading) => view(id, heading))
    HeadingList { headings: page.items, next: page.next }
  })
}

fn show(_: SignedIn<Text>, id: Str) -> HeadingView {
  view(id, error.found(database.state().headings.rows.get(id)))
}

fn check_names(heading: Heading) {
  labels.check_no_controls("name", heading.name)
  if heading.qualifier is some(qualifier) { labels.check_no_controls("qualifier", qualifier) }
  for at, form in heading.forms { labels.check_no_controls("forms[{at}]", form) }
  for at, name in heading.see_from { labels.check_no_controls("see_from[{at}]", name) }
}

fn add(editor: Staff<Text>, request: Request, heading: Heading) -> Response {
  check_names(heading)

  // Readers see this id. The store's own ids have a counter, whose gaps would count the drafts.
  id = codec.hex(Random.bytes(12))
  database.write(request, editor, (state, _) => {
    state.headings.save(id, heading)
    http.json_of(201, view(id, heading))
  })
}

data HeadingEdit is Json { heading: format.Flat<Heading>, drop_names: Bool = false }

// An error like any other, with a list that an `error.Error` has no room for.
data NamesInUseReply is Json { error: Text, message: Text, names: List<NameInUse> }

fn names_in_use_reply(names: List<NameInUse>) -> Response {
  message = "published pages depend on these names, so keep them as forms, or send drop_names"
  http.json(409, json.encode(NamesInUseReply { error: "name_in_use", message, names }))
}

fn replace_heading(editor: Staff<Text>, request: Request, id: Str, input: HeadingEdit) -> Response {
  heading = input.heading.value
  check_names(heading)
  database.write(request, editor, (state, _) => {
    publishing.revise_heading(edit state, id, heading, input.drop_names) catch NamesInUse(in_use) {
      return names_in_use_reply(in_use.names)  // A change that answers with a 409 isn't saved.
    }

    http.json_of(200, view(id, heading))
  })
}

fn remove(editor: Staff<Text>, request: Request, id: Str) -> Response {
  database.write(request, editor, (state, _) => {
    publishing.remove_heading(edit state, id)
    http.empty(204)
  })
}
