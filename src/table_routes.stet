// The routes for the editors' two tables. Only the team can read them, since an exception may be
// there for the sake of a draft.
import error
import server/http { Request, Response, SignedIn, Staff }
import server/verbs { Verbs }
import ./alphabet { Alphabet, AlphabetTable }
import ./mutations { MutationTable }
import ./publishing
import ./state { database }

pub fn add_routes(edit router: http.Router<Text>) {
  router.read("GET /alphabet", show_alphabet)

  // allow(mass-assignment): the editor supplies the whole table.
  router.write("PUT /alphabet", set_alphabet)
  router.read("GET /mutations", show_mutations)

  // allow(mass-assignment): the editor supplies the whole table.
  router.write("PUT /mutations", set_mutations)
}

fn show_alphabet(_: SignedIn<Text>) -> AlphabetTable { error.found(database.state().alphabet()) }

fn set_alphabet(editor: Staff<Text>, request: Request, table: AlphabetTable) -> Response {
  alphabet = Alphabet(table)
  database.write(request, editor, (state, _) => {
    publishing.set_alphabet(edit state, alphabet)
    http.empty(204)
  })
}

fn show_mutations(_: SignedIn<Text>) -> MutationTable { error.found(database.state().mutations()) }

fn set_mutations(editor: Staff<Text>, request: Request, table: MutationTable) -> Response {
  database.write(request, editor, (state, _) => {
    state.set_mutations(table)
    http.empty(204)
  })
}
