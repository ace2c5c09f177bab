// The routes that list and delete standing choices. One is made by answering a proposal.
import json { Json }
import server/http { Request, Response, SignedIn, Staff }
import server/verbs { Verbs }
import ./headings { Headings }
import ./paging
import ./scans { Candidate }
import ./standing_choices { StandingChoice }
import ./state { database }

pub fn add_routes(edit router: http.Router<Text>) {
  router.read("GET /standing-choices", list)
  router.write("DELETE /standing-choices/:id", remove)
}

data ChoiceView is Json { id: Text, words: Text, candidates: List<Candidate> }
data ChoiceList is Json { choices: List<ChoiceView>, next: Text? }

fn view(choice: StandingChoice, headings: Headings) -> ChoiceView {
  candidates = choice.verdicts.map((id, is_accepted) => Candidate(headings, id, is_accepted))
  ChoiceView { id: choice.id, words: choice.words, candidates }
}

fn list(_: SignedIn<Text>, request: Request, wanted: paging.Page) -> ChoiceList {
  database.read(request, state => {
    page = state.standing_choices.rows
      .all_by(it => it.id)
      .page(wanted.cursor, wanted.limit, (_, choice) => view(choice, state.headings))
    ChoiceList { choices: page.items, next: page.next }
  })
}

fn remove(editor: Staff<Text>, request: Request, id: Str) -> Response {
  database.write(request, editor, (state, _) => {
    state.standing_choices.remove(id)
    http.empty(204)
  })
}
