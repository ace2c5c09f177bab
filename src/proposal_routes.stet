// The routes that show what an article would add to the index, and take an editor's choices.
import error
import json { Json }
import server/http { Request, Response, SignedIn, Staff }
import server/verbs { Verbs }
import ./scans { ProposalView, Scan }
import ./state { database }

pub fn add_routes(edit router: http.Router<Text>) {
  router.read("GET /articles/:id/proposals", list)
  router.write("PUT /articles/:id/proposals/:proposal", decide)
}

data ProposalList is Json { questions: Int, proposals: List<ProposalView> }

fn list(_: SignedIn<Text>, request: Request, id: Str) -> ProposalList {
  database.read(request, state => {
    scan = Scan(state, id)
    (found, rulings) = scan.rulings(state.standing_choices)
    proposals = List.filled_by(found.size, at => scan.view(found[at], rulings[at], state.headings))
    ProposalList { questions: proposals.count(it => it.status is :question), proposals }
  })
}

data Choice is Json { headings: List<Text>, standing: Bool = false }

fn decide(
  editor: Staff<Text>,
  request: Request,
  id: Str,
  proposal: Str,
  choice: Choice,
) -> Response {
  database.write(request, editor, (state, tx) => {
    var scan = Scan(state, id)
    proposals = scan.proposals()
    asked = proposals.first_where(it => scan.id_of(it) == proposal) else fail error.conflict(
      "the article has no such proposal now, so list them again",
      code: "stale_proposal",
    )

    offered = Set.of(asked.matches.map(it => it.heading))
    if not choice.headings.all(heading => offered.has(heading)) {
      fail error.with_field(error.bad_request("must be among the candidates"), "headings")
    }

    if choice.standing {
      state.standing_choices.make(tx.new_id(), scan.passage, asked, choice.headings)
    }

    scan.review.decide(asked, choice.headings)
    state.articles.set_review(id, scan.review)
    ruling = scan.review.ruling_at_place(asked) else panic("a choice answers every match")
    http.json_of(200, scan.view(asked, ruling, state.headings))
  })
}
