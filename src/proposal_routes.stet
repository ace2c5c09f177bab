// The routes that show what an article would add to the index, and take an editor's choices.
import codec
import error
import json { Json }
import sha256
import server/http { Request, Response, SignedIn, Staff }
import server/verbs { Verbs }
import ./articles { PageNumber }
import ./headings { Headings, Kind }
import ./matching { Passage }
import ./review { Proposal, ProposalStatus, Review, Ruling }
import ./state { database, State }

pub fn add_routes(edit router: http.Router<Text>) {
  router.read("GET /articles/:id/proposals", list)
  router.write("PUT /articles/:id/proposals/:proposal", decide)
}

// An article as it reads under today's tables and headings. Proposals aren't stored, so they can't
// fall behind either.
type Scan { revision: Int, passage: Passage, review: Review, proposals: List<Proposal> }

fn Scan.new(state: State, id: Str) -> Scan {
  revision = state.articles.get(id).revision
  passage = Passage(state.articles.pages(id))
  var matcher = state.matcher()
  proposals = review.proposals(matcher.matches(passage))
  Scan { revision, passage, review: state.articles.review(id), proposals }
}

fn Scan.rulings(self, state: State) -> List<Ruling> {
  @review.rulings(@proposals, @passage, state.standing_choices)
}

// The id stands for all that the editor was shown, so an answer can't land on other words, or turn
// down a heading that was added meanwhile.
fn Scan.id_of(self, proposal: Proposal) -> Text {
  shown = proposal.matches.map(it => "{it.first} {it.end} {it.heading}").join(" ")
  codec.hex(sha256.sha256("{@revision} {shown}")[..12])
}

pub data Candidate is Json {
  heading: Text,
  name: Text,
  qualifier: Text?,
  kind: Kind,
  mutation: Text?,
  is_accepted: Bool,
}

pub fn Candidate.new(
  headings: Headings,
  id: Str,
  is_accepted: Bool,
  mutation: Text? = none,
) -> Candidate {
  candidate = headings.rows.read(id, heading => Candidate {
    heading: id,
    name: heading.name,
    qualifier: heading.qualifier,
    kind: heading.kind,
    mutation,
    is_accepted,
  })

  candidate else panic("only a heading that exists is a candidate")
}

data ProposalView is Json {
  id: Text,
  status: ProposalStatus,
  words: Text,
  context: Text,
  pages: List<PageNumber>,
  candidates: List<Candidate>,
  standing_choice: Text?,
}

data ProposalList is Json { questions: Int, proposals: List<ProposalView> }

fn Scan.view(self, ruling: Ruling, headings: Headings) -> ProposalView {
  proposal = ruling.proposal
  (first, end) = proposal.span()
  accepted = Set.of(ruling.accepted.map(it => it.heading))
  var candidates = List<Candidate>(), seen = Set<Text>()
  for found in proposal.matches {
    if not seen.add(found.heading) { continue }
    candidates.push(Candidate(headings, found.heading, accepted.has(found.heading), found.mutation))
  }

  ProposalView {
    id: @id_of(proposal),
    status: ruling.status,
    words: @passage.quote(first, end),
    context: @passage.context(first, end),
    pages: @passage.pages_of(first, end),
    candidates,
    standing_choice: ruling.standing_choice,
  }
}

fn list(_: SignedIn<Text>, request: Request, id: Str) -> ProposalList {
  database.read(request, state => {
    scan = Scan(state, id)
    proposals = scan.rulings(state).map(ruling => scan.view(ruling, state.headings))
    ProposalList { questions: proposals.count(it => it.status is :question), proposals }
  })
}

data Choice is Json { headings: List<Text>, standing: Bool = false }

fn decide(
  editor: Staff<Text>,
  request: Request,
  id: Str,
  proposal: Str,
  choice: Choice,
) -> Response {
  database.write(request, editor, (state, tx) => {
    var scan = Scan(state, id)
    asked = scan.proposals.first_where(it => scan.id_of(it) == proposal) else fail error.conflict(
      "the article has no such proposal now, so list them again",
      code: "stale_proposal",
    )

    offered = Set.of(asked.matches.map(it => it.heading))
    if not choice.headings.all(heading => offered.has(heading)) {
      fail error.with_field(error.bad_request("must be among the candidates"), "headings")
    }

    if choice.standing {
      state.standing_choices.keep(tx.new_id(), scan.passage, asked, choice.headings)
    }

    scan.review.decide(asked, choice.headings)
    state.articles.set_review(id, scan.review)
    http.json_of(200, scan.view(scan.review.own_ruling(asked), state.headings))
  })
}
