// An article's proposals, and how the team is shown them.
import codec
import error
import json { Json }
import sha256
import ./articles { Articles, PageNumber }
import ./headings { Headings, Kind }
import ./matching { Matcher, Passage }
import ./proposals { Proposal, group_matches }
import ./review { ProposalStatus, Review, Ruling }
import ./state { State }

// An article as it reads under today's tables and headings. Proposals aren't stored, so they can't
// fall behind either.
pub data Scan { pages_revision: Int, passage: Passage, review: Review, proposals: List<Proposal> }

pub fn Scan.new(state: State, id: Str) -> Scan {
  if not state.articles.rows.has(id) { fail error.not_found() }
  var matcher = state.matcher()
  Scan.by(edit matcher, state.articles, id)
}

// For scanning several articles with one matcher.
pub fn Scan.by(edit matcher: Matcher, articles: Articles, id: Str) -> Scan {
  passage = Passage(articles.pages(id))
  proposals = group_matches(matcher.matches(passage))
  pages_revision = articles.get(id).pages_revision()
  Scan { pages_revision, passage, review: articles.review(id), proposals }
}

pub fn Scan.rulings(self, state: State) -> List<Ruling> {
  @review.rulings(@proposals, @passage, state.standing_choices)
}

// The id stands for all that the editor was shown, so an answer can't land on other words, or turn
// down a heading that was added meanwhile.
pub fn Scan.id_of(self, proposal: Proposal) -> Text {
  shown = proposal.matches.map(it => "{it.first} {it.end} {it.heading}").join(" ")
  codec.hex(sha256.sha256("{@pages_revision} {shown}")[..12])
}

pub data Candidate is Json {
  heading: Text,
  name: Text,
  qualifier: Text?,
  kind: Kind,
  mutation: Text?,
  is_accepted: Bool,
}

pub fn Candidate.new(
  headings: Headings,
  id: Str,
  is_accepted: Bool,
  mutation: Text? = none,
) -> Candidate {
  candidate = headings.rows.read(id, heading => Candidate {
    heading: id,
    name: heading.name,
    qualifier: heading.qualifier,
    kind: heading.kind,
    mutation,
    is_accepted,
  })

  candidate else panic("only a heading that exists is a candidate")
}

pub data ProposalView is Json {
  id: Text,
  status: ProposalStatus,
  words: Text,
  context: Text,
  pages: List<PageNumber>,
  candidates: List<Candidate>,
  standing_choice: Text?,
}

pub fn Scan.view(self, proposal: Proposal, ruling: Ruling, headings: Headings) -> ProposalView {
  (first, end) = proposal.span()
  accepted = Set.of(ruling.accepted.map(it => it.heading))
  var candidates = List<Candidate>(), seen = Set<Text>()
  for found in proposal.matches {
    if not seen.add(found.heading) { continue }
    candidates.push(Candidate(headings, found.heading, accepted.has(found.heading), found.mutation))
  }

  ProposalView {
    id: @id_of(proposal),
    status: ruling.status,
    words: @passage.quote(first, end),
    context: @passage.context(first, end),
    pages: @passage.pages_of(first, end),
    candidates,
    standing_choice: ruling.standing_choice,
  }
}
