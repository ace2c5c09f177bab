// Scanning an article for the headings. Its own list of proposals, its issue's questions and a
// release all begin here, so they agree.
import codec
import error
import json { Json }
import sha256
import ./articles { Articles, PageNumber, about_article }
import ./headings { Headings, Kind }
import ./matching { Match, Matcher, Matches, Occurrence, Passage }
import ./proposals { Proposal, group_matches, overlap }
import ./review { ProposalStatus, Review, Ruling }
import ./standing_choices { StandingChoices }
import ./state { State }

// An article as it reads under today's tables and headings. Proposals aren't stored, so they can't
// fall behind either.
pub data Scan { pages_revision: Int, passage: Passage, review: Review, matches: Matches }

pub fn Scan.new(state: State, id: Str) -> Scan {
  if not state.articles.rows.has(id) { fail error.not_found() }
  var matcher = state.matcher()
  Scan.by(edit matcher, state.articles, id)
}

// For scanning an issue's articles with one matcher. A failure names the article.
pub fn Scan.in_issue(edit matcher: Matcher, articles: Articles, id: Str) -> Scan {
  claim if succeeds { result.is_complete(matcher) }

  Scan.by(edit matcher, articles, id) catch e { fail about_article(e, id) }
}

fn Scan.by(edit matcher: Matcher, articles: Articles, id: Str) -> Scan {
  passage = Passage(articles.pages(id))
  matches = matcher.matches(passage)
  pages_revision = articles.get(id).pages_revision()
  Scan { pages_revision, passage, review: articles.review(id), matches }
}

// Whether it has a match wherever the text names a heading, and knows which of them touch a break.
pub spec fn Scan.is_complete(self, matcher: Matcher) -> Bool {
  @passage.marks_breaks(@matches) and every it: Occurrence {
    if it.is_in(@passage, matcher.language, matcher.headings) { it.is_among(@matches) }
  }
}

pub fn Scan.proposals(self) -> List<Proposal> { group_matches(@matches) }

// Its proposals, and the ruling on each.
pub fn Scan.rulings(self, standing: StandingChoices) -> (List<Proposal>, List<Ruling>) {
  proposals = @proposals()
  rulings = @review.rulings(proposals, @passage, standing)
  (proposals, rulings)
}

// The matches that go into the index, or none while a question is open. Only the claims use the
// matcher, for its tables and headings.
pub fn Scan.accepted(self, matcher: Matcher, standing: StandingChoices) -> List<Match>? {
  proved require @is_complete(matcher)

  // It holds up a release exactly if the team is shown a question.
  claim (result is none) == @rulings(standing).1.any(it => it.status is :question)

  // If the text could give one of a match's words to another heading, an editor chose that match:
  // at its own place, or by a standing choice for which they were shown both.
  claim if result is some(indexed) {
    every found in indexed {
      every rival: Occurrence {
        if rival.is_in(@passage, matcher.language, matcher.headings)
            and rival.naming.id != found.heading
            and rival.first < found.end
            and found.first < rival.end() {
          @review.verdict(found) == some(true) or any proposal: Proposal {
            proposal.matches.has(found)
              and rival.is_among(proposal.matches)
              and @review.standing_verdict(proposal, found.heading, @passage, standing)
                == some(true)
          }
        }
      }
    }
  }

  // An editor also chose any match that begins or ends at a break.
  claim if result is some(indexed) {
    every found in indexed {
      if @passage.is_break(found.first) or @passage.is_break(found.end) {
        @review.verdict(found) == some(true)
      }
    }
  }

  // Wherever the text names a heading, that's indexed unless an editor turned it down.
  claim if result is some(indexed) {
    every it: Occurrence {
      if it.is_in(@passage, matcher.language, matcher.headings) {
        it.is_among(indexed)
          or @review.has_turned_down(it.first, it.naming.id)
          or any proposal: Proposal {
            it.is_among(proposal.matches)
              and @review.standing_verdict(proposal, it.naming.id, @passage, standing)
                == some(false)
          }
      }
    }
  }

  indexed = try @review.settled(@matches, @passage, standing)

  // A standing choice answers a whole proposal, and that has each of a match's rivals.
  prove every found in indexed {
    every rival in @matches {
      if overlap(found, rival) and rival.heading != found.heading {
        @review.verdict(found) == some(true) or any proposal: Proposal {
          proposal.matches.has(found)
            and proposal.matches.has(rival)
            and @review.standing_verdict(proposal, found.heading, @passage, standing) == some(true)
        }
      }
    }
  }

  indexed
}

// The id stands for all that the editor was shown, so an answer can't land on other words, or turn
// down a heading that was added meanwhile.
pub fn Scan.id_of(self, proposal: Proposal) -> Text {
  shown = proposal.matches.map(it => "{it.first} {it.end} {it.heading}").join(" ")
  codec.hex(sha256.sha256("{@pages_revision} {shown}")[..12])
}

pub data Candidate is Json {
  heading: Text,
  name: Text,
  qualifier: Text?,
  kind: Kind,
  mutation: Text?,
  is_accepted: Bool,
}

pub fn Candidate.new(
  headings: Headings,
  id: Str,
  is_accepted: Bool,
  mutation: Text? = none,
) -> Candidate {
  candidate = headings.rows.read(id, heading => Candidate {
    heading: id,
    name: heading.name,
    qualifier: heading.qualifier,
    kind: heading.kind,
    mutation,
    is_accepted,
  })

  candidate else panic("only a heading that exists is a candidate")
}

pub data ProposalView is Json {
  id: Text,
  status: ProposalStatus,
  words: Text,
  context: Text,
  pages: List<PageNumber>,
  candidates: List<Candidate>,
  standing_choice: Text?,
}

pub fn Scan.view(self, proposal: Proposal, ruling: Ruling, headings: Headings) -> ProposalView {
  (first, end) = proposal.span()
  accepted = Set.of(ruling.accepted.map(it => it.heading))
  var candidates = List<Candidate>(), seen = Set<Text>()
  for found in proposal.matches {
    if not seen.add(found.heading) { continue }
    candidates.push(Candidate(headings, found.heading, accepted.has(found.heading), found.mutation))
  }

  ProposalView {
    id: @id_of(proposal),
    status: ruling.status,
    words: @passage.quote(first, end),
    context: @passage.context(first, end),
    pages: @passage.pages_of(first, end),
    candidates,
    standing_choice: ruling.standing_choice,
  }
}
