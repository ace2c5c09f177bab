// The open questions of a whole issue, a page at a time.
import error
import format
import json { Json }
import ./articles { Status }
import ./paging
import ./scans { ProposalView, Scan }
import ./state { State }

data ArticleLabel is Json { id: Text, title: Text, status: Status }
data Question is Json { proposal: format.Flat<ProposalView>, article: ArticleLabel }
pub data QuestionList is Json { total: Int, questions: List<Question>, next: Text? }

// Where a question's words end. A page goes on from such a place, and not from a count of
// questions, which each answer would change. `revision` is that of the article's pages.
data Place { article: Text, revision: Int, end: Int }

fn Place.cursor(self, issue: Int) -> Text { "{issue}.{@article}.{@revision}.{@end}" }

fn Place.from_cursor(cursor: Str, issue: Int) -> Place? {
  parts = (try cursor.strip_prefix("{issue}.")).split('.').list()
  [article, revision, end] = parts else return none
  Place { article, revision: try revision.to_int(), end: try end.to_int() }
}

// An issue's articles are in the order of their ids. Revising a draft moves its words, so all of
// it is then still to come.
fn Place.is_after(self, other: Place) -> Bool {
  if @article != other.article { return @article > other.article }
  @revision != other.revision or @end > other.end
}

// As in the other lists, a cursor that can't be read gives the first page.
pub fn list(state: State, issue: Int, page: paging.Page) -> QuestionList {
  // The first page is empty only if no question was counted.
  claim if succeeds and page.cursor.is_empty() {
    result.questions.is_empty() == (result.total == 0)
  }

  if not state.issues.has(issue) { fail error.not_found() }
  start = Place.from_cursor(page.cursor, issue)
  var matcher = state.matcher(), found = QuestionList { total: 0, questions: [], next: none }
  var last_cursor = ""
  for (id, article) in state.articles.to_index(issue, none) {
    scan = Scan.in_issue(edit matcher, state.articles, id)
    (proposals, rulings) = scan.rulings(state.standing_choices)
    for at, ruling in rulings {
      if ruling.status is not :question { continue }
      found.total += 1
      proposal = proposals[at]
      place = Place { article: id, revision: scan.pages_revision, end: proposal.span().1 }
      if start is some(reached) and not place.is_after(reached) { continue }
      if found.questions.size == page.limit {
        found.next = last_cursor
        continue
      }

      last_cursor = place.cursor(issue)
      found.questions.push(Question {
        proposal: format.Flat(scan.view(proposal, ruling, state.headings)),
        article: ArticleLabel { id, title: article.title, status: article.status },
      })
    }
  }

  found
}
