// The routes for issues.
import error
import json { Json }
import server/http { Request, Response, SignedIn, Staff }
import server/verbs { Verbs }
import ./articles { NamedDraft, Status }
import ./issues { Issue, IssueNumber, Title }
import ./labels
import ./paging
import ./publishing
import ./questions { QuestionList }
import ./state { database, State }

pub fn add_routes(edit router: http.Router<Text>) {
  router.read("GET /issues", list)
  router.read("GET /issues/:number", show)
  router.read("GET /issues/:number/questions", list_questions)
  router.write("PUT /issues/:number", save)
  router.write("POST /issues/:number/release", release)
}

data IssueInput is Json { title: Title }
data IssueSummary is Json { number: Int, title: Text, is_released: Bool }
data IssueList is Json { issues: List<IssueSummary>, next: Text? }
data ArticleSummary is Json { id: Text, title: Text, status: Status, revision: Int }

data IssueView is Json {
  number: Int,
  title: Text,
  is_released: Bool,
  articles: List<ArticleSummary>,
}

fn list(_: SignedIn<Text>, request: Request, wanted: paging.Page) -> IssueList {
  database.read(request, state => {
    page = state.issues.all().reversed().page(wanted.cursor, wanted.limit, (number, issue) => {
      IssueSummary { number, title: issue.title, is_released: state.index.issue_titles.has(number) }
    })

    IssueList { issues: page.items, next: page.next }
  })
}

fn view(state: State, number: Int) -> IssueView {
  issue = error.found(state.issues.get(number))
  articles = state.articles.in_issue(number).map(((id, article)) => {
    ArticleSummary { id, title: article.title, status: article.status, revision: article.revision }
  })

  IssueView {
    number,
    title: issue.title,
    is_released: state.index.issue_titles.has(number),
    articles,
  }
}

fn show(_: SignedIn<Text>, request: Request, number: IssueNumber) -> IssueView {
  database.read(request, state => view(state, number))
}

fn list_questions(
  _: SignedIn<Text>,
  request: Request,
  number: IssueNumber,
  page: paging.Page,
) -> QuestionList {
  database.read(request, state => questions.list(state, number, page))
}

fn save(editor: Staff<Text>, request: Request, number: IssueNumber, input: IssueInput) -> Response {
  labels.check_no_controls("title", input.title)
  database.write(request, editor, (state, _) => {
    is_new = not state.issues.update(number, issue => { issue.title = input.title })
    if is_new { state.issues.insert(number, Issue { title: input.title }) }
    http.json_of(if is_new { 201 } else { 200 }, view(state, number))
  })
}

// A null is refused, since a client may mean an empty list by it, and none means every draft.
data ReleaseInput { drafts: List<NamedDraft>? }
ReleaseInput is Json { null_is_none = false }

fn release(
  editor: Staff<Text>,
  request: Request,
  number: IssueNumber,
  body: http.Body,
  input: http.Later<ReleaseInput>,
) -> Response {
  drafts = if body.bytes.is_empty() { none } else { input.read().drafts }
  database.write(request, editor, (state, _) => {
    publishing.release(edit state, number, drafts)
    http.json_of(200, view(state, number))
  })
}
