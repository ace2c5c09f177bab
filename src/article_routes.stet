// The routes for articles.
import error
import json { Json }
import server/http { Request, Response, SignedIn, Staff }
import server/verbs { Verbs }
import ./access
import ./articles { Article, Articles, Pages, Status }
import ./issues { IssueNumber, Title }
import ./labels
import ./publishing
import ./state { database }

pub fn add_routes(edit router: http.Router<Text>) {
  router.read("GET /articles/:id", show)

  // allow(mass-assignment): a page is only a number and the writer's text.
  router.write("POST /issues/:number/articles", add)

  // allow(mass-assignment): as above.
  router.write("PUT /articles/:id", revise)
  router.write("DELETE /articles/:id", remove)
  router.write("POST /articles/:id/withdraw", withdraw)
}

data Draft is Json { title: Title, pages: Pages }

data ArticleView is Json {
  id: Text,
  issue: Int,
  title: Text,
  status: Status,
  revision: Int,
  pages: Pages,
}

fn view(articles: Articles, id: Str) -> ArticleView {
  Article { issue, title, status, revision, .. } = articles.get(id)
  ArticleView { id, issue, title, status, revision, pages: articles.pages(id) }
}

fn show(_: SignedIn<Text>, id: Str) -> ArticleView { view(database.state().articles, id) }

fn add(caller: SignedIn<Text>, request: Request, number: IssueNumber, draft: Draft) -> Response {
  labels.check_no_controls("title", draft.title)
  database.write(request, caller, (state, tx) => {
    if not state.issues.has(number) { fail error.not_found() }
    id = tx.new_id()
    state.articles.add_draft(id, number, tx.user_id, draft.title, draft.pages)
    http.json_of(201, view(state.articles, id))
  })
}

fn revise(caller: SignedIn<Text>, request: Request, id: Str, draft: Draft) -> Response {
  labels.check_no_controls("title", draft.title)
  database.write(request, caller, (state, tx) => {
    access.check_may_change(tx, state.articles.get(id))
    state.articles.revise(id, draft.title, draft.pages)
    http.json_of(200, view(state.articles, id))
  })
}

fn remove(caller: SignedIn<Text>, request: Request, id: Str) -> Response {
  database.write(request, caller, (state, tx) => {
    access.check_may_change(tx, state.articles.get(id))
    state.articles.remove(id)
    http.empty(204)
  })
}

fn withdraw(editor: Staff<Text>, request: Request, id: Str) -> Response {
  database.write(request, editor, (state, _) => {
    publishing.withdraw(edit state, id)
    http.json_of(200, view(state.articles, id))
  })
}
