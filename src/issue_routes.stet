// The routes for issues.
import json { Json }
import server/http { Request, Response, Staff }
import server/verbs { Verbs }
import ./issues { Issue, IssueNumber, Title }
import ./state { database }

pub fn add_routes(edit router: http.Router<Text>) { router.write("PUT /issues/:number", save) }

data IssueInput is Json { title: Title }
data IssueView is Json { number: Int, title: Text }

fn save(editor: Staff<Text>, request: Request, number: IssueNumber, input: IssueInput) -> Response {
  database.write(request, editor, (state, _) => {
    is_new = not state.issues.update(number, issue => { issue.title = input.title })
    if is_new { state.issues.insert(number, Issue { title: input.title }) }
    http.json_of(if is_new { 201 } else { 200 }, IssueView { number, title: input.title })
  })
}
