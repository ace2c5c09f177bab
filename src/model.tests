// A plain model of the whole service. It knows by heart what each word can be and how the headings
// sort, and works the printed index out afresh from what each article was released with.
import json
import server/scenarios { TestClient }
import ./articles
import ./client { add_place, choose, draft, release, withdraw, write }

pub table Token | written: Str | could_be: [Str] {
  conwy         | "Nghonwy"    | ["Conwy"]
  chwilog       | "Chwilog"    | ["Chwilog"]
  eryri         | "hEryri"     | ["Eryri"]
  snowdonia     | "Snowdonia"  | ["Eryri"]
  lan           | "Lan"        | ["Glan", "Llan"]
  llan          | "Llan"       | ["Llan"]
  nothing       | "Ghwilog"    | []
}

type Small = Int where 0 <= it <= 3
type Tokens = List<Token> where 1 <= it.size <= 3

pub type Step =
  | write(Bool, Small, Tokens)
  | revise(Small, Tokens)
  | choose(Small, Small, Bool, Bool)
  | release(Bool)
  | withdraw(Small)
  | add_or_delete_glan

pub type Steps = List<Step> where it.size <= 24

data ModelCitation { heading: Text, page: Int, token: Token }

// It has one token on each page.
data ModelArticle {
  id: Text,
  issue: Int,
  first_page: Int,
  tokens: List<Token>,
  status: articles.Status = :draft,
  verdicts: Map<(Int, Text), Bool> = Map(),
  doubted: List<Text> = [],
  cited: List<ModelCitation> = [],
}

pub type Model { heading_ids: Map<Text, Text> = Map(), articles: List<ModelArticle> = [] }

pub fn Model.new(editor: TestClient) -> Model {
  var model = Model {}
  for name in ["Llan", "Glan", "Chwilog", "Conwy"] {
    model.heading_ids[name] = add_place(editor, name)
  }

  eryri = json.object()
    .put("name", "Eryri")
    .put("kind", "place")
    .put("see_from", ["Snowdonia"])
    .put("see_also", [model.heading_ids.get("Conwy") else panic("it was added")])
  model.heading_ids["Eryri"] = editor.post("/headings", eryri.finish()).text_at("id")

  model
}

fn Model.candidates(self, token: Token) -> List<Text> {
  token.could_be.filter(name => @heading_ids.has(name)).map(name => copy name)
}

// Returns none if the article has an open question.
fn Model.citations(self, article: ModelArticle) -> List<ModelCitation>? {
  var cited = List<ModelCitation>()
  for at, token in article.tokens {
    for heading in @candidates(token) {
      verdict = article.verdicts.get((at, heading))
      if verdict is none and (@candidates(token).size > 1 or article.doubted.has(heading)) {
        return none
      }

      if verdict else true {
        cited.push(ModelCitation { heading, page: article.first_page + at, token })
      }
    }
  }

  cited
}

fn model_pages(is_cited: fn(Int) -> Bool) -> Text {
  var text = ""
  for page in 1..10 {
    if not is_cited(page) { continue }
    if not is_cited(page - 1) {
      text.add(if text.is_empty() { "{page}" } else { ", {page}" })
    } else if not is_cited(page + 1) {
      text.add("–{page}")
    }
  }

  text
}

pub fn Model.printed(self) -> List<Text> {
  all = @articles.flat_map(article => article.cited)
  var lines = List<Text>()
  for name in ["Conwy", "Chwilog", "Eryri", "Glan", "Llan"] {
    var line = "{name}"
    for issue in 1..=2 {
      cited = @articles.filter(it => it.issue == issue).flat_map(it => it.cited)
      pages = model_pages(page => cited.any(it => it.heading == name and it.page == page))
      if not pages.is_empty() { line.add("; {issue}: {pages}") }
    }

    if line == name { continue }
    if name == "Eryri" and all.any(it => it.heading == "Conwy") { line.add("; see also Conwy") }
    lines.push(line)
  }

  if all.any(it => it.token is :snowdonia) { lines.push("Snowdonia, see Eryri") }
  lines
}

fn Model.release(edit self, editor: TestClient, issue: Int) {
  included = copy @articles.map(it => it.issue == issue and it.status is not :withdrawn)
  var released = copy @articles
  for at, article in @articles {
    if not included[at] { continue }
    released[at].status = :published
    released[at].cited = @citations(article) else {
      expect editor.post("/issues/{issue}/release", "").text_at("error") == "open_questions"
      return
    }
  }

  release(editor, issue)
  @articles = released
}

fn Model.revise(edit self, editor: TestClient, which: Int, tokens: Tokens) {
  edit article = @articles[which]
  reply =
    editor.put("/articles/{article.id}", draft(article.first_page, tokens.map(it => it.written)))
  expect reply.status() == if article.status is :draft { 200 } else { 409 }
  if article.status is not :draft or tokens == article.tokens { return }
  for (_, heading), is_accepted in article.verdicts {
    if not is_accepted { article.doubted.push(heading) }
  }

  article.verdicts = Map()
  article.tokens = tokens
}

fn Model.choose(edit self, editor: TestClient, which: Int, word: Int, accepts: [Bool]) {
  tokens = copy @articles[which].tokens
  at = word % tokens.size
  if tokens[at] is :nothing { return }
  var chosen = List<Text>()
  for position, heading in @candidates(tokens[at]) {
    @articles[which].verdicts[(at, heading)] = accepts[position]
    if accepts[position] {
      chosen.push(@heading_ids.get(heading) else panic("it's a candidate"))
    }
  }

  choose(editor, @articles[which].id, tokens[..at].count(it => it is not :nothing), chosen)
}

fn Model.add_or_delete_glan(edit self, editor: TestClient) {
  id = @heading_ids.swap_remove("Glan") else {
    @heading_ids["Glan"] = add_place(editor, "Glan")
    return
  }

  expect editor.delete("/headings/{id}").status() == 204
  for edit article in @articles {
    article.cited.retain(it => it.heading != "Glan")
    article.doubted.retain(heading => heading != "Glan")
    article.verdicts.retain((key, _) => key.1 != "Glan")
  }
}

pub fn Model.take_step(edit self, editor: TestClient, step: Step) {
  count = @articles.size
  match step {
    :write(is_second, page, tokens) => {
      (issue, first_page) = (if is_second { 2 } else { 1 }, page + 1)
      id = write(editor, issue, first_page, tokens.map(it => it.written))
      @articles.push(ModelArticle { id, issue, first_page, tokens })
    }
    :revise(which, tokens) => if count > 0 { @revise(editor, which % count, tokens) }
    :choose(which, word, first, second) => if count > 0 {
      @choose(editor, which % count, word, [first, second])
    }
    :release(is_second) => @release(editor, if is_second { 2 } else { 1 })
    :withdraw(which) => if count > 0 {
      edit article = @articles[which % count]
      withdraw(editor, article.id)
      article.status = :withdrawn
      article.cited = []
    }
    :add_or_delete_glan => @add_or_delete_glan(editor)
  }
}
