// The requests that the server's tests share, and how they read the replies.
import json { Json }
import server/scenarios { TestClient, anonymous, as_user }
import ./articles
import ./entries

pub fn log_in(name: Str) -> TestClient {
  login = json.object().put("name", name).put("password", "cyfrinair {name}").finish()
  as_user(name).with_login(anonymous().post("/login", login))
}

pub fn add_member(editor: TestClient, name: Str, role: Str) -> Text {
  member = json.object().put("name", name).put("password", "cyfrinair {name}").put("role", role)
  editor.post("/members", member.finish()).text_at("id")
}

pub fn volunteer(editor: TestClient, name: Str) -> TestClient {
  _ = add_member(editor, name, "volunteer")
  log_in(name)
}

pub fn place(name: Str) -> Text {
  json.object().put("name", name).put("kind", "place").finish()
}

pub fn place_with(name: Str, field: Str, items: [Text]) -> Text {
  json.object().put("name", name).put("kind", "place").put(field, items).finish()
}

// The same edit to a heading, with the editor's word that it may take names away.
pub fn dropping_names(heading: Str) -> Text { heading.trim_suffix("}") + `,"drop_names":true}` }

pub fn add_place(editor: TestClient, name: Str) -> Text {
  editor.post("/headings", place(name)).text_at("id")
}

// A draft that begins on page `first`, and has a page for each text.
pub fn draft(first: Int, texts: [Str], title: Str = "Stori") -> Text {
  pages = List.filled_by(texts.size, at => articles.Page { number: first + at, text: texts[at] })
  json.object().put("title", title).put("pages", pages).finish()
}

pub fn write(
  member: TestClient,
  issue: Int,
  first: Int,
  texts: [Str],
  title: Str = "Stori",
) -> Text {
  member.post("/issues/{issue}/articles", draft(first, texts, title)).text_at("id")
}

// These are written out here, so that a test notices if the server renames a field.
pub data ShownCandidate { name: Text, is_accepted: Bool }

pub data ShownProposal {
  id: Text,
  status: Text,
  words: Text,
  pages: List<Int>,
  candidates: List<ShownCandidate>,
  standing_choice: Text?,
}

data ShownProposals is Json { proposals: List<ShownProposal> }

pub fn proposals(member: TestClient, article: Str) -> List<ShownProposal> {
  body = member.get("/articles/{article}/proposals").body
  shown = json.try_decode<ShownProposals>(body) else panic("the reply is a list of proposals")
  shown.proposals
}

// Each proposal's status and candidates, as in "question: Caer, Caernarfon".
pub fn proposed(member: TestClient, article: Str) -> List<Text> {
  proposals(member, article).map(proposal => {
    "{proposal.status}: {proposal.candidates.map(it => it.name).join(", ")}"
  })
}

// Each proposal's status, or the id of the standing choice that decided it.
pub fn answers(member: TestClient, article: Str) -> List<Text> {
  proposals(member, article).map(proposal => {
    expect proposal.standing_choice is none or proposal.status == "decided"
    proposal.standing_choice else proposal.status
  })
}

pub fn proposal_path(member: TestClient, article: Str, position: Int) -> Text {
  "/articles/{article}/proposals/{proposals(member, article)[position].id}"
}

// The path at which to answer the first question in this page of an issue's list.
pub fn first_question(page: scenarios.Reply) -> Text {
  "/articles/{page.text_at("questions.0.article.id")}/proposals/{page.text_at("questions.0.id")}"
}

pub fn choice(headings: [Text]) -> Text { json.object().put("headings", headings).finish() }

pub fn choose(editor: TestClient, article: Str, position: Int, headings: [Text]) {
  expect editor.put(proposal_path(editor, article, position), choice(headings)).status() == 200
}

pub fn standing_choice(headings: [Text]) -> Text {
  json.object().put("headings", headings).put("standing", true).finish()
}

// Makes a standing choice, and returns its id.
pub fn choose_standing(editor: TestClient, article: Str, position: Int, headings: [Text]) -> Text {
  path = proposal_path(editor, article, position)
  expect editor.put(path, standing_choice(headings)).text_at("status") == "decided"
  listed = editor.get("/standing-choices?limit=100")
  listed.text_at("choices.{listed.int_at("choices.size") - 1}.id")
}

// The standing choices at this path, as in "Lan: -Glan +Llan".
pub fn listed_standing(
  member: TestClient,
  path: Str = "/standing-choices?limit=100",
) -> List<Text> {
  json.parse(member.get(path).body).at("choices").items().map(choice => {
    candidates = choice.at("candidates").items().map(it => {
      "{if it.at("is_accepted").bool() { "+" } else { "-" }}{it.at("name").text()}"
    })

    "{choice.at("words").text()}: {candidates.join(" ")}"
  })
}

pub fn release(editor: TestClient, issue: Int) {
  expect editor.post("/issues/{issue}/release", "").status() == 200
}

// Tries a release, which has to wait for a question in this article.
pub fn expect_held_up(editor: TestClient, issue: Int, article: Str, body: Str = "") {
  reply = editor.post("/issues/{issue}/release", body)
  expect reply.status() == 409 and reply.text_at("error") == "open_questions"
  expect reply.text_at("field") == "articles.{article}"
}

// The body of a release that names these drafts, each by its id and its revision.
pub fn naming(drafts: [(Text, Int)]) -> Text {
  named =
    drafts.map(((id, revision)) => json.object().put("id", id).put("revision", revision).finish())
  `{"drafts":[` + named.join(",") + "]}"
}

pub fn withdraw(editor: TestClient, article: Str) {
  expect editor.post("/articles/{article}/withdraw", "").text_at("status") == "withdrawn"
}

fn label(name: Str, qualifier: Text?) -> Text {
  if qualifier is some(text) { "{name} ({text})" } else { name }
}

// The articles that a reader is shown under this heading, as in "1: Taith on 2, 9".
pub fn titles(heading: Str) -> List<Text> {
  json.parse(anonymous().get("/index/{heading}").body)
    .at("issues")
    .items()
    .list()
    .flat_map(issue => {
      number = issue.at("issue").int()
      issue.at("articles")
        .items()
        .map(it => "{number}: {it.at("title").text()} on {it.at("pages").text()}")
    })
}

// What a reader gets from this path, as a printed index would have it.
pub fn printed(path: Str = "/index") -> List<Text> {
  json.decode<entries.EntryList>(anonymous().get(path).body).entries.map(entry => match entry {
    :see(line) => "{line.name}, see {label(line.see.name, line.see.qualifier)}"
    :heading(heading) => {
      var parts: List<Text> = [label(heading.name, heading.qualifier)]
      for locator in heading.issues { parts.push("{locator.issue}: {locator.pages}") }
      for other in heading.see_also { parts.push("see also {label(other.name, other.qualifier)}") }
      parts.join("; ")
    }
  })
}

// The names that a reader's search finds, as in "Caer | Conwy".
pub fn names_found(query: Str) -> Text {
  printed("/index?{query}").map(line => line.cut(';').0).join(" | ")
}

pub fn expect_bad_field(reply: scenarios.Reply, field: Str) {
  expect reply.status() == 400 and reply.text_at("error") == "bad_request"
  expect reply.text_at("field") == field
}
