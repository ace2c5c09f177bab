// A plain model of the whole service. It takes each step on the server and on itself, and works the
// printed index out afresh from what each article was released with.
import json { Json }
import server/scenarios { TestClient, kill, start }
import ./articles
import ./client {
  choose, choose_standing, draft, dropping_names, naming, proposal_path, standing_choice, titles,
  withdraw, write,
}
import ./model_index {
  Mention, ModelCitation, ModelHeading, Order, PlacedWord, Slot, Vocabulary, Word, edition,
  page_text,
}
import ./welsh

// What follows a word.
pub table Gap | written: Str | page_turns: Int | stops_name: Bool | is_break: Bool {
  space       | " "          | 0               | false            | false
  hyphen      | "-"          | 0               | false            | false
  full_stop   | ". "         | 0               | true             | false
  new_page    | "\n"         | 1               | false            | false
  blank_foot  | "\n\n"       | 1               | true             | false
  broken_line | "-\n"        | 0               | false            | true
  broken_page | "\u{ad}"     | 1               | false            | true
  broken_far  | "-\n\u{c}"   | 2               | false            | true
}

// A drawn text is made of these, so that it's likely to have names of several words.
pub table Phrase      | words: [Word] {
  conwy               | [:conwy]
  nghonwy             | [:nghonwy]
  chwilog             | [:chwilog]
  ghwilog             | [:ghwilog]
  heryri              | [:heryri]
  snowdonia           | [:snowdonia]
  lan                 | [:lan]
  llan                | [:llan]
  brifysgol           | [:brifysgol]
  fangor              | [:fangor]
  lan_conwy           | [:lan, :conwy]
  brifysgol_bangor    | [:brifysgol, :bangor]
  bangor_llan         | [:bangor, :llan]
  bangor_llan_conwy   | [:bangor, :llan, :conwy]
  y_rhyl              | [:y, :rhyl]
  l_lan               | [:l, :lan]
  ngho_nwy            | [:ngho, :nwy]
  brifysgol_ban_gor   | [:brifysgol, :ban, :gor]
  ban_gor_l_lan_conwy | [:ban, :gor, :l, :lan, :conwy]
}

// What follows a word inside a phrase.
table gap_after(word: Word) -> Gap {
  :ban  => :broken_line
  :l    => :broken_far
  :ngho => :broken_page
  else  => :space
}

pub type Story = List<(Phrase, Gap)> where it.size <= 6

type Small = Int where 0 <= it <= 3

// The articles that a release names, and whether each is at the revision before its latest.
pub type Named = List<(Int, Bool)> where it.size <= 6

// In a choice, each bit of the u8 says whether to accept one Slot's heading.
pub type Step =
  | write(Bool, Small, Story)
  | revise(Small, Story)
  | retitle(Small, Small)
  | choose(Small, Small, u8)
  | choose_standing(Small, Small, u8)
  | delete_standing(Small)
  | release(Bool)
  | release_named(Bool, Named)
  | answer_and_release(Bool, u8)
  | withdraw(Small)
  | delete_article(Small)
  | save_heading(Slot, Bool)
  | save_dropping_names(Slot, Bool)
  | delete_heading(Slot)
  | set_alphabet(Order)
  | set_nasals(Bool)
  | crash

pub type Steps = List<Step> where it.size <= 24

// The text of each page, and the words in them.
fn lay_out(story: Story, first_page: Int) -> (List<Text>, List<PlacedWord>) {
  var pages: List<Text> = [""], placed = List<PlacedWord>()
  for (phrase, after) in story {
    for at, word in phrase.words {
      gap: Gap = if at + 1 == phrase.words.size { after } else { gap_after(word) }
      page = pages.size - 1
      placed.push(PlacedWord {
        word,
        page: first_page + page,
        stops_name: gap.stops_name,
        is_broken: gap.is_break,
      })

      pages[page].add("{word.written}{gap.written}")
      for _ in 0..gap.page_turns { pages.push("") }
    }
  }

  (pages, placed)
}

// What an editor was shown, and the headings that they accepted.
data Choice { shown: List<Mention>, accepted: List<Text> }

data ModelArticle {
  id: Text,
  issue: Int,
  title: Text,
  first_page: Int,
  pages: List<Text>,
  words: List<PlacedWord>,
  status: articles.Status = :draft,
  revision: Int = 1,
  choices: List<Choice> = [],
  doubted: List<Text> = [],
  upheld: List<Text> = [],
  cited: List<ModelCitation> = [],
}

// The latest choice about this heading here decides. To accept it, that also has to be the latest
// choice about each of its words.
fn ModelArticle.verdict(self, mention: Mention) -> Bool? {
  latest = try @choices.find_last_where(choice => {
    choice.shown.any(it => it.first == mention.first and it.heading == mention.heading)
  })

  if not @choices[latest].accepted.has(mention.heading) { return false }
  if @is_latest(latest, mention.first, mention.end - 1) { true } else { none }
}

fn ModelArticle.latest_choice(self, at: Int) -> Int? {
  @choices.find_last_where(choice => choice.shown.any(it => it.covers(at)))
}

// Whether this is the latest choice about both these words, and all those between.
fn ModelArticle.is_latest(self, which: Int, one: Int, other: Int) -> Bool {
  for at in min(one, other)..=max(one, other) {
    if @latest_choice(at) != some(which) { return false }
  }

  true
}

// Whether the latest choice about each of its words accepted its heading. A later choice ends what
// was said of a mention, from the first word that it takes.
fn ModelArticle.allows(self, mention: Mention) -> Bool {
  for at in mention.first..mention.end {
    latest = @latest_choice(at) else continue
    standing = @choices[latest].shown.filter(it => @is_latest(latest, it.first, at))
    if not @choices[latest].accepted.has(mention.heading)
        or not standing.any(it => it.first <= at)
        or not standing.any(it => it.heading == mention.heading) {
      return false
    }
  }

  true
}

fn ModelArticle.status_of(self, proposal: [Mention]) -> Text {
  if proposal.all(it => @verdict(it) is not none) { return "decided" }
  is_plain = proposal.all(it => {
    it.heading == proposal[0].heading
      and @verdict(it) is none
      and @allows(it)
      and not @doubted.has(it.heading)
      and not it.touches_break(@words)
  })

  if is_plain { "proposed" } else { "question" }
}

fn ModelArticle.wording(self, proposal: [Mention]) -> Text {
  var text = ""
  for at, placed in @words {
    if not proposal.any(it => it.covers(at)) { continue }
    text.add(placed.word.written)
    if not placed.is_broken { text.add(" ") }
  }

  copy text.trim()
}

fn ModelArticle.has_choice_about(self, mention: Mention) -> Bool {
  @choices.any(choice => choice.shown.any(it => it.first < mention.end and mention.first < it.end))
}

fn ModelArticle.pages_under(self, heading: Str) -> List<Int> {
  @cited.filter(it => it.heading == heading).map(it => it.page)
}

fn ModelArticle.as_draft(self, title: Str, pages: [Text]) -> Text {
  draft(@first_page, pages.map(it => it[..]), title)
}

data ModelStanding { id: Text, wording: Text, shown: List<Text>, accepted: List<Text> }

// A proposal's status, the mentions that it puts in the index, and the standing choice behind that.
data Outcome { status: Text, accepted: List<Mention> = [], standing_choice: Text? = none }

pub type Model {
  vocabulary: Vocabulary = Vocabulary {},
  ids: Map<Slot, Text> = Map(),
  articles: List<ModelArticle> = [],
  standing: List<ModelStanding> = [],
}

pub fn Model.new(editor: TestClient) -> Model {
  var model = Model {}
  for slot in Slot.all { model.save_heading(editor, slot, false) }
  model
}

pub fn Model.printed(self) -> List<Text> {
  @vocabulary.printed(@articles.flat_map(article => article.cited))
}

fn Model.proposals(self, article: ModelArticle) -> List<List<Mention>> {
  var all = List<List<Mention>>()
  for mention in @vocabulary.mentions(article.words) {
    match all.find_where(proposal => proposal.any(it => it.covers(mention.first))) {
      some(at) => all[at].push(mention)
      none => all.push([mention])
    }
  }

  all
}

// Whether it shares a word with any run of words that a standing choice turned down for its
// heading.
fn Model.is_turned_down(self, article: ModelArticle, mention: Mention) -> Bool {
  for standing in @standing {
    if not standing.shown.has(mention.heading) or standing.accepted.has(mention.heading) {
      continue
    }

    for first in 0..mention.end {
      for end in first + 1..=article.words.size {
        wording = article.wording([Mention { ..mention, first, end }])
        if end > mention.first and wording == standing.wording { return true }
        if article.words[end - 1].stops_name { break }
      }
    }
  }

  false
}

fn Model.outcome(self, article: ModelArticle, proposal: [Mention]) -> Outcome {
  is_open = proposal.all(it => {
    not it.touches_break(article.words) and not article.has_choice_about(it)
  })

  for standing in @standing {
    if not is_open or standing.wording != article.wording(proposal) { continue }
    if not proposal.all(it => standing.shown.has(it.heading)) { continue }
    accepted = proposal.filter(it => standing.accepted.has(it.heading))
    if accepted.any(it => article.doubted.has(it.heading))
        or proposal.any(it => not accepted.has(it) and article.upheld.has(it.heading)) {
      return Outcome { status: "question" }
    }

    return Outcome { status: "decided", accepted, standing_choice: standing.id }
  }

  status = article.status_of(proposal)
  if status == "question"
      or (status == "proposed" and proposal.any(it => @is_turned_down(article, it))) {
    return Outcome { status: "question" }
  }

  Outcome { status, accepted: proposal.filter(it => article.verdict(it) != some(false)) }
}

fn Model.is_question(self, article: ModelArticle, proposal: [Mention]) -> Bool {
  @outcome(article, proposal).status == "question"
}

// Compares a list of candidates, in any order.
fn check_candidates(sent: json.Node, shown: [Text], accepted: [Text]) {
  found = sent.items().map(it => (it.at("heading").text(), it.at("is_accepted").bool()))
  expect found.sorted() == Set.of(shown).map(id => (copy id, accepted.has(id))).sorted()
}

// Compares what the server proposes for each article.
pub fn Model.check_proposals(self, editor: TestClient) {
  for article in @articles {
    reply = json.parse(editor.get("/articles/{article.id}/proposals").body)
    (all_sent, proposals) = (reply.at("proposals").items(), @proposals(article))
    expect all_sent.count() == proposals.size
    for at, proposal in proposals {
      (sent, outcome) = (reply.at("proposals").item(at), @outcome(article, proposal))
      expect sent.at("status").text() == outcome.status
      expect sent.at("standing_choice").opt_text() == outcome.standing_choice
      check_candidates(
        sent.at("candidates"),
        proposal.map(it => it.heading),
        outcome.accepted.map(it => it.heading),
      )
    }
  }
}

pub fn Model.check_standing(self, editor: TestClient) {
  reply = json.parse(editor.get("/standing-choices?limit=100").body)
  expect reply.at("choices").items().map(it => it.at("id").text()) == @standing.map(it => it.id)
  for at, standing in @standing {
    sent = reply.at("choices").item(at)
    expect sent.at("words").text().replace("-", " ") == standing.wording
    check_candidates(sent.at("candidates"), standing.shown, standing.accepted)
  }
}

// Each of the issue's questions, by its article and its position among that article's proposals.
fn Model.questions(self, issue: Int) -> List<(Text, Int)> {
  var found = List<(Text, Int)>()
  for article in @articles {
    if article.issue != issue or article.status is :withdrawn { continue }
    for at, proposal in @proposals(article) {
      if @is_question(article, proposal) { found.push((article.id, at)) }
    }
  }

  found
}

// Follows each issue's list to its end, and compares it with what the articles show.
pub fn Model.check_questions(self, editor: TestClient) {
  for issue in 1..=2 {
    var expected = @questions(issue), cursor: Text? = ""
    total = expected.size
    while cursor is some(from) {
      reply = editor.get("/issues/{issue}/questions?limit=8&cursor={from}")
      expect reply.int_at("total") == total
      expect reply.int_at("questions.size") == min(expected.size, 8)
      for place in 0..min(expected.size, 8) {
        (id, at) = expected.remove(0)
        shown = editor.get("/articles/{id}/proposals").json_at("proposals.{at}")
        expect reply.json_at("questions.{place}").starts_with(shown.trim_suffix("}"))
        expect reply.text_at("questions.{place}.article.id") == id
      }

      cursor = json.parse(reply.body).at("next").opt_text()
      expect (cursor is none) == expected.is_empty()
    }
  }
}

// Compares what each issue says of its articles.
pub fn Model.check_issues(self, editor: TestClient) {
  for issue in 1..=2 {
    sent = editor.get("/issues/{issue}")
    for at, article in @articles.filter(it => it.issue == issue) {
      expect sent.text_at("articles.{at}.status") == article.status.name
      expect sent.int_at("articles.{at}.revision") == article.revision
    }
  }
}

// Compares the articles that a reader is shown under each heading.
pub fn Model.check_titles(self) {
  for _, id in @ids {
    var expected = List<Text>()
    for issue in 1..=2 {
      for lowest in 1..=(@articles.flat_map(it => it.pages_under(id)).max() else 0) {
        for article in @articles {
          pages = article.pages_under(id)
          if article.issue == issue and pages.min() == some(lowest) {
            expected.push("{issue}: {article.title} on {page_text(pages)}")
          }
        }
      }
    }

    if not expected.is_empty() { expect titles(id) == expected }
  }
}

// Returns none if the article has an open question.
fn Model.citations(self, article: ModelArticle) -> List<ModelCitation>? {
  if @proposals(article).any(it => @is_question(article, it)) { return none }
  var cited = List<ModelCitation>()
  for mention in @proposals(article).flat_map(it => @outcome(article, it).accepted) {
    for word in article.words[mention.first..mention.end] {
      cited.push(ModelCitation {
        heading: mention.heading,
        issue: article.issue,
        page: word.page,
        name: mention.name,
      })
    }
  }

  cited
}

// `named` has positions among the articles, and revisions.
fn Model.release(edit self, editor: TestClient, issue: Int, named: List<(Int, Int)>? = none) {
  body = named.map(all => naming(all.map(((at, revision)) => (@articles[at].id, revision)))) else ""
  has_questions = editor.get("/issues/{issue}/questions").int_at("questions.size") > 0
  reply = editor.post("/issues/{issue}/release", body)
  if named is none { expect has_questions == reply.contains("open_questions") }
  for (at, revision) in named else [] {
    article = @articles[at]
    if article.issue != issue or article.status is not :draft or article.revision != revision {
      expect reply.text_at("error") == "drafts_changed" and reply.contains(article.id)
      return
    }
  }

  var released = copy @articles
  for at, article in @articles {
    if article.issue != issue or article.status is :withdrawn { continue }
    if article.status is :draft and named is some(all) and not all.any(it => it.0 == at) {
      continue
    }

    released[at].status = :published
    released[at].cited = @citations(article) else {
      expect reply.text_at("error") == "open_questions" and reply.contains(article.id)
      return
    }
  }

  expect reply.status() == 200
  @articles = released
}

fn Model.revise(edit self, editor: TestClient, which: Int, story: Story) {
  edit article = @articles[which]
  (pages, words) = lay_out(story, article.first_page)
  reply = editor.put("/articles/{article.id}", article.as_draft(article.title, pages))
  expect reply.status() == if article.status is :draft { 200 } else { 409 }
  if article.status is not :draft or pages == article.pages { return }
  for mention in article.choices.flat_map(it => it.shown) {
    if article.verdict(mention) == some(false) {
      article.doubted.push(mention.heading)
    } else {
      article.upheld.push(mention.heading)
    }
  }

  (article.pages, article.words, article.choices) = (pages, words, [])
  article.revision += 1
}

fn Model.retitle(edit self, editor: TestClient, which: Int, title: Text) {
  edit article = @articles[which]
  reply = editor.put("/articles/{article.id}", article.as_draft(title, article.pages))
  expect reply.status() == if article.status is :draft { 200 } else { 409 }
  if article.status is not :draft or title == article.title { return }
  article.title = title
  article.revision += 1
}

fn Model.choose(
  edit self,
  editor: TestClient,
  which: Int,
  position: Int,
  accepts: u8,
  is_standing: Bool = false,
) {
  proposals = @proposals(@articles[which])
  if proposals.is_empty() { return }
  shown = proposals[position % proposals.size]
  var accepted = List<Text>()
  for slot, id in @ids {
    if ((accepts >> Int(slot)) & 1) == 1 and shown.any(it => it.heading == id) { accepted.push(id) }
  }

  (article, at) = (@articles[which], position % proposals.size)
  if not is_standing {
    choose(editor, article.id, at, accepted)
  } else if shown.any(it => it.touches_break(article.words)) {
    reply = editor.put(proposal_path(editor, article.id, at), standing_choice(accepted))
    expect reply.text_at("error") == "broken_word"
    return
  } else {
    (id, wording) = (choose_standing(editor, article.id, at, accepted), article.wording(shown))
    @standing.retain(it => it.wording != wording)
    @standing.push(ModelStanding { id, wording, shown: shown.map(it => it.heading), accepted })
  }

  @articles[which].choices.push(Choice { shown, accepted })
}

fn Model.answer_questions(edit self, editor: TestClient, issue: Int, accepts: u8) {
  for which, article in copy @articles {
    for position, proposal in @proposals(article) {
      if article.issue == issue and @is_question(article, proposal) {
        @choose(editor, which, position, accepts)
      }
    }
  }
}

fn Model.delete_article(edit self, editor: TestClient, which: Int) {
  is_published = @articles[which].status is :published
  status = editor.delete("/articles/{@articles[which].id}").status()
  expect status == if is_published { 409 } else { 204 }
  if not is_published { @articles.remove(which) }
}

// The names by which an article is indexed under this heading, and that the edit would take away.
fn Model.names_lost(self, id: Text, edited: ModelHeading) -> List<LostName> {
  cited = @articles.flat_map(article => article.cited).filter(it => it.heading == id)
  heading = @vocabulary.headings.get(id) else panic("it was saved")
  heading.names()
    .map(name => LostName {
      name,
      issues: [1, 2].filter(issue => cited.any(it => it.name == name and it.issue == issue)),
    })
    .filter(it => not it.issues.is_empty() and not edited.names().has(it.name))
}

data LostName is Json { name: Text, issues: List<Int> }

// Adds the heading, or replaces it. Eryri refers to all the others that there are by then.
fn Model.save_heading(
  edit self,
  editor: TestClient,
  slot: Slot,
  is_edited: Bool,
  drops_names: Bool = false,
) {
  var heading = edition(slot, is_edited)
  for other, id in @ids {
    if slot is :eryri and other != slot { heading.see_also.push(id) }
  }

  body = json.encode(heading)
  reply = match @ids.get(slot) {
    some(id) => editor.put("/headings/{id}", if drops_names { dropping_names(body) } else { body })
    none => editor.post("/headings", body)
  }

  lost = @ids.get(slot).map(id => @names_lost(id, heading)) else []
  if not drops_names and not lost.is_empty() {
    expect reply.text_at("error") == "name_in_use" and reply.json_at("names") == json.encode(lost)
    return
  }

  @ids[slot] = reply.text_at("id")
  @vocabulary.headings[reply.text_at("id")] = heading
}

fn Model.delete_heading(edit self, editor: TestClient, slot: Slot) {
  id = @ids.swap_remove(slot) else return
  expect editor.delete("/headings/{id}").status() == 204
  _ = @vocabulary.headings.swap_remove(id)
  for edit standing in @standing { standing.shown.retain(it => it != id) }
  @standing.retain(it => not it.shown.is_empty())
}

fn alphabet_json(order: Order) -> Text {
  match order {
    :welsh => welsh.alphabet_json()
    :without_exceptions => welsh.alphabet_json().replace(`"ban|gor", `, "")
    :english => json.object()
      .put("letters", "abcdefghijklmnopqrstuvwxyz".char_list().map(it => "{it}"))
      .finish()
  }
}

fn issue_number(is_second: Bool) -> Int {
  if is_second { 2 } else { 1 }
}

pub fn Model.take_step(edit self, editor: TestClient, step: Step) {
  count = @articles.size
  match step {
    :write(is_second, page, story) => {
      (issue, first_page) = (issue_number(is_second), page + 1)
      (pages, words) = lay_out(story, first_page)
      title = "Stori {count}"
      id = write(editor, issue, first_page, pages.map(it => it[..]), title)
      @articles.push(ModelArticle { id, issue, title, first_page, pages, words })
    }
    :revise(which, story) => if count > 0 { @revise(editor, which % count, story) }
    :retitle(which, number) => if count > 0 { @retitle(editor, which % count, "Stori {number}") }
    :choose(which, position, accepts) => if count > 0 {
      @choose(editor, which % count, position, accepts)
    }
    :choose_standing(which, position, accepts) => if count > 0 {
      @choose(editor, which % count, position, accepts, is_standing: true)
    }
    :delete_standing(which) => if not @standing.is_empty() {
      removed = @standing.remove(which % @standing.size)
      expect editor.delete("/standing-choices/{removed.id}").status() == 204
    }
    :release(is_second) => @release(editor, issue_number(is_second))
    :release_named(is_second, named) => if count > 0 {
      @release(
        editor,
        issue_number(is_second),
        named.map(((which, is_stale)) => {
          at = which.floor_mod(count)
          (at, @articles[at].revision - if is_stale { 1 } else { 0 })
        }),
      )
    }
    :answer_and_release(is_second, accepts) => {
      @answer_questions(editor, issue_number(is_second), accepts)
      @release(editor, issue_number(is_second))
    }
    :withdraw(which) => if count > 0 {
      edit article = @articles[which % count]
      withdraw(editor, article.id)
      article.status = :withdrawn
      article.cited = []
    }
    :delete_article(which) => if count > 0 { @delete_article(editor, which % count) }
    :save_heading(slot, is_edited) => @save_heading(editor, slot, is_edited)
    :save_dropping_names(slot, is_edited) =>
      @save_heading(editor, slot, is_edited, drops_names: true)
    :delete_heading(slot) => @delete_heading(editor, slot)
    :set_alphabet(order) => {
      expect editor.put("/alphabet", alphabet_json(order)).status() == 204
      @vocabulary.order = order
    }
    :set_nasals(has_nasals) => {
      table = welsh.mutations_json().replace(`"ngh"`, if has_nasals { `"ngh"` } else { `"x"` })
      expect editor.put("/mutations", table).status() == 204
      @vocabulary.has_nasals = has_nasals
    }
    :crash => {
      kill()
      start([])
    }
  }
}
