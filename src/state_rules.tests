// These break each of `State.rules` on purpose. The routes never do, so nothing else would notice
// if a rule were weakened.
import ./articles { Page }
import ./headings { Heading }
import ./index { Citation }
import ./matching { Match, Passage }
import ./proposals { Proposal }
import ./review { Review }
import ./welsh

const eryri = Heading { name: "Eryri", kind: :place, see_from: ["Snowdonia"] }

fn write(edit state: State, id: Str, author: Str) {
  state.articles.add_draft(id, 1, author, "Stori", [Page { number: 1, text: "Eryri" }])
}

fn cite(edit state: State, article: Str, phrases: List<Text>) {
  _ = state.index.cite(1, article, Map.of_pairs([("eryri", Citation { pages: [1], phrases })]))
}

fn relist(edit state: State) { state.index.relist("eryri", eryri, welsh.letters()) }

// Returns the rule that the edit breaks, or "". Gwen has a draft, and a published article that
// is the only one about Eryri.
fn broken_by(user: Str, role: Int, make_edit: fn(edit State)) -> Text {
  var before = State {}
  write(edit before, "draft", "gwen")
  write(edit before, "published", "gwen")
  before.articles.publish("published")
  before.index.set_article_title("published", "Stori")
  cite(edit before, "published", ["snowdonia"])
  relist(edit before)

  var after = copy before, tx = saved_state.fake_tx(user, Moment.epoch(), role)
  make_edit(edit after)
  saved_state.run_rules(before, after, edit tx)
  "{(tx.broken_rule else return "").text()}"
}

fn broken_by_editor(make_edit: fn(edit State)) -> Text {
  broken_by("eleri", access.editor_role, make_edit)
}

test "volunteers change nothing but their own drafts" {
  expect broken_by("gwen", 0, state => state.articles.remove("draft")) == ""
  expect broken_by("huw", 0, state => state.articles.remove("draft")).contains("own drafts")
  expect broken_by("gwen", 0, state => state.articles.publish("draft")).contains("own drafts")
  expect broken_by("gwen", 0, state => state.headings.save("eryri", eryri)).contains("but drafts")
  expect broken_by("gwen", 0, state => state.set_alphabet(welsh.letters())).contains("but drafts")
  expect broken_by("gwen", 0, state => state.index.remove_heading("eryri")).contains("but drafts")
  expect broken_by("gwen", 0, state => state.index.remove_article_title("published"))
    .contains("but drafts")
}

fn choose(edit state: State) {
  var review = Review()
  found = Match { first: 0, end: 1, heading: "eryri", phrase: "eryri" }
  review.decide(Proposal { matches: [found] }, ["eryri"])
  state.articles.set_review("draft", review)
}

test "a volunteer can't make a choice, even in their own draft" {
  expect broken_by("gwen", 0, choose).contains("makes a choice")
  expect broken_by_editor(choose) == ""
}

fn choose_standing(edit state: State) {
  found = Match { first: 0, end: 1, heading: "eryri", phrase: "eryri" }
  passage = Passage(state.articles.pages("draft"))
  state.standing_choices.make("choice", passage, Proposal { matches: [found] }, [])
}

test "a standing choice is an editor's, and changes nothing that readers see" {
  expect broken_by("gwen", 0, state => choose_standing(edit state)).contains("standing choices")
  expect broken_by_editor(state => choose_standing(edit state)) == ""
  expect broken_by_editor(state => {
    choose_standing(edit state)
    state.index.remove_heading("eryri")
  }).contains("standing choices")
}

test "an article can't skip being a draft, or come back once withdrawn" {
  expect broken_by_editor(state => {
    write(edit state, "new", "eleri")
    state.articles.publish("new")
  }).contains("a draft first")

  expect not may_become(:withdrawn, each(Status.draft, :published))
  expect not may_become(:published, :draft) and not may_become(:published, none)
}

test "text can't be changed on its way into the index" {
  expect broken_by_editor(state => {
    state.articles.revise("draft", "Stori", [Page { number: 1, text: "Bala" }])
    state.articles.publish("draft")
  }).contains("draft's text")
}

test "the index can't cite a draft, or go on citing a withdrawn article" {
  expect broken_by_editor(state => cite(edit state, "draft", [])).contains("only published")
  expect broken_by_editor(state => state.articles.withdraw("published")).contains("only published")
}

test "the index has an article's own title while it's published, and at no other time" {
  expect broken_by_editor(state => state.index.set_article_title("draft", "Stori"))
    .contains("titles")
  expect broken_by_editor(state => state.index.set_article_title("published", "Arall"))
    .contains("titles")
  expect broken_by_editor(state => state.index.remove_article_title("published")).contains("titles")
  expect broken_by_editor(state => state.articles.publish("draft")).contains("titles")
  expect broken_by_editor(state => {
    state.articles.withdraw("published")
    state.index.remove_heading("eryri")
  }).contains("titles")
}

test "work on a draft can't change what readers see, even if an editor does it" {
  work = each(0..3)
  expect broken_by_editor(state => {
    match work {
      0 => write(edit state, "new", "eleri")
      1 => choose(edit state)
      else => state.articles.withdraw("draft")
    }

    state.index.set_issue_title(1, "Stori")
  }).contains("work on a draft")
}

test "a line can't outlive its citations" {
  expect broken_by_editor(state => { _ = state.index.cite(1, "published", Map()) })
    .contains("lines")
  expect broken_by_editor(state => cite(edit state, "published", [])).contains("lines")
  expect broken_by_editor(state => {
    cite(edit state, "published", [])
    relist(edit state)
  }) == ""
}
