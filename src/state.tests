// These break each of `State.rules` on purpose. The routes never do, so nothing else would notice
// if a rule were weakened.
import json
import ./articles { Page }
import ./entries
import ./headings { Heading }
import ./index { Citation }
import ./matching { Match, Passage }
import ./publishing { NamesInUse }
import ./review { Proposal, Review }
import ./welsh

const eryri = Heading { name: "Eryri", kind: :place, see_from: ["Snowdonia"] }

fn write(edit state: State, id: Str, author: Str) {
  state.articles.add_draft(id, 1, author, "Stori", [Page { number: 1, text: "Eryri" }])
}

fn cite(edit state: State, article: Str, phrases: List<Text>) {
  _ = state.index.cite(1, article, Map.of_pairs([("eryri", Citation { pages: [1], phrases })]))
}

fn relist(edit state: State) { state.index.relist("eryri", eryri, welsh.letters()) }

// Returns the rule that the edit breaks, or "". Gwen has a draft, and a published article that
// is the only one about Eryri.
fn broken_by(user: Str, role: Int, make_edit: fn(edit State)) -> Text {
  var before = State {}
  write(edit before, "draft", "gwen")
  write(edit before, "published", "gwen")
  before.articles.publish("published")
  before.index.add_title("published", "Stori")
  cite(edit before, "published", ["snowdonia"])
  relist(edit before)

  var after = copy before, tx = saved_state.fake_tx(user, Moment.epoch(), role)
  make_edit(edit after)
  saved_state.run_rules(before, after, edit tx)
  "{(tx.broken_rule else return "").text()}"
}

fn broken_by_editor(make_edit: fn(edit State)) -> Text {
  broken_by("eleri", access.editor_role, make_edit)
}

test "volunteers change nothing but their own drafts" {
  expect broken_by("gwen", 0, state => state.articles.remove("draft")) == ""
  expect broken_by("huw", 0, state => state.articles.remove("draft")).contains("own drafts")
  expect broken_by("gwen", 0, state => state.articles.publish("draft")).contains("own drafts")
  expect broken_by("gwen", 0, state => state.headings.save("eryri", eryri)).contains("but drafts")
  expect broken_by("gwen", 0, state => state.set_alphabet(welsh.letters())).contains("but drafts")
  expect broken_by("gwen", 0, state => state.index.remove_heading("eryri")).contains("but drafts")
  expect broken_by("gwen", 0, state => state.index.remove_title("published")).contains("but drafts")
}

fn choose(edit state: State) {
  var review = Review()
  found = Match { first: 0, end: 1, heading: "eryri", phrase: "eryri" }
  review.decide(Proposal { matches: [found] }, ["eryri"])
  state.articles.set_review("draft", review)
}

test "a volunteer can't make a choice, even in their own draft" {
  expect broken_by("gwen", 0, choose).contains("makes a choice")
  expect broken_by_editor(choose) == ""
}

fn choose_for_good(edit state: State) {
  found = Match { first: 0, end: 1, heading: "eryri", phrase: "eryri" }
  passage = Passage(state.articles.pages("draft"))
  state.standing_choices.keep("choice", passage, Proposal { matches: [found] }, [])
}

test "a standing choice is an editor's, and changes nothing that readers see" {
  expect broken_by("gwen", 0, state => choose_for_good(edit state)).contains("standing choices")
  expect broken_by_editor(state => choose_for_good(edit state)) == ""
  expect broken_by_editor(state => {
    choose_for_good(edit state)
    state.index.remove_heading("eryri")
  }).contains("standing choices")
}

test "an article can't skip being a draft, or come back once withdrawn" {
  expect broken_by_editor(state => {
    write(edit state, "new", "eleri")
    state.articles.publish("new")
  }).contains("a draft first")

  expect not may_become(:withdrawn, each(Status.draft, :published))
  expect not may_become(:published, :draft) and not may_become(:published, none)
}

test "text can't be changed on its way into the index" {
  expect broken_by_editor(state => {
    state.articles.revise("draft", "Stori", [Page { number: 1, text: "Bala" }])
    state.articles.publish("draft")
  }).contains("draft's text")
}

test "the index can't cite a draft, or go on citing a withdrawn article" {
  expect broken_by_editor(state => cite(edit state, "draft", [])).contains("only published")
  expect broken_by_editor(state => state.articles.withdraw("published")).contains("only published")
}

test "the index has an article's own title while it's published, and at no other time" {
  expect broken_by_editor(state => state.index.add_title("draft", "Stori")).contains("titles")
  expect broken_by_editor(state => state.index.add_title("published", "Arall")).contains("titles")
  expect broken_by_editor(state => state.index.remove_title("published")).contains("titles")
  expect broken_by_editor(state => state.articles.publish("draft")).contains("titles")
  expect broken_by_editor(state => {
    state.articles.withdraw("published")
    state.index.remove_heading("eryri")
  }).contains("titles")
}

test "work on a draft can't change what readers see, even if an editor does it" {
  work = each(0..3)
  expect broken_by_editor(state => {
    match work {
      0 => write(edit state, "new", "eleri")
      1 => choose(edit state)
      else => state.articles.withdraw("draft")
    }

    state.index.add_issue(1, "Stori")
  }).contains("work on a draft")
}

test "a line can't outlive its citations" {
  expect broken_by_editor(state => { _ = state.index.cite(1, "published", Map()) })
    .contains("lines")
  expect broken_by_editor(state => cite(edit state, "published", [])).contains("lines")
  expect broken_by_editor(state => {
    cite(edit state, "published", [])
    relist(edit state)
  }) == ""
}

fn names_held(take state: State) -> List<Text> {
  renamed = Heading { name: "Gwynedd", kind: :place }
  publishing.revise_heading(edit state, "eryri", renamed, false) catch NamesInUse(in_use) {
    return in_use.names.map(it => it.name)
  }

  []
}

// A paper with the sample tables, issue 1 and this heading.
fn paper_with(id: Str, heading: Heading) -> State {
  var state = State {}
  state.set_alphabet(welsh.letters())
  state.set_mutations(json.decode<MutationTable>(welsh.mutations_json()))
  state.headings.save(id, heading)
  state.issues.insert(1, Issue { title: "Ionawr" })
  state
}

// No route makes such a citation now, but early versions did.
test "a citation that was saved without its names holds them all, until its issue is released" {
  var state = paper_with("eryri", eryri)
  write(edit state, "published", "gwen")
  publishing.release(edit state, 1, none)
  cite(edit state, "published", [])
  expect names_held(copy state) == ["Eryri", "Snowdonia"]

  publishing.release(edit state, 1, none)
  expect names_held(state) == ["Eryri"]
}

// Bethel's pages in issue 1, and then each of its articles.
fn shown_for_bethel(state: State) -> List<Text> {
  some(:heading(entry)) = entries.find(state.index, "bethel") else panic("it's listed")
  articles = entry.issues[0].articles else panic("one heading's entry has them")
  [entry.issues[0].pages] + articles.map(it => "{it.title} on {it.pages}")
}

// Earlier versions saved all that a release does now, but for the titles.
test "an issue that was released without titles shows no articles, until it's released again" {
  var state = paper_with("bethel", Heading { name: "Bethel", kind: :place })
  state.articles.add_draft("a", 1, "gwen", "Ffair yr ysgol", [3, 4].map(number => Page {
    number,
    text: "Bethel.",
  }))

  state.articles.add_draft("b", 1, "gwen", "Oedfa", [Page { number: 5, text: "ym Methel" }])
  state.articles.add_draft("c", 1, "gwen", "Cwyn", [Page { number: 9, text: "Bethel" }])
  publishing.release(edit state, 1, none)
  for id in ["a", "b", "c"] { state.index.remove_title(id) }
  expect shown_for_bethel(state) == ["3–5, 9"]
  publishing.withdraw(edit state, "c")
  expect shown_for_bethel(state) == ["3–5"]

  publishing.release(edit state, 1, if each(false, true) { some([]) } else { none })
  expect shown_for_bethel(state) == ["3–5", "Ffair yr ysgol on 3–4", "Oedfa on 5"]
}

// No route accepts these now, but earlier versions did.
test "saved titles and headings with control characters are still released and read" {
  var state = paper_with("bethel", Heading { name: "Bethel\u{202e}", kind: :place })
  state.issues.put(1, Issue { title: "Ionawr\n2027" })
  state.articles.add_draft("a", 1, "gwen", "Ffair\u{0}", [Page { number: 3, text: "Bethel" }])
  publishing.release(edit state, 1, none)
  expect shown_for_bethel(state) == ["3", "Ffair\u{0} on 3"]
}
