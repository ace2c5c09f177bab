// The changes that readers can see. Each brings the index up to date in the same change.
import error
import ./alphabet { Alphabet }
import ./headings { Heading }
import ./index { Citation }
import ./matching { Match, Passage }
import ./state { State }

fn relist(edit state: State, ids: [Text], alphabet: Alphabet) {
  for id in Set.of(ids) {
    heading = state.headings.rows.get(id) else panic("only a heading that exists is cited")
    state.index.relist(id, heading, alphabet)
  }
}

fn citations_for(matches: [Match], passage: Passage) -> Map<Text, Citation> {
  var citations = Map<Text, Citation>()
  for found in matches {
    edit citation = citations.get_or_insert(found.heading, Citation {})
    for page in passage.pages_of(found.first, found.end) { citation.pages.push_unique(page) }
    if found.see_from is some(phrase) { citation.see_from.push_unique(phrase) }
  }

  citations
}

// The citations of each article that a release would publish.
fn plan_release(state: State, issue: Int) -> Map<Text, Map<Text, Citation>> {
  var matcher = state.matcher(), plan = Map<Text, Map<Text, Citation>>()
  for (id, article) in state.articles.in_issue(issue) {
    if article.status is :withdrawn { continue }
    passage = Passage(state.articles.pages(id))
    matches = state.articles.review(id).settled(matcher.matches(passage))
      else fail error.with_field(
        error.conflict("has a word that is waiting for an editor's choice", code: "open_questions"),
        "articles.{id}",
      )

    plan[id] = citations_for(matches, passage)
  }

  plan
}

// Publishes an issue's drafts, and indexes all of its articles by today's headings and choices.
pub fn release(edit state: State, number: Int) {
  issue = error.found(state.issues.get(number))
  var changed = List<Text>()
  for id, citations in plan_release(state, number) {
    state.articles.publish(id)
    changed.append(state.index.cite(number, id, citations))
  }

  state.index.add_issue(number, issue.title)
  relist(edit state, changed, state.alphabet_in_use())
}

// This is final, so that a later release of the issue can't bring the article back.
pub fn withdraw(edit state: State, id: Str) {
  article = state.articles.get(id)
  state.articles.withdraw(id)
  if article.status is :published {
    changed = state.index.cite(article.issue, id, Map())
    relist(edit state, changed, state.alphabet_in_use())
  }
}

pub fn set_alphabet(edit state: State, alphabet: Alphabet) {
  state.set_alphabet(alphabet)
  relist(edit state, state.index.listed_headings(), alphabet)
}

pub fn revise_heading(edit state: State, id: Str, heading: Heading) {
  if not state.headings.rows.has(id) { fail error.not_found() }
  state.headings.save(id, heading)
  if state.index.lists(id) { relist(edit state, [id], state.alphabet_in_use()) }
}

pub fn remove_heading(edit state: State, id: Str) {
  if not state.headings.rows.has(id) { fail error.not_found() }
  state.headings.remove(id)
  state.index.remove_heading(id)
}
