// The changes that readers can see. Each brings the index up to date in the same change.
import error
import json { Json }
import ./alphabet { Alphabet }
import ./articles { Article, Articles, NamedDraft, PageNumber, about_article, is_indexed }
import ./headings { Heading }
import ./index { Citation, CitationKey, Index, LineKey }
import ./matching { Match, Passage }
import ./scans { Scan }
import ./state { State }
import ./words

fn relist(edit state: State, ids: [Text], alphabet: Alphabet) {
  claim identical(state.index.citations, old state.index.citations)
  claim identical(state.index.issue_titles, old state.index.issue_titles)
  claim identical(state.index.article_titles, old state.index.article_titles)
  claim every line: LineKey {
    if ids.has(line.0) {
      state.index.is_right_about(line)
    } else {
      state.index.lines.row(line) == (old state).index.lines.row(line)
    }
  }

  claim every id in ids { state.has_see_lines(id) }
  claim every line: LineKey {
    if ids.has(line.0) { state.index.is_sorted_by(alphabet, line) }
  }

  distinct = Set.of(ids)
  for id in distinct {
    invariant every line: LineKey {
      if ids.has(line.0) and not _rest.has(line.0) {
        state.index.is_right_about(line)
      } else {
        state.index.lines.row(line) == (old state).index.lines.row(line)
      }
    }

    invariant every done in ids { _rest.has(done) or state.has_see_lines(done) }
    invariant every line: LineKey {
      if ids.has(line.0) and not _rest.has(line.0) { state.index.is_sorted_by(alphabet, line) }
    }

    heading = state.headings.rows.get(id) else panic("only a heading that exists is cited")
    state.index.relist(id, heading, alphabet)
  }
}

// Each heading is cited on the pages of its matches, and on no others.
fn citations_for(matches: [Match], passage: Passage) -> Map<Text, Citation> {
  claim every heading: Text {
    every page: PageNumber {
      is_cited(result, heading, page) == any found in matches {
        found.heading == heading and passage.is_on(found.first, found.end, page)
      }
    }
  }

  claim every _, citation in result { not citation.pages.is_empty() }

  // It has each name that they call it by, and no other.
  claim every heading: Text {
    every phrase: Text {
      is_named(result, heading, phrase)
        == any found in matches { found.heading == heading and found.phrase == phrase }
    }
  }

  var citations = Map<Text, Citation>()
  for at, found in matches {
    invariant every heading: Text {
      every page: PageNumber {
        is_cited(citations, heading, page) == any done in 0..at {
          matches[done].heading == heading
            and passage.is_on(matches[done].first, matches[done].end, page)
        }
      }
    }

    invariant every heading: Text {
      every phrase: Text {
        is_named(citations, heading, phrase) == any done in 0..at {
          matches[done].heading == heading and matches[done].phrase == phrase
        }
      }
    }

    citations.get_or_insert(found.heading, Citation {})
      .add(passage.pages_of(found.first, found.end), found.phrase)
  }

  citations
}

spec fn is_cited(citations: Map<Text, Citation>, heading: Text, page: PageNumber) -> Bool {
  citations.get(heading) is some(citation) and citation.pages.has(page)
}

spec fn is_named(citations: Map<Text, Citation>, heading: Text, phrase: Text) -> Bool {
  citations.get(heading) is some(citation) and citation.phrases.has(phrase)
}

fn is_unchanged(articles: Articles, issue: Int, named: NamedDraft) -> Bool {
  articles.rows.get(named.id) is some(article)
    and article.status is :draft
    and article.issue == issue
    and article.revision == named.revision
}

fn check_unchanged(articles: Articles, issue: Int, drafts: [NamedDraft]) {
  claim succeeds == every named in drafts { is_unchanged(articles, issue, named) }

  for named in drafts {
    if not is_unchanged(articles, issue, named) {
      fail about_article(
        error.conflict("is not a draft of this issue at that revision", code: "drafts_changed"),
        named.id,
      )
    }
  }
}

// The citations of each article that a release would publish.
fn plan_release(
  state: State,
  issue: Int,
  drafts: List<NamedDraft>?,
) -> Map<Text, Map<Text, Citation>> {
  claim if succeeds {
    every id, citations in result {
      state.articles.rows.row(id)?.issue == some(issue)
        and every _, citation in citations { not citation.pages.is_empty() }
    }
  }

  claim if succeeds {
    every id: Text {
      result.has(id)
        == (state.articles.rows.row(id) is some(article)
          and article.issue == issue
          and is_indexed(id, article, drafts))
    }
  }

  var matcher = state.matcher(), plan = Map<Text, Map<Text, Citation>>()
  all = state.articles.to_index(issue, drafts)
  for at, (id, _) in all {
    invariant every other: Text {
      plan.has(other) == any done in 0..at { all[done].0 == other }
    }

    scan = Scan.in_issue(edit matcher, state.articles, id)
    matches = scan.accepted(matcher, state.standing_choices) else fail about_article(
      error.conflict("has a word that is waiting for an editor's choice", code: "open_questions"),
      id,
    )

    plan[id] = citations_for(matches, scan.passage)
  }

  plan
}

// Publishes these drafts, or with no list all that the issue has. Then it indexes all the issue's
// published articles by today's headings and choices.
pub fn release(edit state: State, number: Int, drafts: List<NamedDraft>?) {
  claim if succeeds and (old state).is_sound() { state.is_sound() }

  // Each one that's named was a draft of this issue at that revision, and is published as it was.
  claim identical(state.articles.texts, old state.articles.texts)
  claim if succeeds and drafts is some(all) {
    every named in all {
      (old state).articles.rows.row(named.id) is some(was)
        and was.status is :draft
        and was.issue == number
        and was.revision == named.revision
        and state.articles.rows.row(named.id) == some(Article { ..was, status: :published })
    }
  }

  // No other article changes.
  claim if succeeds and drafts is some(all) {
    every id: Text {
      all.any(named => named.id == id)
        or state.articles.rows.row(id) == (old state).articles.rows.row(id)
    }
  }

  // The index has the title of each of the issue's published articles, and other issues' are kept.
  claim if succeeds {
    every id: Text {
      state.index.article_titles.row(id)
        == if state.articles.rows.row(id) is some(article)
            and article.issue == number
            and article.status is :published {
              some(article.title)
            } else {
              (old state).index.article_titles.row(id)
            }
    }
  }

  issue = error.found(state.issues.get(number))
  if drafts is some(named) { check_unchanged(state.articles, number, named) }
  plan = plan_release(state, number, drafts)
  state.index.set_issue_title(number, issue.title)
  var changed = List<Text>()
  for id, citations in plan {
    invariant every other: Text {
      state.articles.rows.row(other)
        == if plan.has(other)
            and not _rest.has(other)
            and (old state).articles.rows.row(other) is some(was) {
              some(Article { ..was, status: :published })
            } else {
              (old state).articles.rows.row(other)
            }
    }

    invariant every other: Text {
      state.index.article_titles.row(other)
        == if plan.has(other) and not _rest.has(other) {
          (old state).articles.rows.row(other)?.title
        } else {
          (old state).index.article_titles.row(other)
        }
    }

    invariant if (old state).is_sound() {
      every key: CitationKey { state.may_cite(key) }
    }

    invariant every key: CitationKey {
      changed.has(key.0) or state.index.citations.row(key) == (old state).index.citations.row(key)
    }

    state.articles.publish(id)
    state.index.set_article_title(id, state.articles.get(id).title)
    changed.append(state.index.cite(number, id, citations))
  }

  relist(edit state, changed, state.alphabet_in_use())
}

// This is final, so that a later release of the issue can't bring the article back.
pub fn withdraw(edit state: State, id: Str) {
  // Any article can be withdrawn.
  claim succeeds == ((old state).articles.rows.row(id) is not none)
  claim if succeeds { state.articles.rows.row(id)?.status is some(:withdrawn) }

  // Every other article keeps its citations and its title.
  claim every key: CitationKey {
    key.2 == id or state.index.citations.row(key) == (old state).index.citations.row(key)
  }

  claim every other: Text {
    other == id
      or state.index.article_titles.row(other) == (old state).index.article_titles.row(other)
  }

  // A heading's lines are left alone, or it gets each "see" line whose name one of those uses.
  claim every line: LineKey {
    state.index.lines.row(line) == (old state).index.lines.row(line) or state.has_see_lines(line.0)
  }

  // Its own citations go, and a heading stays listed exactly if it has others.
  claim if (old state).is_sound() { state.is_sound() }

  article = state.articles.get(id)
  state.articles.withdraw(id)
  if article.status is :published {
    state.index.remove_article_title(id)
    changed = state.index.cite(article.issue, id, Map())
    relist(edit state, changed, state.alphabet_in_use())
  }
}

pub fn set_alphabet(edit state: State, alphabet: Alphabet) {
  claim if (old state).is_sound() { state.is_sound() }

  // No line keeps a key from the old alphabet.
  claim if (old state).is_sound() {
    every line: LineKey { state.index.is_sorted_by(alphabet, line) }
  }

  state.set_alphabet(alphabet)
  relist(edit state, state.index.listed_headings(), alphabet)
}

pub data NameInUse is Json { name: Text, issues: List<Int> }
pub data NamesInUse { names: List<NameInUse> }

fn check_names_kept(index: Index, heading: Str, before: Heading, edited: Heading) {
  claim succeeds == every phrase: Text {
    if before.answers_to(phrase) and not edited.answers_to(phrase) {
      index.can_spare(heading.bytes, phrase)
    }
  }

  names = before.names_lost_in(edited)
  var in_use = List<NameInUse>()
  for at, name in names {
    invariant in_use.is_empty()
      == every done in 0..at { index.can_spare(heading.bytes, words.phrase(names[done])) }

    issues = index.issues_using(heading, words.phrase(name))
    prove if issues.first() is some(issue) {
      index.is_using(heading.bytes, issue, words.phrase(name))
    }

    if not issues.is_empty() { in_use.push(NameInUse { name, issues }) }
  }

  if not in_use.is_empty() { fail NamesInUse { names: in_use } }
}

// Unless `drops_names`, it fails with `NamesInUse` if published pages depend on a name that would
// go.
pub fn revise_heading(edit state: State, id: Str, heading: Heading, drops_names: Bool) {
  claim if (old state).is_sound() { state.is_sound() }

  // The heading still answers to each of its names that an article is indexed by.
  claim if succeeds and not drops_names and (old state).headings.rows.row(id) is some(was) {
    every key: CitationKey {
      if key.0 == id and state.index.citations.row(key) is some(citation) {
        every phrase in citation.phrases {
          if was.answers_to(phrase) { heading.answers_to(phrase) }
        }
      }
    }
  }

  claim identical(state.index.citations, old state.index.citations)
  claim if succeeds { state.headings.rows.row(id) == some(heading) }

  before = error.found(state.headings.rows.get(id))
  state.headings.save(id, heading)
  if not drops_names { check_names_kept(state.index, id, before, heading) }
  prove if not drops_names {
    every key: CitationKey {
      if key.0 == id and state.index.citations.row(key) is some(citation) {
        every phrase in citation.phrases {
          state.index.is_using(id.bytes, key.1, phrase)
            and not state.index.can_spare(id.bytes, phrase)
        }
      }
    }
  }

  if state.index.lists(id) { relist(edit state, [id], state.alphabet_in_use()) }
}

pub fn remove_heading(edit state: State, id: Str) {
  claim if (old state).is_sound() { state.is_sound() }

  if not state.headings.rows.has(id) { fail error.not_found() }
  state.headings.remove(id)
  state.standing_choices.remove_heading(id)
  state.index.remove_heading(id)
}
