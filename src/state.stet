// The stored data, and the rules that every change to it has to pass.
import error
import server/saved_state { Tx }
import server/store
import ./access
import ./alphabet { Alphabet, AlphabetTable }
import ./articles { Articles, Status }
import ./headings { Headings }
import ./index { CitationKey, Index, LineKey, own_line }
import ./issues { Issue }
import ./matching { Matcher }
import ./mutations { Language, MutationTable }
import ./standing_choices { StandingChoices }
import ./words

pub type State {
  // These have one row each, under `current`. A plain field would be copied by every change.
  alphabets: store.Table<Text, AlphabetTable> = store.Table(),
  mutation_tables: store.Table<Text, MutationTable> = store.Table(),

  pub headings: Headings = Headings(),
  pub issues: store.Table<Int, Issue> = store.Table(),
  pub articles: Articles = Articles(),
  pub standing_choices: StandingChoices = StandingChoices(),
  pub index: Index = Index(),
}

pub State is store.Tables

pub const database = saved_state.Database<State>.new()

const current = "current"

pub fn State.alphabet(self) -> AlphabetTable? { @alphabets.get(current) }
pub fn State.mutations(self) -> MutationTable? { @mutation_tables.get(current) }

pub fn State.set_alphabet(edit self, alphabet: Alphabet) { @alphabets.put(current, alphabet.table) }
pub fn State.set_mutations(edit self, table: MutationTable) { @mutation_tables.put(current, table) }

// For when something has been released, which can't happen without an alphabet.
pub fn State.alphabet_in_use(self) -> Alphabet {
  table = @alphabet() else panic("there's an alphabet")
  Alphabet(table) catch _ { panic("the table was checked when it was saved") }
}

// Returns none until the editors have supplied both tables.
pub fn State.language(self) -> Language? {
  if not @alphabets.has(current) { return none }
  Language(@alphabet_in_use(), try @mutations())
}

pub fn State.matcher(self) -> Matcher {
  language = @language()
    else fail error.conflict("supply the alphabet and the mutations first", code: "no_tables")
  Matcher(language, @headings)
}

// Whether the index rests on published articles alone, and has no entry that's empty or missing.
pub spec fn State.is_sound(self) -> Bool {
  (every key: CitationKey { @may_cite(key) })
    and (every id: Text { @may_show_title(id) })
    and every line: LineKey { @index.is_right_about(line) }
}

// A title in the index has to be a published article's own.
pub spec fn State.may_show_title(self, id: Text) -> Bool {
  title = @index.article_titles.row(id) else return true
  @articles.rows.row(id) is some(article)
    and article.status is :published
    and article.title == title
}

// A citation needs a page, and a published article in a released issue.
pub spec fn State.may_cite(self, key: CitationKey) -> Bool {
  (_, issue, id) = key
  citation = @index.citations.row(key) else return true
  not citation.pages.is_empty()
    and @articles.rows.row(id) is some(article)
    and article.status is :published
    and article.issue == issue
    and @index.issue_titles.row(issue) is not none
}

// Whether each of a heading's other names that a citation uses has its "see" line.
pub spec fn State.has_see_lines(self, id: Text) -> Bool {
  heading = @headings.rows.row(id) else return true
  every name in heading.see_from {
    if words.phrase(name) returns phrase {
      if @index.has_support((id, phrase)) { @index.has_line((id, phrase)) }
    }
  }
}

// In a sound index, whatever is listed has a page of a published article to turn to.
pub proof fn lines_lead_to_pages(state: State, line: LineKey) {
  require state.is_sound(), state.index.has_line(line)
  claim any key: CitationKey {
    key.0 == line.0
      and state.articles.rows.row(key.2)?.status is some(:published)
      and state.index.citations.row(key) is some(citation)
      and not citation.pages.is_empty()
      and (line.1 == own_line or citation.phrases.has(line.1))
  }
}

pub proof fn new_state_is_sound() { claim State {}.is_sound() }

pub State is saved_state.Stored {
  keeps_members = true

  fn rules(before: State, after: State, edit tx: Tx) {
    // A new table won't compile until it's listed here.
    State { alphabets, mutation_tables, headings, issues, articles, standing_choices, index } =
      after

    by_editor = access.is_by_editor(tx)
    readers_see_no_change = alphabets.all_changes(before.alphabets, (_, _, _) => false)
      and mutation_tables.all_changes(before.mutation_tables, (_, _, _) => false)
      and index.citations.all_changes(before.index.citations, (_, _, _) => false)
      and index.lines.all_changes(before.index.lines, (_, _, _) => false)
      and index.issue_titles.all_changes(before.index.issue_titles, (_, _, _) => false)
      and index.article_titles.all_changes(before.index.article_titles, (_, _, _) => false)
    editors_only = (by_editor or readers_see_no_change)
      and headings.rows.all_changes(before.headings.rows, (_, _, _) => by_editor)
      and issues.all_changes(before.issues, (_, _, _) => by_editor)
    kept_editors_only = tx.keeps_rule("volunteers change nothing but drafts", editors_only)
    proved require kept_editors_only

    own_drafts = articles.rows.all_changes(before.articles.rows, (_, was, now) => {
      (was is not some(old_row) or access.may_change(tx, old_row))
        and (now is not some(new_row) or access.may_change(tx, new_row))
    })

    kept_own_drafts = tx.keeps_rule("a volunteer changes only their own drafts", own_drafts)
    proved require kept_own_drafts

    editors_choose = articles.reviews.all_changes(before.articles.reviews, (_, _, now) => {
      by_editor or now is not some(review) or not review.has_choices()
    })

    kept_editors_choose = tx.keeps_rule("only an editor makes a choice", editors_choose)
    proved require kept_editors_choose

    // Only a heading that's deleted changes both a standing choice and the index.
    choices_stand_aside = standing_choices.rows.all_changes(
      before.standing_choices.rows,
      (_, was, _) => {
        lost_heading =
          was is some(choice) and choice.verdicts.any((id, _) => not headings.rows.has(id))
        by_editor and (readers_see_no_change or lost_heading)
      },
    )

    kept_choices_stand_aside = tx.keeps_rule(
      "only an editor changes standing choices, and readers see nothing of it",
      choices_stand_aside,
    )
    proved require kept_choices_stand_aside

    is_no_drafting = articles.texts.all_changes(before.articles.texts, (_, _, _) => false)
      and articles.reviews.all_changes(before.articles.reviews, (_, _, _) => false)
      and articles.rows.all_changes(before.articles.rows, (_, was, now) => {
        was?.status is some(:published) or now?.status is some(:published)
      })

    kept_drafts_unseen = tx.keeps_rule(
      "work on a draft changes nothing that readers see",
      is_no_drafting or readers_see_no_change,
    )
    proved require kept_drafts_unseen

    moves_forward = articles.rows.all_changes(before.articles.rows, (_, was, now) => {
      may_become(was?.status, now?.status)
    })

    kept_moves_forward =
      tx.keeps_rule("an article is a draft first, and withdrawn for good", moves_forward)
    proved require kept_moves_forward

    text_is_fixed = articles.texts.all_changes(before.articles.texts, (id, _, _) => {
      articles.rows.get(id)?.status is none | some(:draft)
    })

    kept_text_is_fixed = tx.keeps_rule("only a draft's text changes", text_is_fixed)
    proved require kept_text_is_fixed

    tx.guard_rule("the index cites only published articles", cites_only_published(before, after))
    tx.guard_rule(
      "the index's lines are those that it has pages for",
      index.lines_follow_citations(before.index),
    )

    tx.guard_rule("the index's titles are its published articles'", titles_follow(before, after))

    // This covers all that those guards do and more, but for a missing title, since old data has
    // those. It takes the saved rows to be sound.
    if not tx.skips_proof {
      proved require if before.is_sound() { after.is_sound() }
    }
  }
}

// None stands for an article that doesn't exist.
fn may_become(was: Status?, now: Status?) -> Bool {
  match (was, now) {
    (none, some(:draft))
      | (some(:draft), _)
      | (some(:published), some(:published | :withdrawn))
      | (some(:withdrawn), some(:withdrawn) | none) => true
    else => false
  }
}

fn titles_follow(before: State, after: State) -> Bool {
  after.index.article_titles.all_changes(
    before.index.article_titles,
    (id, _, _) => after.has_right_title(id),
  )
    and after.articles.rows.all_changes(
      before.articles.rows,
      (id, _, _) => after.has_right_title(id),
    )
}

fn State.has_right_title(self, id: Str) -> Bool {
  title = @index.article_titles.get(id)
  if @articles.rows.get(id) is some(article) and article.status is :published {
    title == some(article.title)
  } else {
    title is none
  }
}

fn cites_only_published(before: State, after: State) -> Bool {
  State { articles, index, .. } = after
  index.citations.all_changes(before.index.citations, ((_, issue, id), _, citation) => {
    citation is none
      or (articles.rows.get(id) is some(article)
        and article.status is :published
        and article.issue == issue)
  })
    and articles.rows.all_changes(before.articles.rows, (id, _, article) => {
      article?.status is some(:published) or not index.cites(id)
    })
}
