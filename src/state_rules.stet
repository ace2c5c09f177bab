// The rules that every change to the stored data has to pass, or it isn't saved. Each has a
// function below, and its number in NOTES.md and README.md beside it.
part of state

pub State is saved_state.Stored {
  keeps_members = true

  fn rules(before: State, after: State, edit tx: Tx) {
    by_editor = access.is_by_editor(tx)
    is_unseen = readers_see_no_change(before, after)

    // Rule 7.
    kept_editors_only = tx.keeps_rule(
      "volunteers change nothing but drafts",
      only_editors_shape_the_index(before, after, by_editor, is_unseen),
    )
    proved require kept_editors_only

    // Rule 7.
    kept_own_drafts = tx.keeps_rule(
      "a volunteer changes only their own drafts",
      volunteers_keep_to_own_drafts(before, after, tx),
    )
    proved require kept_own_drafts

    // Rule 7.
    kept_editors_choose =
      tx.keeps_rule("only an editor makes a choice", only_editors_choose(before, after, by_editor))
    proved require kept_editors_choose

    // Rules 3 and 7.
    kept_choices_stand_aside = tx.keeps_rule(
      "only an editor changes standing choices, and readers see nothing of it",
      standing_choices_are_editors_and_unseen(before, after, by_editor, is_unseen),
    )
    proved require kept_choices_stand_aside

    // Rule 3.
    kept_drafts_unseen = tx.keeps_rule(
      "work on a draft changes nothing that readers see",
      is_unseen or leaves_drafts_alone(before, after),
    )
    proved require kept_drafts_unseen

    // Rule 5.
    kept_moves_forward = tx.keeps_rule(
      "an article is a draft first, and withdrawn for good",
      statuses_move_forward(before, after),
    )
    proved require kept_moves_forward

    // Rule 7.
    kept_text_is_fixed =
      tx.keeps_rule("only a draft's text changes", only_drafts_change_text(before, after))
    proved require kept_text_is_fixed

    // Rule 3.
    tx.guard_rule("the index cites only published articles", cites_only_published(before, after))

    // Rule 4.
    tx.guard_rule(
      "the index's lines are those that it has pages for",
      after.index.lines_follow_citations(before.index),
    )

    // Rules 3 and 5.
    tx.guard_rule("the index's titles are its published articles'", titles_follow(before, after))

    // This never runs. It proves that every route leaves a sound state sound, which includes the
    // last three rules, with one exception: `is_sound` lets a published article have no title in
    // the index, since old data has such articles. Those three checks are also all that protects
    // data that wasn't sound to begin with.
    if not tx.skips_proof {
      proved require if before.is_sound() { after.is_sound() }
    }
  }
}

fn readers_see_no_change(before: State, after: State) -> Bool {
  // A new table won't compile until it's listed here, as one that readers see or one that they
  // don't.
  State {
    alphabets,
    mutation_tables,
    index,
    headings: _,
    issues: _,
    articles: _,
    standing_choices: _,
  } = after

  alphabets.all_changes(before.alphabets, (_, _, _) => false)
    and mutation_tables.all_changes(before.mutation_tables, (_, _, _) => false)
    and index.citations.all_changes(before.index.citations, (_, _, _) => false)
    and index.lines.all_changes(before.index.lines, (_, _, _) => false)
    and index.issue_titles.all_changes(before.index.issue_titles, (_, _, _) => false)
    and index.article_titles.all_changes(before.index.article_titles, (_, _, _) => false)
}

fn only_editors_shape_the_index(
  before: State,
  after: State,
  by_editor: Bool,
  is_unseen: Bool,
) -> Bool {
  (by_editor or is_unseen)
    and after.headings.rows.all_changes(before.headings.rows, (_, _, _) => by_editor)
    and after.issues.all_changes(before.issues, (_, _, _) => by_editor)
}

fn volunteers_keep_to_own_drafts(before: State, after: State, tx: Tx) -> Bool {
  after.articles.rows.all_changes(before.articles.rows, (_, was, now) => {
    (was is not some(old_row) or access.may_change(tx, old_row))
      and (now is not some(new_row) or access.may_change(tx, new_row))
  })
}

fn only_editors_choose(before: State, after: State, by_editor: Bool) -> Bool {
  after.articles.reviews.all_changes(before.articles.reviews, (_, _, now) => {
    by_editor or now is not some(review) or not review.has_choices()
  })
}

// Only a heading that's deleted changes both a standing choice and the index.
fn standing_choices_are_editors_and_unseen(
  before: State,
  after: State,
  by_editor: Bool,
  is_unseen: Bool,
) -> Bool {
  after.standing_choices.rows.all_changes(before.standing_choices.rows, (_, was, _) => {
    lost_heading =
      was is some(choice) and choice.verdicts.any((id, _) => not after.headings.rows.has(id))
    by_editor and (is_unseen or lost_heading)
  })
}

// Whether it changes no text and no choice, and no article that's unpublished both before and
// after.
fn leaves_drafts_alone(before: State, after: State) -> Bool {
  after.articles.texts.all_changes(before.articles.texts, (_, _, _) => false)
    and after.articles.reviews.all_changes(before.articles.reviews, (_, _, _) => false)
    and after.articles.rows.all_changes(before.articles.rows, (_, was, now) => {
      was?.status is some(:published) or now?.status is some(:published)
    })
}

fn statuses_move_forward(before: State, after: State) -> Bool {
  after.articles.rows.all_changes(before.articles.rows, (_, was, now) => {
    may_become(was?.status, now?.status)
  })
}

// None stands for an article that doesn't exist.
fn may_become(was: Status?, now: Status?) -> Bool {
  match (was, now) {
    (none, some(:draft))
      | (some(:draft), _)
      | (some(:published), some(:published | :withdrawn))
      | (some(:withdrawn), some(:withdrawn) | none) => true
    else => false
  }
}

fn only_drafts_change_text(before: State, after: State) -> Bool {
  after.articles.texts.all_changes(before.articles.texts, (id, _, _) => {
    after.articles.rows.get(id)?.status is none | some(:draft)
  })
}

fn cites_only_published(before: State, after: State) -> Bool {
  State { articles, index, .. } = after
  index.citations.all_changes(before.index.citations, ((_, issue, id), _, citation) => {
    citation is none
      or (articles.rows.get(id) is some(article)
        and article.status is :published
        and article.issue == issue)
  })
    and articles.rows.all_changes(before.articles.rows, (id, _, article) => {
      article?.status is some(:published) or not index.cites(id)
    })
}

fn titles_follow(before: State, after: State) -> Bool {
  after.index.article_titles.all_changes(
    before.index.article_titles,
    (id, _, _) => after.has_right_title(id),
  )
    and after.articles.rows.all_changes(
      before.articles.rows,
      (id, _, _) => after.has_right_title(id),
    )
}

fn State.has_right_title(self, id: Str) -> Bool {
  title = @index.article_titles.get(id)
  if @articles.rows.get(id) is some(article) and article.status is :published {
    title == some(article.title)
  } else {
    title is none
  }
}
