// Who may do what. Readers don't sign in, every member is a volunteer, and some are editors too.
// A route for volunteers takes a `SignedIn`, and one for editors takes a `Staff`.
import error
import server/saved_state { Tx }
import ./articles { Article }

pub const editor_role = 1

pub fn is_by_editor(tx: Tx) -> Bool { tx.role >= editor_role }

// A volunteer may change their own drafts, and nothing else.
pub fn may_change(tx: Tx, article: Article) -> Bool {
  is_by_editor(tx) or (article.author == tx.user_id and article.status is :draft)
}

pub fn check_may_change(tx: Tx, article: Article) {
  if not may_change(tx, article) {
    fail error.forbidden("volunteers can change only their own drafts", code: "not_your_draft")
  }
}
