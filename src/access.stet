// Who may do what. Readers don't sign in, every member is a volunteer, and some are editors too.
// A route for volunteers takes a `SignedIn`, and one for editors takes a `Staff`.
import server/saved_state { Tx }

pub const editor_role = 1

pub fn is_by_editor(tx: Tx) -> Bool { tx.role >= editor_role }
