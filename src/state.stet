// The stored data, and the rules that every change to it has to pass.
import server/saved_state { Tx }
import server/store
import ./access
import ./issues { Issue }

pub type State { pub issues: store.Table<Int, Issue> = store.Table() }
pub State is store.Tables

pub const database = saved_state.Database<State>.new()

pub State is saved_state.Stored {
  keeps_members = true

  fn rules(before: State, after: State, edit tx: Tx) {
    // A new table won't compile until it's listed here.
    State { issues } = after

    by_editor = access.is_by_editor(tx)
    editors_only = issues.all_changes(before.issues, (_, _, _) => by_editor)
    tx.guard_rule("only an editor changes an issue", editors_only)
  }
}
