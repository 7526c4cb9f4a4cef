// The stored data, and the rules that every change to it follows.
import server/saved_state { Tx }
import server/store
import ./names { Title }

// A member's role. Actors have 0, which is what signing up gives.
pub const editor_role = 1
pub const admin_role = 2

pub data Serial { title: Title }

pub type State { pub serials: store.Table<Text, Serial> = store.Table() }
pub State is store.Tables

pub const database = saved_state.Database<State>.new()

pub State is saved_state.Stored {
  keeps_members = true

  // This runs after every change, whichever route made it. If a rule is broken, nothing is saved.
  fn rules(before: State, after: State, edit tx: Tx) {
    // A new table won't compile until it's listed here.
    State { serials } = after
    by_editor = tx.role >= editor_role

    serials_by_editors = serials.all_changes(before.serials, (_, _, _) => by_editor)
    tx.guard_rule("only an editor changes a serial", serials_by_editors)
  }
}
