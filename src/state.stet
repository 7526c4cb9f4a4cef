// The stored data, and the rules that every change to it follows.
import server/saved_state { Tx }
import server/store
import ./names { Language, Title }

// A member's role, which includes the lower ones. Signing up gives the lowest.
pub const actor_role = 0
pub const editor_role = 1
pub const admin_role = 2

pub data Serial { title: Title }

// Someone who is hired for a serial.
pub data Actor { name: Text, languages: List<Language> }

// Every key begins with the id of a serial.
pub type State {
  pub serials: store.Table<Text, Serial> = store.Table(),
  pub actors: store.Table<(Text, Text), Actor> = store.Table(),  // by member id
}

pub State is store.Tables

pub const database = saved_state.Database<State>.new()

pub State is saved_state.Stored {
  keeps_members = true

  // This runs after every change, whichever route made it. If a rule is broken, nothing is saved.
  fn rules(before: State, after: State, edit tx: Tx) {
    // A new table won't compile until it's listed here.
    State { serials, actors } = after
    by_editor = tx.role >= editor_role

    serials_by_editors = serials.all_changes(before.serials, (_, _, _) => by_editor)
      and actors.all_changes(before.actors, (_, _, _) => by_editor)
    tx.guard_rule("only an editor changes a serial", serials_by_editors)

    within_quota = actors.all_changes(before.actors, ((serial, _), _, _) => {
      actors.count_under(serial) <= 200
    })

    tx.guard_rule(
      "a serial has at most 200 actors",
      within_quota,
      message: "The serial has too many actors.",
    )
  }
}
