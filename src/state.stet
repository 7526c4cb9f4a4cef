// The stored data, and the rules that every change to it follows.
import server/saved_state { Tx }
import server/store
import ./names { Language, Title }
import ./script { Script }

// A member's role, which includes the lower ones. Signing up gives the lowest.
pub const actor_role = 0
pub const editor_role = 1
pub const admin_role = 2

pub data Serial { title: Title }

// Someone who is hired for a serial.
pub data Actor { name: Text, languages: List<Language> }

// Every key begins with the id of a serial.
pub type State {
  pub serials: store.Table<Text, Serial> = store.Table(),
  pub actors: store.Table<(Text, Text), Actor> = store.Table(),  // by member id

  // The episodes that aren't released yet, by number.
  pub drafts: store.Table<(Text, Int), Script> = store.Table(),
}

pub State is store.Tables

pub const database = saved_state.Database<State>.new()

pub State is saved_state.Stored {
  keeps_members = true

  // This runs after every change, whichever route made it. If a rule is broken, nothing is saved.
  fn rules(before: State, after: State, edit tx: Tx) {
    // A new table won't compile until it's listed here.
    State { serials, actors, drafts } = after
    by_editor = tx.role >= editor_role

    serials_by_editors = serials.all_changes(before.serials, (_, _, _) => by_editor)
      and actors.all_changes(before.actors, (_, _, _) => by_editor)
      and drafts.all_changes(before.drafts, (_, _, _) => by_editor)
    tx.guard_rule("only an editor changes a serial", serials_by_editors)

    few_actors = actors.all_changes(before.actors, ((serial, _), _, _) => {
      actors.count_under(serial) <= 200
    })

    tx.guard_rule(
      "a serial has at most 200 actors",
      few_actors,
      message: "The serial has too many actors.",
    )

    few_drafts = drafts.all_changes(before.drafts, ((serial, _), _, _) => {
      drafts.count_under(serial) <= 100
    })

    tx.guard_rule(
      "a serial has at most 100 drafts",
      few_drafts,
      message: "The serial has too many unreleased episodes.",
    )
  }
}
