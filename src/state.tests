// These tests break each rule in `State.rules` on purpose. The routes never do, so nothing else
// would notice if a rule were weakened or removed.

// Returns the name of the rule that this edit breaks, or "" if it breaks none.
fn broken_rule(before: State, user_id: Str, role: Int, make_edit: fn(edit State)) -> Text {
  var after = copy before, tx = saved_state.fake_tx(user_id, Moment.epoch(), role)
  make_edit(edit after)
  saved_state.run_rules(before, after, edit tx)
  tx.broken_rule?.text() else ""
}

fn add_serial(edit state: State) { state.serials.put("s", Serial { title: "Siri" }) }

test "only an editor changes a serial" {
  expect broken_rule(State {}, "ed", editor_role, add_serial) == ""
  expect broken_rule(State {}, "amina", actor_role, add_serial) == "only an editor changes a serial"
}

fn add_actors(edit state: State, count: Int) {
  for i in 0..count {
    state.actors.put(("s", "{i}"), Actor { name: "{i}", languages: [:sw] })
  }
}

test "only an editor hires, and at most 200 actors" {
  expect broken_rule(State {}, "ed", editor_role, state => add_actors(edit state, 200)) == ""
  expect broken_rule(State {}, "ed", editor_role, state => add_actors(edit state, 201))
    == "The serial has too many actors."
  expect broken_rule(State {}, "0", actor_role, state => add_actors(edit state, 1))
    == "only an editor changes a serial"
}

fn add_drafts(edit state: State, count: Int) {
  for number in 1..=count {
    state.drafts.put(("s", number), Script { title: "Siri", scenes: [] })
  }
}

test "only an editor submits a script, and at most 100 wait for release" {
  expect broken_rule(State {}, "ed", editor_role, state => add_drafts(edit state, 100)) == ""
  expect broken_rule(State {}, "ed", editor_role, state => add_drafts(edit state, 101))
    == "The serial has too many unreleased episodes."
  expect broken_rule(State {}, "amina", actor_role, state => add_drafts(edit state, 1))
    == "only an editor changes a serial"
}
