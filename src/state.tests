// These tests break each rule in `State.rules` on purpose. The routes never do, so nothing else
// would notice if a rule were weakened or removed.

const actor_role = 0

// Returns the name of the rule that this edit breaks, or "" if it breaks none.
fn broken_rule(before: State, user_id: Str, role: Int, make_edit: fn(edit State)) -> Text {
  var after = copy before, tx = saved_state.fake_tx(user_id, Moment.epoch(), role)
  make_edit(edit after)
  saved_state.run_rules(before, after, edit tx)
  tx.broken_rule?.text() else ""
}

fn add_serial(edit state: State) { state.serials.put("s", Serial { title: "Siri" }) }

test "only an editor changes a serial" {
  expect broken_rule(State {}, "ed", editor_role, add_serial) == ""
  expect broken_rule(State {}, "amina", actor_role, add_serial) == "only an editor changes a serial"
}
