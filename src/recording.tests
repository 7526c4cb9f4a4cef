import server/saved_state
import ./clients { line, script_of }
import ./script { Script }
import ./state { actor_role, Serial }

// No request can save these rows any longer, so a scene can't test them.
test "a blank line that's already saved can be recorded as it's worded" {
  (blank, short) = ("\u{200b}", "l1 bibi \u{200b}\u{0}")
  var before = State {}
  before.serials.put("s", Serial { title: blank })
  before.drafts.put(("s", 1), Frozen.of(Script { ..script_of(short), title: blank }))
  before.edit_cast("s", cast => cast.assign("bibi", "amina"))

  body = json.object().put("line", line(short)).put("reference", "1.wav").finish()
  new = json.decode<NewTake>(body)
  var after = copy before, tx = saved_state.fake_tx("amina", Moment.epoch(), actor_role)
  _ = save_take(
    edit after,
    "s",
    1,
    line_read(before.cast_of("s"), new.line),
    "amina",
    new.reference,
  )
  saved_state.run_rules(before, after, edit tx)
  expect tx.broken_rule is none
  expect after.takes_of("s", 1, "l1").list.map(one => one.line) == [line(short)]
}
