// Tests of reporting a take.
import server/saved_state
import server/scenarios
import ./clients { expect_bad_field, expect_conflict, line, Studio, script_of }
import ./fixtures { one_line_studio, with_server }
import ./script { Script }
import ./state { actor_role, Serial }

with scenarios

test "a reference that shows nothing is refused" {
  with_server(() => {
    (studio, amina) = one_line_studio()
    expect_bad_field(studio.report(amina, 1, "l1 Bibi Hodi", "\u{200b}"), "reference")
    expect amina.client.get("{studio.episode(1)}/takes/l1").int_at("takes.size") == 0
    reply = studio.report(amina, 1, "l1 Bibi Hodi", "takes/hodi.wav")
    expect reply.status() == 201 and reply.int_at("number") == 1
  })
}

test "a former actor's takes don't keep the next one from recording a line" {
  with_server(() => {
    studio = Studio()
    (amina, otieno) = (studio.hire("amina"), studio.hire("otieno"))
    _ = studio.submit(1, "a Juma Hodi")
    _ = studio.claim_part(amina, "juma")
    for i in 0..50 {
      expect studio.report(amina, 1, "a Juma Hodi", "{i}.wav").status() == 201
    }

    expect_conflict(studio.report(amina, 1, "a Juma Hodi", "50.wav"), "too_many_takes")

    _ = studio.editor.delete("{studio.path}/actors/{amina.id}")
    _ = studio.claim_part(otieno, "juma")
    expect studio.report(otieno, 1, "a Juma Hodi", "new.wav").status() == 201
    _ = studio.judge(1, "a/51", "accepted")
    expect studio.heard(1) == "ready: new.wav"
  })
}

// No request can save these rows any longer, so a scene can't test them.
test "a blank line that's already saved can be recorded as it's worded" {
  (blank, short) = ("\u{200b}", "l1 bibi \u{200b}\u{0}")
  var before = State {}
  before.serials.put("s", Serial { title: blank })
  before.drafts.put(("s", 1), Frozen.of(Script { ..script_of(short), title: blank }))
  before.edit_cast("s", cast => cast.claim_part("bibi", "amina"))

  body = json.object().put("line", line(short)).put("reference", "1.wav").finish()
  new = json.decode<NewTake>(body)
  var after = copy before, tx = saved_state.fake_tx("amina", Moment.epoch(), actor_role)
  _ = save_take(
    edit after,
    "s",
    1,
    line_read(before.cast_of("s"), new.line),
    "amina",
    new.reference,
  )
  saved_state.run_rules(before, after, edit tx)
  expect tx.broken_rule is none
  expect after.takes_of("s", 1, "l1").list.map(one => one.line) == [line(short)]
}
