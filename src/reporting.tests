// Scenes about reporting a take.
import server/scenarios
import ./clients { expect_bad_field, expect_conflict, Studio }
import ./fixtures { one_line_studio, with_server }

with scenarios

test "a reference that shows nothing is refused" {
  with_server(() => {
    (studio, amina) = one_line_studio()
    expect_bad_field(studio.report(amina, 1, "l1 Bibi Hodi", "\u{200b}"), "reference")
    expect amina.client.get("{studio.episode(1)}/takes/l1").int_at("takes.size") == 0
    reply = studio.report(amina, 1, "l1 Bibi Hodi", "takes/hodi.wav")
    expect reply.status() == 201 and reply.int_at("number") == 1
  })
}

test "a former actor's takes don't keep the next one from recording a line" {
  with_server(() => {
    studio = Studio()
    (amina, otieno) = (studio.hire("amina"), studio.hire("otieno"))
    _ = studio.submit(1, "a Juma Hodi")
    _ = studio.claim_part(amina, "juma")
    for i in 0..50 {
      expect studio.report(amina, 1, "a Juma Hodi", "{i}.wav").status() == 201
    }

    expect_conflict(studio.report(amina, 1, "a Juma Hodi", "50.wav"), "too_many_takes")

    _ = studio.editor.delete("{studio.path}/actors/{amina.id}")
    _ = studio.claim_part(otieno, "juma")
    expect studio.report(otieno, 1, "a Juma Hodi", "new.wav").status() == 201
    _ = studio.judge(1, "a/51", "accepted")
    expect studio.heard(1) == "ready: new.wav"
  })
}
