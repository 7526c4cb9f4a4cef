// Scenes about judging takes one at a time. accepting.tests has the call for a whole episode.
import server/scenarios
import ./clients { expect_conflict, Studio }
import ./fixtures { with_server }

with scenarios

test "an actor reports takes of their own lines, and an editor judges them" {
  with_server(() => {
    studio = Studio()
    amina = studio.hire("amina")
    _ = studio.submit(1, "a Juma Hodi, b Zawadi Karibu")
    _ = studio.claim_part(amina, "juma")
    expect studio.report(amina, 1, "a Juma Hodi", "1.wav").int_at("number") == 1
    expect studio.report(amina, 1, "a Juma Hodi", "2.wav").int_at("number") == 2
    expect studio.report(amina, 1, "a Juma Hodi", "").status() == 400
    expect studio.report(amina, 1, "b Zawadi Karibu", "3.wav").text_at("error") == "not_your_part"
    expect studio.report(amina, 1, "z Juma Hodi", "3.wav").status() == 404

    takes = "{studio.episode(1)}/takes/a"
    expect amina.client.put("{takes}/1", `{"verdict":"accepted"}`).status() == 403
    expect studio.judge(1, "a/3", "accepted").status() == 404
    expect studio.judge(1, "a/1", "accepted").text_at("verdict") == "accepted"
    expect studio.judge(1, "a/2", "accepted").text_at("verdict") == "accepted"
    expect amina.client.get(takes).text_at("takes.0.verdict") == "pending"

    // A withdrawn episode's takes go with it.
    _ = studio.editor.delete(studio.episode(1))
    _ = studio.submit(1, "a Juma Hodi")
    expect amina.client.get(takes).int_at("takes.size") == 0
  })
}

test "a take of an old wording or an old voice can't be reported or accepted" {
  with_server(() => {
    studio = Studio()
    amina = studio.hire("amina")
    _ = studio.submit(1, "a Juma Hodi")
    _ = studio.claim_part(amina, "juma")
    _ = studio.report(amina, 1, "a Juma Hodi", "1.wav")

    _ = studio.submit(1, "a Juma Jambo")
    expect_conflict(studio.report(amina, 1, "a Juma Hodi", "2.wav"), "wording_changed")
    expect_conflict(studio.judge(1, "a/1", "accepted"), "take_outdated")
    expect amina.client.get("{studio.episode(1)}/takes/a").json_at("takes.0.is_current") == "false"

    _ = studio.report(amina, 1, "a Juma Jambo", "2.wav")
    _ = amina.client.delete("{studio.part("juma")}/actor")
    expect_conflict(studio.judge(1, "a/2", "accepted"), "take_outdated")
  })
}
