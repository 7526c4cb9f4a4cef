// Scenes about when an episode is ready, and what its playlist then holds.
import json
import server/scenarios
import ./clients { expect_script_reply, line, Studio }
import ./fixtures { meeting, Troupe, with_doubled_parts, with_server }

with scenarios

test "an episode is ready only while every line has an accepted take of its wording" {
  with_server(() => {
    studio = Studio()
    (amina, otieno) = (studio.hire("amina"), studio.hire("otieno"))
    _ = studio.submit(1, "z Juma Hodi, a Zawadi Karibu | m Juma Asante")
    _ = studio.claim_part(amina, "juma")
    _ = studio.claim_part(otieno, "zawadi")
    studio.record(amina, 1, "m Juma Asante")
    studio.record(otieno, 1, "a Zawadi Karibu")
    _ = studio.report(amina, 1, "z Juma Hodi", "first")
    expect studio.heard(1) == "recording: - otieno/Karibu amina/Asante"
    _ = studio.judge(1, "z/1", "accepted")
    expect studio.heard(1) == "ready: first otieno/Karibu amina/Asante"
    last = Track {
      scene: 2,
      line: line("m juma Asante"),
      actor: amina.id,
      reference: "amina/Asante",
    }

    expect studio.playlist(1).json_at("tracks.2") == json.encode(last)

    // A line that moves keeps its take, and one that's reworded doesn't.
    _ = studio.submit(1, "m Juma Asante, z Juma Hodi | a Zawadi Karibuni")
    expect studio.heard(1) == "recording: amina/Asante first -"
    _ = studio.submit(1, "z Juma Hodi, a Zawadi Karibu")
    expect studio.heard(1) == "ready: first otieno/Karibu"
    _ = studio.judge(1, "z/1", "rejected")
    expect studio.heard(1) == "recording: - otieno/Karibu"
  })
}

test "a playlist never mixes a character's old voice with the new one" {
  with_server(() => {
    studio = Studio()
    (amina, otieno) = (studio.hire("amina"), studio.hire("otieno"))
    _ = studio.submit(1, "a Juma Hodi | b Juma Asante")
    _ = studio.claim_part(amina, "juma")
    studio.record(amina, 1, "a Juma Hodi")
    _ = studio.editor.delete("{studio.part("juma")}/actor")
    _ = studio.claim_part(otieno, "juma")
    studio.record(otieno, 1, "b Juma Asante")
    expect studio.heard(1) == "recording: - otieno/Asante"
    studio.record(otieno, 1, "a Juma Hodi")
    expect studio.heard(1) == "ready: otieno/Hodi otieno/Asante"
  })
}

test "a script's reply lists the episodes that were ready and no longer are, in rising order" {
  with_doubled_parts(troupe => {
    Troupe { studio, amina, .. } = troupe
    for (episode, short) in [(10, "a Bibi Kesho"), (9, "a Juma Leo"), (8, "a Juma Jana")] {
      _ = studio.submit(episode, short)
      studio.record(amina, episode, short)
    }

    // Episode 7 awaits a verdict, and episode 6 is released.
    for episode in [6, 7] { _ = studio.submit(episode, "a Bibi Ndiyo") }
    _ = studio.report(amina, 7, "a Bibi Ndiyo", "1.wav")
    studio.record(amina, 6, "a Bibi Ndiyo")
    _ = studio.release(6)

    expect_script_reply(
      studio.submit(2, meeting),
      201,
      2,
      troupe.recast("bibi", "juma", 3),
      "[1,10]",
    )
    expect_script_reply(studio.submit(9, "a Juma Leo"), 200, 9, "[]", "[]")
    expect_script_reply(studio.submit(9, "a Juma Sasa"), 200, 9, "[]", "[9]")
    expect_script_reply(studio.submit(9, "a Juma Leo"), 200, 9, "[]", "[]")
    expect_script_reply(studio.submit(9, "a Juma Leo, b Juma Sasa"), 200, 9, "[]", "[9]")
  })
}
