// Scenes about releasing an episode.
import tasks
import server/scenarios { checkpoint, power_loss, Reply, start, stored_rows }
import ./clients { expect_conflict, line, Studio }
import ./fixtures { Troupe, with_a_part_each, with_server }

with scenarios

test "only a ready episode is released, and nothing changes it afterward" {
  with_server(() => {
    studio = Studio()
    (amina, otieno) = (studio.hire("amina"), studio.hire("otieno"))
    _ = studio.submit(2, "a Juma Kesho")
    _ = studio.submit(1, "a Juma Hodi, b Zawadi Karibu | c Juma Asante")
    _ = studio.claim_part(amina, "juma")
    _ = studio.claim_part(otieno, "zawadi")
    for short in ["a Juma Hodi", "c Juma Asante"] { studio.record(amina, 1, short) }
    expect_conflict(studio.release(1), "not_ready")
    studio.record(otieno, 1, "b Zawadi Karibu")
    script = studio.editor.get(studio.episode(1)).body
    expect amina.client.post("{studio.episode(1)}/release", "").status() == 403
    released = studio.release(1)
    expect studio.heard(1) == "released: amina/Hodi otieno/Karibu amina/Asante"

    for reply in [
      studio.release(1),
      studio.submit(1, "a Juma Jambo"),
      studio.editor.delete(studio.episode(1)),
      studio.report(amina, 1, "a Juma Hodi", "again"),
      studio.judge(1, "a/1", "rejected"),
    ] {
      expect_conflict(reply, "released")
    }

    // Juma and Zawadi have met, so one actor can't take over both.
    _ = studio.editor.delete("{studio.path}/actors/{amina.id}")
    expect_conflict(studio.claim_part(otieno, "juma"), "shares_scene")
    expect studio.claim_part(studio.hire("kamau"), "juma").status() == 200

    power_loss()
    start([])
    expect studio.playlist(1).body == released.body
    expect studio.editor.get(studio.episode(1)).body == script
    expect otieno.client.get("{studio.path}/episodes").json_at("episodes")
      == `[{"episode":1,"title":"Siri","status":"released"},`
        + `{"episode":2,"title":"Siri","status":"recording"}]`
  })
}

test "when a release races an edit, exactly one succeeds" {
  with_server(() => {
    studio = Studio()
    amina = studio.hire("amina")
    _ = studio.submit(1, "a Juma Hodi")
    _ = studio.claim_part(amina, "juma")
    studio.record(amina, 1, "a Juma Hodi")
    statuses = simulate(only: [], () => tasks.map_index(2, i => {
      if i == 0 { studio.release(1).status() } else { studio.submit(1, "a Juma Jambo").status() }
    }))

    expect (statuses == [201, 409] and studio.heard(1) == "released: amina/Hodi")
      or (statuses == [409, 200] and studio.heard(1) == "recording: -")
  })
}

const small_script = "b1 Bibi Hodi, j1 Juma Karibu, b2 Bibi Hodi"

fn expect_shared(reply: Reply, lines: Str) {
  expect_conflict(reply, "shared_reference")
  expect reply.text_at("message").contains(lines)
}

test "one recording isn't released for two actors' lines" {
  with_a_part_each(small_script, troupe => {
    Troupe { studio, amina, baraka } = troupe
    for short in ["b1 Bibi Hodi", "j1 Juma Karibu"] {
      studio.record(troupe.reader_of(short), 1, short, "takes/1.wav")
    }

    expect_conflict(studio.release(1), "not_ready")
    studio.record(amina, 1, "b2 Bibi Hodi", "takes/2.wav")

    (rows, since) = (stored_rows(), checkpoint())
    expect amina.client.post("{studio.episode(1)}/release", "").status() == 403
    expect_shared(studio.release(1), "b1 and j1")
    expect stored_rows() == rows and not since.was_logged("b1 and j1")
    expect studio.heard(1) == "ready: takes/1.wav takes/1.wav takes/2.wav"

    studio.record(baraka, 1, "j1 Juma Karibu", "takes/3.wav")
    expect studio.release(1).status() == 201
  })
}

test "lines of one wording may share a recording, and so may two episodes" {
  with_a_part_each(small_script, troupe => {
    Troupe { studio, amina, baraka } = troupe
    _ = studio.submit(2, small_script.replace("b2 Bibi Hodi", "b2 Bibi Kwaheri"))
    for (episode, last) in [(1, "b2 Bibi Hodi"), (2, "b2 Bibi Kwaheri")] {
      for short in ["b1 Bibi Hodi", last] { studio.record(amina, episode, short, "hodi.wav") }
      studio.record(baraka, episode, "j1 Juma Karibu", "karibu.wav")
    }

    expect studio.release(1).status() == 201
    expect_shared(studio.release(2), "b1 and b2")
    studio.record(amina, 2, "b2 Bibi Kwaheri", "kwaheri.wav")
    expect studio.release(2).status() == 201
  })
}

test "a speaker or a language makes another wording, and only an exact reference is shared" {
  other = each("x Juma Hodi", "x Bibi Hodi en", "x Bibi hodi")
  with_a_part_each(small_script, troupe => {
    studio = troupe.studio
    _ = studio.submit(1, "b1 Bibi Hodi | {other}")
    for short in ["b1 Bibi Hodi", other] {
      studio.record(troupe.reader_of(short), 1, short, "hodi.wav")
    }

    expect_shared(studio.release(1), "b1 and x")
    studio.record(troupe.reader_of(other), 1, other, "Hodi.wav")
    expect studio.release(1).status() == 201
  })
}

test "a verdict that races a release never gets a shared recording into it" {
  with_a_part_each(small_script, troupe => {
    studio = troupe.studio
    for short in small_script.split(',') {
      studio.record(troupe.reader_of(short), 1, short, line(short).id)
    }

    _ = studio.report(troupe.baraka, 1, "j1 Juma Karibu", "b1")
    statuses = simulate(only: [], () => tasks.map_index(2, i => {
      if i == 0 { studio.release(1).status() } else { studio.judge(1, "j1/2", "accepted").status() }
    }))

    expect (statuses == [201, 409] and studio.heard(1) == "released: b1 j1 b2")
      or (statuses == [409, 200] and studio.heard(1) == "ready: b1 b1 b2")
  })
}
