// These tests run the real server on a simulated network, disk and clock.
import json
import tasks
import server/access_test { Customer }
import server/request_search
import server/scenarios { power_loss, start }
import server/two_worlds
import ./clients {
  change_password, expect_bad_field, expect_conflict, line, log_in, reset_password, Studio,
}
import ./fixtures { one_line_studio, with_server }
import ./playlist { Track }
import ./rehearsal

with scenarios

test "a reference that shows nothing is refused" {
  with_server(() => {
    (studio, amina) = one_line_studio()
    expect_bad_field(studio.report(amina, 1, "l1 Bibi Hodi", "\u{200b}"), "reference")
    expect amina.client.get("{studio.episode(1)}/takes/l1").int_at("takes.size") == 0
    reply = studio.report(amina, 1, "l1 Bibi Hodi", "takes/hodi.wav")
    expect reply.status() == 201 and reply.int_at("number") == 1
  })
}

test "an actor reports takes of their own lines, and an editor judges them" {
  with_server(() => {
    studio = Studio()
    amina = studio.hire("amina")
    _ = studio.submit(1, "a Juma Hodi, b Zawadi Karibu")
    _ = studio.claim_part(amina, "juma")
    expect studio.report(amina, 1, "a Juma Hodi", "1.wav").int_at("number") == 1
    expect studio.report(amina, 1, "a Juma Hodi", "2.wav").int_at("number") == 2
    expect studio.report(amina, 1, "a Juma Hodi", "").status() == 400
    expect studio.report(amina, 1, "b Zawadi Karibu", "3.wav").text_at("error") == "not_your_part"
    expect studio.report(amina, 1, "z Juma Hodi", "3.wav").status() == 404

    takes = "{studio.episode(1)}/takes/a"
    expect amina.client.put("{takes}/1", `{"verdict":"accepted"}`).status() == 403
    expect studio.judge(1, "a/3", "accepted").status() == 404
    expect studio.judge(1, "a/1", "accepted").text_at("verdict") == "accepted"
    expect studio.judge(1, "a/2", "accepted").text_at("verdict") == "accepted"
    expect amina.client.get(takes).text_at("takes.0.verdict") == "pending"

    // A withdrawn episode's takes go with it.
    _ = studio.editor.delete(studio.episode(1))
    _ = studio.submit(1, "a Juma Hodi")
    expect amina.client.get(takes).int_at("takes.size") == 0
  })
}

test "a former actor's takes don't keep the next one from recording a line" {
  with_server(() => {
    studio = Studio()
    (amina, otieno) = (studio.hire("amina"), studio.hire("otieno"))
    _ = studio.submit(1, "a Juma Hodi")
    _ = studio.claim_part(amina, "juma")
    for i in 0..50 {
      expect studio.report(amina, 1, "a Juma Hodi", "{i}.wav").status() == 201
    }

    expect_conflict(studio.report(amina, 1, "a Juma Hodi", "50.wav"), "too_many_takes")

    _ = studio.editor.delete("{studio.path}/actors/{amina.id}")
    _ = studio.claim_part(otieno, "juma")
    expect studio.report(otieno, 1, "a Juma Hodi", "new.wav").status() == 201
    _ = studio.judge(1, "a/51", "accepted")
    expect studio.heard(1) == "ready: new.wav"
  })
}

test "a take of an old wording or an old voice can't be reported or accepted" {
  with_server(() => {
    studio = Studio()
    amina = studio.hire("amina")
    _ = studio.submit(1, "a Juma Hodi")
    _ = studio.claim_part(amina, "juma")
    _ = studio.report(amina, 1, "a Juma Hodi", "1.wav")

    _ = studio.submit(1, "a Juma Jambo")
    expect_conflict(studio.report(amina, 1, "a Juma Hodi", "2.wav"), "wording_changed")
    expect_conflict(studio.judge(1, "a/1", "accepted"), "take_outdated")
    expect amina.client.get("{studio.episode(1)}/takes/a").json_at("takes.0.is_current") == "false"

    _ = studio.report(amina, 1, "a Juma Jambo", "2.wav")
    _ = amina.client.delete("{studio.part("juma")}/actor")
    expect_conflict(studio.judge(1, "a/2", "accepted"), "take_outdated")
  })
}

test "an episode is ready only while every line has an accepted take of its wording" {
  with_server(() => {
    studio = Studio()
    (amina, otieno) = (studio.hire("amina"), studio.hire("otieno"))
    _ = studio.submit(1, "z Juma Hodi, a Zawadi Karibu | m Juma Asante")
    _ = studio.claim_part(amina, "juma")
    _ = studio.claim_part(otieno, "zawadi")
    studio.record(amina, 1, "m Juma Asante")
    studio.record(otieno, 1, "a Zawadi Karibu")
    _ = studio.report(amina, 1, "z Juma Hodi", "first")
    expect studio.heard(1) == "recording: - otieno/Karibu amina/Asante"
    _ = studio.judge(1, "z/1", "accepted")
    expect studio.heard(1) == "ready: first otieno/Karibu amina/Asante"
    last = Track {
      scene: 2,
      line: line("m juma Asante"),
      actor: amina.id,
      reference: "amina/Asante",
    }

    expect studio.playlist(1).json_at("tracks.2") == json.encode(last)

    // A line that moves keeps its take, and one that's reworded doesn't.
    _ = studio.submit(1, "m Juma Asante, z Juma Hodi | a Zawadi Karibuni")
    expect studio.heard(1) == "recording: amina/Asante first -"
    _ = studio.submit(1, "z Juma Hodi, a Zawadi Karibu")
    expect studio.heard(1) == "ready: first otieno/Karibu"
    _ = studio.judge(1, "z/1", "rejected")
    expect studio.heard(1) == "recording: - otieno/Karibu"
  })
}

test "a playlist never mixes a character's old voice with the new one" {
  with_server(() => {
    studio = Studio()
    (amina, otieno) = (studio.hire("amina"), studio.hire("otieno"))
    _ = studio.submit(1, "a Juma Hodi | b Juma Asante")
    _ = studio.claim_part(amina, "juma")
    studio.record(amina, 1, "a Juma Hodi")
    _ = studio.editor.delete("{studio.part("juma")}/actor")
    _ = studio.claim_part(otieno, "juma")
    studio.record(otieno, 1, "b Juma Asante")
    expect studio.heard(1) == "recording: - otieno/Asante"
    studio.record(otieno, 1, "a Juma Hodi")
    expect studio.heard(1) == "ready: otieno/Hodi otieno/Asante"
  })
}

test "only a ready episode is released, and nothing changes it afterward" {
  with_server(() => {
    studio = Studio()
    (amina, otieno) = (studio.hire("amina"), studio.hire("otieno"))
    _ = studio.submit(2, "a Juma Kesho")
    _ = studio.submit(1, "a Juma Hodi, b Zawadi Karibu | c Juma Asante")
    _ = studio.claim_part(amina, "juma")
    _ = studio.claim_part(otieno, "zawadi")
    for short in ["a Juma Hodi", "c Juma Asante"] { studio.record(amina, 1, short) }
    expect_conflict(studio.release(1), "not_ready")
    studio.record(otieno, 1, "b Zawadi Karibu")
    script = studio.editor.get(studio.episode(1)).body
    expect amina.client.post("{studio.episode(1)}/release", "").status() == 403
    released = studio.release(1)
    expect studio.heard(1) == "released: amina/Hodi otieno/Karibu amina/Asante"

    for reply in [
      studio.release(1),
      studio.submit(1, "a Juma Jambo"),
      studio.editor.delete(studio.episode(1)),
      studio.report(amina, 1, "a Juma Hodi", "again"),
      studio.judge(1, "a/1", "rejected"),
    ] {
      expect_conflict(reply, "released")
    }

    // Juma and Zawadi have met, so one actor can't take over both.
    _ = studio.editor.delete("{studio.path}/actors/{amina.id}")
    expect_conflict(studio.claim_part(otieno, "juma"), "shares_scene")
    expect studio.claim_part(studio.hire("kamau"), "juma").status() == 200

    power_loss()
    start([])
    expect studio.playlist(1).body == released.body
    expect studio.editor.get(studio.episode(1)).body == script
    expect otieno.client.get("{studio.path}/episodes").json_at("episodes")
      == `[{"episode":1,"title":"Siri","status":"released"},`
        + `{"episode":2,"title":"Siri","status":"recording"}]`
  })
}

test "when a release races an edit, exactly one succeeds" {
  with_server(() => {
    studio = Studio()
    amina = studio.hire("amina")
    _ = studio.submit(1, "a Juma Hodi")
    _ = studio.claim_part(amina, "juma")
    studio.record(amina, 1, "a Juma Hodi")
    statuses = simulate(only: [], () => tasks.map_index(2, i => {
      if i == 0 { studio.release(1).status() } else { studio.submit(1, "a Juma Jambo").status() }
    }))

    expect (statuses == [201, 409] and studio.heard(1) == "released: amina/Hodi")
      or (statuses == [409, 200] and studio.heard(1) == "recording: -")
  })
}

test "each episode is split into a job for each character" {
  with_server(() => {
    studio = Studio()
    amina = studio.hire("amina")
    _ = studio.submit(1, "a Juma Hodi, b Zawadi Karibu | c Juma Asante, d Juma Kwaheri")
    _ = studio.submit(2, "a Juma Kesho")
    _ = studio.claim_part(amina, "juma")
    studio.record(amina, 1, "a Juma Hodi")
    _ = studio.report(amina, 1, "c Juma Asante", "1.wav")

    all = amina.client.get("{studio.path}/jobs")
    expect all.int_at("jobs.size") == 3
    expect all.json_at("jobs.1")
      == `{"episode":1,"character":"zawadi","actor":null,"to_record":1,"in_review":0,"accepted":0}`
    mine = amina.client.get("{studio.path}/jobs?mine=true")
    expect mine.int_at("jobs.size") == 2 and mine.int_at("jobs.1.episode") == 2
    expect mine.json_at("jobs.0").ends_with(`"to_record":1,"in_review":1,"accepted":1}`)

    job = amina.client.get("{studio.episode(1)}/jobs/Juma")
    expect job.text_at("actor") == amina.id and job.int_at("lines.size") == 3
    expect job.json_at("lines.2")
      == `{"scene":2,"line":{"id":"d","speaker":"juma","language":"sw","text":"Kwaheri"},`
        + `"progress":"to_record"}`
    expect amina.client.get("{studio.episode(2)}/jobs/Zawadi").status() == 404
  })
}

// A customer here is a serial and its actors. Editors serve every serial. The next two tests find
// each route by themselves.
fn set_up_customer(name: Str) -> Customer {
  studio = Studio("{name}'s serial")
  _ = change_password(studio.hire(name).client, "{name} password", "{name} password")
  _ = reset_password(studio.editor, name, "{name} password")
  (lead, spare) = (log_in(name), studio.hire("{name}spare"))
  (hero, extra) = ("{name}hero", "{name}extra")
  _ = studio.submit(1, "a {hero} {name}Hodi")
  _ = studio.submit(2, "a {hero} {name}Kesho | b {extra} {name}Haya")
  for part in [hero, extra] { _ = studio.claim_part(lead, part) }
  _ = studio.report(lead, 1, "a {hero} {name}Hodi", "{name}/{name}Hodi")
  _ = studio.accept(1)
  _ = studio.release(1)
  _ = studio.lock(hero)
  _ = studio.preview(3, "a {hero} {name}Nani, b {extra} {name}Mimi | c {hero} {name}Pita")
  _ = studio.submit(3, "a {hero} {name}Nani, b {extra} {name}Mimi")
  _ = studio.unlock(hero)
  _ = studio.editor.delete("{studio.part(hero)}/actor")
  _ = studio.assign(hero, lead)
  studio.record(lead, 2, "a {hero} {name}Kesho")
  Customer {
    people: [lead.client],
    staff: [studio.editor],
    staff_only: [
      "/editors/:name",
      "/accounts/:name/password",
      "POST /serials",
      "POST /serials/:serial/actors",
      "DELETE /serials/:serial/actors/:actor",
      "PUT DELETE /serials/:serial/characters/:character/lock",
      "POST /serials/:serial/characters/:character/assign",
      "PUT DELETE /serials/:serial/episodes/:episode",
      "POST /serials/:serial/episodes/:episode/preview",
      "PUT /serials/:serial/episodes/:episode/takes/:line/:number",
      "POST /serials/:serial/episodes/:episode/accept",
      "POST /serials/:serial/episodes/:episode/release",
    ],
    leavers: [
      (spare.client, studio.editor.new_request("DELETE", "{studio.path}/actors/{spare.id}", "")),
    ],
  }
}

test "no route shows or changes a serial for another serial's actors" {
  set_time_limit(5m)

  // The test would have the admin appoint the actor who leaves, and an editor rightly sees every
  // serial. "only the admin appoints and removes editors" covers that route.
  access_test.run(with_server, set_up_customer, [:untested("PUT /editors/:name")])
}

// The hidden serial is made between two of Amina's, and has the same episode, character and line
// id as her first. The test tries each word of the scene in each input, so the scene has few.
test "an actor is sent the same replies whether or not another serial exists" {
  set_time_limit(5m)
  two_worlds.run(with_server, worlds => {
    studio = Studio("a")
    amina = studio.hire("amina")
    _ = studio.submit(1, "a a a")
    made = worlds.secretly(owner: studio.editor, outsiders: [amina.client], () => {
      hidden = Studio("Pwani")
      _ = hidden.submit(1, "a a Siri")
      hidden.editor.get("/serials")
    })

    _ = amina.client.post("/serials/{made.text_at("serials.1.id")}/episodes/1/release", "")
    Studio("a").take_on(amina)
    worlds.also_get(["/serials?limit=1"])
  })
}

test "no sequence of requests breaks a rule or panics" (seed: request_search.Seed) {
  saves_nothing = "POST /serials/:serial/episodes/:episode/preview"
  request_search.run(with_server, seed, set_up_customer, except: [saves_nothing])
}

test "the server agrees with a plain model" (seed: u64) {
  set_time_limit(120s)
  with_server(() => rehearsal.rehearse(seed, step_count: 115))
}
