// Scenes about claiming, assigning and locking parts.
import json
import tasks
import server/scenarios { kill, Reply, start }
import ./clients {
  expect_conflict, expect_script_reply, log_in, Person, refusal_of, script_of, sign_up, Studio,
}
import ./fixtures { meeting, Troupe, with_doubled_parts, with_server, with_troupe }

with scenarios

test "actors claim parts that never meet, and give them up" {
  with_server(() => {
    studio = Studio()
    (amina, otieno) = (studio.hire("amina"), studio.hire("otieno"))
    _ = studio.submit(1, "a Juma Hodi, b Zawadi Karibu | c Bibi Polepole")
    expect amina.client.get(studio.part("JUMA")).body
      == `{"character":"juma","actor":null,"meets":["zawadi"],"locked":false}`

    expect studio.claim_part(amina, "Juma").text_at("actor") == amina.id
    expect studio.claim_part(amina, "bibi").status() == 200
    expect_conflict(studio.claim_part(amina, "zawadi"), "shares_scene")
    expect_conflict(studio.claim_part(otieno, "bibi"), "already_cast")
    expect studio.claim_part(otieno, "nobody").status() == 404
    expect studio.claim_part(log_in("admin"), "zawadi").text_at("error") == "not_hired"
    expect studio.claim_part(sign_up("stranger"), "zawadi").status() == 404

    expect otieno.client.delete("{studio.part("bibi")}/actor").status() == 403
    expect amina.client.delete("{studio.part("bibi")}/actor").status() == 204
    expect studio.claim_part(otieno, "bibi").status() == 200
    expect studio.editor.delete("{studio.part("juma")}/actor").status() == 204
    expect studio.actor_of("juma") is none and studio.actor_of("bibi") == otieno.id

    // A dismissed actor's parts are open again.
    _ = studio.editor.delete("{studio.path}/actors/{otieno.id}")
    expect amina.client.get("{studio.path}/characters").json_at("characters.0")
      == `{"character":"bibi","actor":null,"locked":false}`
  })
}

test "of claims that race, only those that fit together succeed" {
  with_server(() => {
    studio = Studio()
    (amina, otieno) = (studio.hire("amina"), studio.hire("otieno"))
    _ = studio.submit(1, "a Juma Hodi, b Zawadi Karibu")
    claims = [(amina, "juma"), (amina, "zawadi"), (otieno, "juma"), (otieno, "zawadi")]
    statuses = simulate(only: [], () => {
      tasks.map(claims, ((actor, part)) => studio.claim_part(actor, part).status())
    })

    expect statuses.sorted() == [200, 200, 409, 409]
    expect studio.actor_of("juma") != studio.actor_of("zawadi")
  })
}

fn expect_assigned(reply: Reply, from: Text?, to: Person, lines_lost: Int, set_back: Str) {
  expect reply.status() == 200
  expect reply.json_at("from") == json.encode(from) and reply.text_at("to") == to.id
  expect reply.int_at("recorded_lines_lost") == lines_lost
  expect reply.json_at("no_longer_ready") == set_back
}

test "an editor hands a part back with its takes, or to someone new" {
  with_doubled_parts(troupe => {
    Troupe { studio, amina, baraka } = troupe
    otieno = log_in("otieno")
    _ = studio.submit(2, meeting)
    expect_conflict(studio.assign("Bibi", amina), "shares_scene")
    expect studio.actor_of("bibi") == baraka.id

    _ = studio.editor.delete(studio.episode(2))
    expect_assigned(studio.assign("Bibi", amina), baraka.id, amina, 0, "[]")
    troupe.expect_untouched()
    expect_assigned(studio.assign("Juma", amina), amina.id, amina, 0, "[]")
    troupe.expect_untouched()

    reply = studio.assign("Juma", otieno)
    expect reply.text_at("character") == "juma"
    expect_assigned(reply, amina.id, otieno, 2, "[1]")
    expect otieno.client.get("{studio.path}/jobs?mine=true").json_at("jobs")
      == "[\{\"episode\":1,\"character\":\"juma\",\"actor\":\"{otieno.id}\","
        + `"to_record":2,"in_review":0,"accepted":0}]`
  })
}

test "a claim and an assignment each say who plays someone that the character meets" {
  with_troupe(troupe => {
    Troupe { studio, amina, .. } = troupe
    _ = studio.submit(1, meeting)
    _ = studio.claim_part(amina, "Bibi")
    for (reply, message) in [
      (studio.claim_part(amina, "Juma"), "you play someone who meets this character"),
      (studio.assign("Juma", amina), "that actor plays someone who meets this character"),
    ] {
      expect_conflict(reply, "shares_scene")
      expect reply.text_at("message") == message
    }
  })
}

test "an open part may be assigned to an actor who lacks its language" {
  with_doubled_parts(troupe => {
    studio = troupe.studio
    alice = studio.hire("alice", `["en"]`)
    _ = studio.editor.delete("{studio.part("bibi")}/actor")
    expect_assigned(studio.assign("Bibi", alice), none, alice, 0, "[]")
    expect studio.actor_of("bibi") == alice.id and studio.actor_of("juma") == troupe.amina.id
  })
}

test "an assignment needs a serial, a character who's in it and one of its actors" {
  with_doubled_parts(troupe => {
    Troupe { studio, amina, baraka } = troupe
    _ = studio.submit(2, "a Mzee Haya")
    _ = studio.claim_part(amina, "mzee")
    _ = studio.editor.delete(studio.episode(2))
    for reply in [
      Studio { ..studio, path: "/serials/none" }.assign("Bibi", baraka),
      studio.assign("Nobody", baraka),
      studio.assign("Mzee", baraka),
      studio.assign("Bibi", sign_up("stranger")),
      studio.assign("Bibi", Studio("Pwani").hire("kamau")),
    ] {
      expect reply.status() == 404
    }

    troupe.expect_untouched()
  })
}

test "a lock outlasts a restart, and has the other part recast" {
  with_doubled_parts(troupe => {
    Troupe { studio, amina, baraka } = troupe
    for _ in 0..2 { expect studio.lock("Bibi").status() == 204 }
    kill()
    start([])

    expect_script_reply(studio.submit(2, meeting), 201, 2, troupe.recast("juma", "bibi", 2), "[1]")
    expect baraka.client.get("{studio.path}/characters").json_at("characters")
      == "[\{\"character\":\"bibi\",\"actor\":\"{amina.id}\",\"locked\":true},"
        + "\{\"character\":\"juma\",\"actor\":\"{baraka.id}\",\"locked\":false}]"
  })
}

test "a script can't bring two locked parts of one actor together" {
  with_doubled_parts(troupe => {
    studio = troupe.studio
    for part in ["Bibi", "Juma"] { _ = studio.lock(part) }
    reply = refusal_of(studio, 2, json.encode(script_of(meeting)))
    expect_conflict(reply, "locked_parts_meet")
    expect reply.text_at("message")
      == "juma and bibi are locked to one actor, and can't share a scene"
    troupe.expect_untouched()

    for _ in 0..2 { expect studio.unlock("Juma").status() == 204 }
    expect_script_reply(studio.submit(2, meeting), 201, 2, troupe.recast("juma", "bibi", 2), "[1]")
  })
}

test "locked parts that meet are refused after any other fault, but before the serial's limits" {
  with_doubled_parts(troupe => {
    studio = troupe.studio
    for part in ["Bibi", "Juma"] { _ = studio.lock(part) }
    expect studio.submit(2, "a Bibi Hodi, a Juma Hodi").text_at("error") == "repeated_line_id"
    _ = studio.release(1)
    expect_conflict(studio.submit(1, meeting), "released")
    for episode in 2..=101 { _ = studio.submit(episode, "a Bibi Hodi") }
    expect_conflict(refusal_of(studio, 102, json.encode(script_of(meeting))), "locked_parts_meet")
  })
}

test "only a dismissal takes a locked part from its actor" {
  with_doubled_parts(troupe => {
    Troupe { studio, amina, baraka } = troupe
    _ = studio.lock("Bibi")
    voice = "{studio.part("Bibi")}/actor"
    for client in [amina.client, studio.editor] { expect_conflict(client.delete(voice), "locked") }
    expect_conflict(studio.assign("Bibi", baraka), "locked")
    expect baraka.client.delete(voice).status() == 403
    expect_conflict(studio.claim_part(baraka, "Bibi"), "already_cast")
    expect_assigned(studio.assign("Bibi", amina), amina.id, amina, 0, "[]")
    expect studio.claim_part(amina, "Bibi").body
      == "\{\"character\":\"bibi\",\"actor\":\"{amina.id}\"}"
    troupe.expect_untouched()
    expect studio.is_locked("bibi")

    expect studio.editor.delete("{studio.path}/actors/{amina.id}").status() == 204
    for part in ["bibi", "juma"] {
      expect studio.actor_of(part) is none and not studio.is_locked(part)
    }

    expect_conflict(studio.lock("Bibi"), "not_cast")
    expect studio.unlock("Bibi").status() == 204
    expect_assigned(studio.assign("Bibi", baraka), none, baraka, 0, "[]")
    expect not studio.is_locked("bibi")
  })
}

test "an assignment is refused for its actor, then for a lock, and then for a shared scene" {
  with_doubled_parts(troupe => {
    Troupe { studio, amina, .. } = troupe
    _ = studio.submit(2, meeting)
    _ = studio.lock("Bibi")
    expect studio.assign("Bibi", sign_up("stranger")).status() == 404
    expect_conflict(studio.assign("Bibi", amina), "locked")
    _ = studio.unlock("Bibi")
    expect_conflict(studio.assign("Bibi", amina), "shares_scene")
  })
}

test "a locked lead keeps her voice against a waiter with one pending take" {
  with_doubled_parts(troupe => {
    Troupe { studio, amina, .. } = troupe
    otieno = log_in("otieno")
    released = studio.release(1).body
    _ = studio.lock("Bibi")
    _ = studio.submit(2, "a Mhudumu Karibu")
    _ = studio.claim_part(amina, "Mhudumu")
    _ = studio.report(amina, 2, "a Mhudumu Karibu", "1.wav")

    reply = studio.submit(3, "a Bibi Chai, b Mhudumu Sawa")
    expect_script_reply(reply, 201, 3, troupe.recast("mhudumu", "bibi", 1), "[]")
    expect_assigned(studio.assign("Juma", otieno), amina.id, otieno, 0, "[]")
    expect studio.playlist(1).body == released
  })
}

test "a part that's written out isn't found, and comes back with its actor and its takes" {
  with_troupe(troupe => {
    Troupe { studio, amina, baraka } = troupe
    _ = studio.submit(1, "l1 Bibi Hodi")
    _ = studio.claim_part(amina, "Bibi")
    studio.record(amina, 1, "l1 Bibi Hodi")
    expect_script_reply(studio.submit(1, "l1 Juma Karibu"), 200, 1, "[]", "[1]")
    for reply in [
      studio.editor.get(studio.part("Bibi")),
      studio.editor.delete("{studio.part("Bibi")}/actor"),
      amina.client.delete("{studio.part("Bibi")}/actor"),
      studio.claim_part(baraka, "Bibi"),
    ] {
      expect reply.status() == 404
    }

    _ = studio.submit(1, "l1 Bibi Hodi")
    expect studio.actor_of("Bibi") == amina.id
    expect studio.editor.get("{studio.path}/episodes").text_at("episodes.0.status") == "ready"
    expect studio.heard(1) == "ready: amina/Hodi"
    expect studio.accept(1).body == `{"episode":1,"accepted":[],"status":"ready"}`
  })
}

test "a part that's written out keeps its lock, and can be unlocked" {
  with_doubled_parts(troupe => {
    Troupe { studio, amina, .. } = troupe
    alone = "a Mzee Haya"
    _ = studio.submit(2, alone)
    _ = studio.claim_part(amina, "Mzee")
    _ = studio.lock("Mzee")
    reply = studio.submit(3, "a Mzee Nani, b Juma Mimi | c Juma Hodi, d Bibi Karibu")
    expect_script_reply(reply, 201, 3, troupe.recast("juma", "mzee", 2), "[1]")

    for episode in [2, 3] { _ = studio.editor.delete(studio.episode(episode)) }
    expect not studio.editor.get("{studio.path}/characters").contains("mzee")
    _ = studio.submit(2, alone)
    expect studio.actor_of("mzee") == amina.id and studio.is_locked("mzee")

    _ = studio.editor.delete(studio.episode(2))
    for _ in 0..2 { expect studio.unlock("Mzee").status() == 204 }
    expect studio.lock("Mzee").status() == 404
    _ = studio.submit(2, alone)
    expect studio.actor_of("mzee") == amina.id and not studio.is_locked("mzee")
  })
}

test "only an editor locks, unlocks, assigns or previews, and only what exists" {
  with_doubled_parts(troupe => {
    Troupe { studio, amina, baraka } = troupe
    stranger = sign_up("stranger")
    for (client, path, character, status) in [
      (amina.client, studio.path, "Bibi", 403),
      (stranger.client, studio.path, "Bibi", 403),
      (stranger.client, "/serials/none", "Nobody", 403),
      (stranger.client, studio.path, "?", 403),
      (studio.editor, "/serials/none", "Bibi", 404),
    ] {
      other = Studio { editor: client, path }
      for reply in [
        other.lock(character),
        other.unlock(character),
        other.assign(character, baraka),
        other.preview(2, meeting),
      ] {
        expect reply.status() == status
      }
    }

    expect studio.lock("Nobody").status() == 404 and studio.unlock("Nobody").status() == 404
    troupe.expect_untouched()
    expect not studio.is_locked("bibi")
  })
}

test "when a lock races its actor's giving the part up, exactly one succeeds" {
  with_doubled_parts(troupe => {
    Troupe { studio, amina, .. } = troupe
    statuses = simulate(only: [], () => tasks.map_index(2, i => match i {
      0 => studio.lock("Bibi").status()
      else => amina.client.delete("{studio.part("Bibi")}/actor").status()
    }))

    part = (studio.actor_of("bibi") else "open", studio.is_locked("bibi"))
    expect (statuses == [204, 409] and part == (amina.id, true))
      or (statuses == [409, 204] and part == ("open", false))
  })
}

test "a lock that races a script and an assignment holds whoever had the part at that moment" {
  with_doubled_parts(troupe => {
    Troupe { studio, amina, baraka } = troupe
    otieno = log_in("otieno")
    replies = simulate(only: [], () => tasks.map_index(4, i => match i {
      0 => studio.lock("Bibi")
      1 => studio.preview(3, meeting)
      2 => studio.submit(2, meeting)
      else => studio.assign("Bibi", otieno)
    }))

    expect replies[..3].map(reply => reply.status()) == [204, 200, 201]
    expect studio.is_locked("bibi") and studio.editor.get(studio.episode(3)).status() == 404
    voices = (studio.actor_of("bibi") else "open", studio.actor_of("juma") else "open")
    if replies[3].status() == 200 {
      expect voices == (otieno.id, amina.id)
    } else {
      expect_conflict(replies[3], "locked")
      is_spared = replies[2].text_at("recast.0.character") == "juma"
      expect voices == if is_spared { (amina.id, baraka.id) } else { (baraka.id, amina.id) }
    }
  })
}

test "whatever fails, a lock or an assignment that was acknowledged is kept, and a preview isn't" {
  with_doubled_parts(troupe => {
    Troupe { studio, amina, .. } = troupe
    otieno = log_in("otieno")
    replies = simulate(() => tasks.map_index(3, i => match i {
      0 => studio.lock("Bibi")
      1 => studio.preview(2, meeting)
      else => studio.assign("Juma", otieno)
    }))

    if replies[0].end is :status(204) { expect studio.is_locked("bibi") }
    if replies[2].end is :status(200) { expect studio.actor_of("juma") == otieno.id }
    expect studio.actor_of("bibi") == amina.id
    expect studio.editor.get(studio.episode(2)).status() == 404
  })
}
