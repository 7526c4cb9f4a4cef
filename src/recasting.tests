// Scenes about the recasts that a script makes. casting.tests has those in which a part is locked.
import json
import tasks
import server/scenarios
import ./clients { Person, Studio }
import ./fixtures { meeting, Troupe, with_server, with_troupe }

with scenarios

// Amina plays Bibi and Askari, who haven't met. Episode 1 is ready, with two of Bibi's lines and
// one of Askari's.
fn doubling_studio() -> (Studio, Person) {
  studio = Studio()
  amina = studio.hire("amina")
  _ = studio.submit(1, "a Bibi Polepole, b Bibi Ndiyo | c Askari Simama")
  for part in ["bibi", "askari"] { _ = studio.claim_part(amina, part) }
  for short in ["a Bibi Polepole", "b Bibi Ndiyo", "c Askari Simama"] {
    studio.record(amina, 1, short)
  }

  (studio, amina)
}

test "when two of an actor's parts meet, the one with less to rerecord is recast" {
  with_server(() => {
    (studio, amina) = doubling_studio()
    expect studio.submit(2, "a Askari Nani | b Bibi Mimi").int_at("recast.size") == 0
    reply = studio.submit(3, "a Askari Nani, b Bibi Mimi, c Askari Pita")
    expect json.decode<List<Recast>>(reply.json_at("recast")) == [
      Recast {
        character: "askari",
        meets: "bibi",
        from: amina.id,
        to: none,
        recorded_lines_lost: 1,
      },
    ]
    expect studio.actor_of("askari") is none and studio.actor_of("bibi") == amina.id
    expect studio.heard(1) == "recording: amina/Polepole amina/Ndiyo -"

    // If the meeting was a mistake, Amina can have the part back, with its takes.
    _ = studio.editor.delete(studio.episode(3))
    expect studio.claim_part(amina, "askari").status() == 200
    expect studio.heard(1) == "ready: amina/Polepole amina/Ndiyo amina/Simama"
  })
}

test "takes that await a verdict count as rerecording, and rejected or reworded ones don't" {
  with_server(() => {
    (studio, amina) = doubling_studio()
    _ = studio.judge(1, "a/1", "rejected")
    _ = studio.judge(1, "c/1", "pending")
    reply = studio.submit(1, "a Bibi Polepole, b Bibi Hapana, c Askari Simama")
    expect reply.text_at("recast.0.character") == "bibi"
    expect reply.int_at("recast.0.recorded_lines_lost") == 0
    expect studio.actor_of("askari") == amina.id
  })
}

test "a recast leaves released episodes alone, and a tie spares the voice that's been heard more" {
  with_server(() => {
    (studio, amina) = doubling_studio()
    released = studio.release(1).body
    _ = studio.submit(2, "a Askari Nani")
    studio.record(amina, 2, "a Askari Nani")
    _ = studio.release(2)

    reply = studio.submit(3, "a Bibi Hodi, b Askari Nani, c Bibi Mimi")
    expect reply.text_at("recast.0.character") == "bibi"
    expect studio.playlist(1).body == released
  })
}

test "a recast part goes to the least busy actor who's free for it and speaks its language" {
  with_server(() => {
    (studio, _) = doubling_studio()
    _ = studio.hire("alice", `["en"]`)
    (baraka, kamau) = (studio.hire("baraka"), studio.hire("kamau"))
    _ = studio.submit(2, "a Askari Nani, b Juma Mimi | c Mzee Haya")
    _ = studio.claim_part(baraka, "juma")
    _ = studio.claim_part(kamau, "mzee")
    otieno = studio.hire("otieno", `["sw"]`)

    expect studio.submit(3, "a Askari Nani, b Bibi Mimi").text_at("recast.0.to") == otieno.id
    expect otieno.client.get("{studio.path}/jobs?mine=true").int_at("jobs.size") == 3
    studio.record(otieno, 1, "c Askari Simama")
    expect studio.heard(1) == "ready: amina/Polepole amina/Ndiyo otieno/Simama"
  })
}

test "of stand-ins who tie, one whose name has a capital comes first" {
  with_troupe(troupe => {
    Troupe { studio, amina, .. } = troupe
    zawadi = studio.hire("Zawadi", `["sw"]`)
    _ = studio.submit(1, "a Bibi Hodi | b Juma Karibu")
    for part in ["Bibi", "Juma"] { _ = studio.claim_part(amina, part) }
    expect json.decode<List<Recast>>(studio.submit(2, meeting).json_at("recast")) == [
      Recast {
        character: "juma",
        meets: "bibi",
        from: amina.id,
        to: zawadi.id,
        recorded_lines_lost: 0,
      },
    ]
  })
}

test "two recast parts that meet each other get different actors" {
  with_server(() => {
    (studio, amina) = doubling_studio()
    otieno = studio.hire("otieno")
    _ = studio.submit(2, "a Juma Hodi")
    _ = studio.claim_part(amina, "juma")
    expect studio.submit(3, "a Juma Hodi, b Askari Nani, c Bibi Mimi").int_at("recast.size") == 2
    expect ["bibi", "askari", "juma"].map(part => studio.actor_of(part) else "open")
      == [amina.id, otieno.id, "open"]
  })
}

test "a recast part goes back to a voice that listeners know" {
  with_server(() => {
    (studio, amina) = doubling_studio()
    (_, otieno) = (studio.hire("kamau"), studio.hire("otieno"))
    _ = studio.submit(2, "a Juma Hodi")
    _ = studio.claim_part(otieno, "juma")
    studio.record(otieno, 2, "a Juma Hodi")
    _ = studio.release(2)
    _ = otieno.client.delete("{studio.part("juma")}/actor")
    _ = studio.claim_part(amina, "juma")
    expect studio.submit(3, "a Juma Hodi, b Bibi Karibu").text_at("recast.0.to") == otieno.id
  })
}

test "a script that's retried under its idempotency key still reports its recast" {
  with_server(() => {
    (studio, _) = doubling_studio()
    retrying = Studio { ..studio, editor: studio.editor.with_header("idempotency-key", "k") }
    for _ in 0..2 {
      expect retrying.submit(2, "a Askari Nani, b Bibi Mimi").int_at("recast.size") == 1
    }
  })
}

test "a claim that races a script never leaves one actor with both parts" {
  with_server(() => {
    (studio, amina) = doubling_studio()
    _ = studio.submit(2, "a Juma Hodi")
    statuses = simulate(only: [], () => tasks.map_index(2, i => {
      if i == 0 {
        studio.claim_part(amina, "juma").status()
      } else {
        studio.submit(3, "a Juma Hodi, b Bibi Karibu").status()
      }
    }))

    expect statuses == [200, 201] or statuses == [409, 201]
    expect studio.actor_of("bibi") == amina.id and studio.actor_of("juma") is none
  })
}

// This runs many times, with a crash, a power loss or a disk fault at each write and sync in turn.
test "whatever fails, a script is saved with its recast, and what was acknowledged is kept" {
  with_server(() => {
    (studio, amina) = doubling_studio()
    otieno = studio.hire("otieno")
    _ = studio.submit(2, "a Bibi Kesho")
    studio.record(amina, 2, "a Bibi Kesho")
    replies = simulate(() => tasks.map_index(2, i => {
      if i == 0 { studio.submit(3, "a Askari Nani, b Bibi Mimi") } else { studio.release(2) }
    }))

    is_saved = studio.editor.get(studio.episode(3)).status() == 200
    if replies[0].end is :status(201) { expect is_saved }
    expect studio.actor_of("askari") == if is_saved { otieno.id } else { amina.id }

    if replies[1].end is :status(201) { expect studio.playlist(2).body == replies[1].body }
    _ = studio.release(2)
    expect studio.heard(2) == "released: amina/Kesho"
  })
}
