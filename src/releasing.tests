// Scenes about releasing an episode whose lines share a reference, on the real server.
import tasks
import server/scenarios { checkpoint, Reply, stored_rows }
import ./clients { line, Person, Studio }
import ./main

with scenarios

const small_script = "b1 Bibi Hodi, j1 Juma Karibu, b2 Bibi Hodi"

data Booth { studio: Studio, amina: Person, baraka: Person }

// Amina plays Bibi, Baraka plays Juma, and nothing is recorded.
fn with_booth(scene: fn(Booth)) {
  scenarios.run(main.main, settings: ["ADMIN_NAME=admin", "ADMIN_PASSWORD=admin password"], () => {
    studio = Studio()
    (amina, baraka) = (studio.hire("amina"), studio.hire("baraka"))
    _ = studio.submit(1, small_script)
    _ = studio.claim_part(amina, "Bibi")
    _ = studio.claim_part(baraka, "Juma")
    scene(Booth { studio, amina, baraka })
  })
}

// Reports a take and accepts it.
fn Booth.record(self, episode: Int, short: Str, reference: Str) {
  actor = if line(short).speaker == "Bibi" { @amina } else { @baraka }
  number = @studio.report(actor, episode, short, reference).int_at("number")
  expect @studio.judge(episode, "{line(short).id}/{number}", "accepted").status() == 200
}

fn expect_shared(reply: Reply, lines: Str) {
  expect reply.status() == 409 and reply.text_at("error") == "shared_reference"
  expect reply.text_at("message").contains(lines)
}

test "one recording isn't released for two actors' lines" {
  with_booth(booth => {
    Booth { studio, amina, .. } = booth
    for short in ["b1 Bibi Hodi", "j1 Juma Karibu"] { booth.record(1, short, "takes/1.wav") }
    expect studio.release(1).text_at("error") == "not_ready"
    booth.record(1, "b2 Bibi Hodi", "takes/2.wav")

    (rows, since) = (stored_rows(), checkpoint())
    expect amina.client.post("{studio.episode(1)}/release", "").status() == 403
    expect_shared(studio.release(1), "b1 and j1")
    expect stored_rows() == rows and not since.was_logged("b1 and j1")
    expect studio.heard(1) == "ready: takes/1.wav takes/1.wav takes/2.wav"

    booth.record(1, "j1 Juma Karibu", "takes/3.wav")
    expect studio.release(1).status() == 201
  })
}

test "lines of one wording may share a recording, and so may two episodes" {
  with_booth(booth => {
    studio = booth.studio
    _ = studio.submit(2, small_script.replace("b2 Bibi Hodi", "b2 Bibi Kwaheri"))
    for (episode, last) in [(1, "b2 Bibi Hodi"), (2, "b2 Bibi Kwaheri")] {
      for short in ["b1 Bibi Hodi", last] { booth.record(episode, short, "hodi.wav") }
      booth.record(episode, "j1 Juma Karibu", "karibu.wav")
    }

    expect studio.release(1).status() == 201
    expect_shared(studio.release(2), "b1 and b2")
    booth.record(2, "b2 Bibi Kwaheri", "kwaheri.wav")
    expect studio.release(2).status() == 201
  })
}

test "a speaker or a language makes another wording, and only an exact reference is shared" {
  other = each("x Juma Hodi", "x Bibi Hodi en", "x Bibi hodi")
  with_booth(booth => {
    _ = booth.studio.submit(1, "b1 Bibi Hodi | {other}")
    for short in ["b1 Bibi Hodi", other] { booth.record(1, short, "hodi.wav") }
    expect_shared(booth.studio.release(1), "b1 and x")
    booth.record(1, other, "Hodi.wav")
    expect booth.studio.release(1).status() == 201
  })
}

test "a verdict that races a release never gets a shared recording into it" {
  with_booth(booth => {
    studio = booth.studio
    for short in small_script.split(',') { booth.record(1, short, line(short).id) }
    _ = studio.report(booth.baraka, 1, "j1 Juma Karibu", "b1")
    statuses = simulate(only: [], () => tasks.map_index(2, i => {
      if i == 0 { studio.release(1).status() } else { studio.judge(1, "j1/2", "accepted").status() }
    }))

    expect (statuses == [201, 409] and studio.heard(1) == "released: b1 j1 b2")
      or (statuses == [409, 200] and studio.heard(1) == "ready: b1 b1 b2")
  })
}
