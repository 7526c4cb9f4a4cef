// Scenes about accepting an episode's takes in one call.
import json
import tasks
import server/scenarios { anonymous, BodyType, kill, Reply, start, stored_rows, TestClient }
import ./clients { expect_conflict, line, sign_up, Studio }
import ./fixtures { Troupe, with_a_part_each }
import ./reporting { TakeList }

with scenarios

const first_episode = "z Bibi Hodi, m Juma Karibu, a Bibi Asante"

// Bibi is in episode 2 as well, along with Mzee, whose part is open.
fn with_two_episodes(scene: fn(Troupe)) {
  with_a_part_each(first_episode, troupe => {
    _ = troupe.studio.submit(2, "z Bibi Hodi, y Mzee Haya")
    scene(troupe)
  })
}

// Reports a take in episode 1.
fn Troupe.report(self, short: Str, reference: Str) {
  expect @studio.report(@reader_of(short), 1, short, reference).status() == 201
}

// The references are z1, m1 and a1.
fn Troupe.report_each_line(self) {
  for short in first_episode.split(',') { @report(short, "{line(short).id}1") }
}

fn verdicts(studio: Studio, episode: Int, id: Str) -> Text {
  reply = studio.editor.get("{studio.episode(episode)}/takes/{id}")
  json.decode<TakeList>(reply.body).takes.map(one => one.verdict.name).join(" ")
}

// `takes` has each line's id and take's number, as in "z/1 m/2".
fn expect_accepted(reply: Reply, takes: Str, status: Str) {
  listed = takes.words().map(which => "\{\"line\":\"{which.replace("/", `","number":`)}}").join(",")
  expect reply.status() == 200
  expect reply.body == "\{\"episode\":1,\"accepted\":[{listed}],\"status\":\"{status}\"}"
}

test "one call accepts an episode's takes in the script's order, and no other episode's" {
  with_two_episodes(troupe => {
    Troupe { studio, amina, .. } = troupe
    troupe.report_each_line()
    _ = studio.report(amina, 2, "z Bibi Hodi", "next")
    other = Studio("Pwani")
    other.take_on(amina)
    _ = other.submit(1, first_episode)
    _ = other.claim_part(amina, "Bibi")
    _ = other.report(amina, 1, "z Bibi Hodi", "elsewhere")
    expect_accepted(studio.accept(1), "z/1 m/1 a/1", "ready")

    kill()
    start([])
    expect_accepted(studio.accept(1), "", "ready")
    expect verdicts(studio, 2, "z") == "pending" and verdicts(other, 1, "z") == "pending"
    expect studio.release(1).status() == 201
    expect studio.heard(1) == "released: z1 m1 a1"
  })
}

test "a call that names a character accepts only that character's takes" {
  with_two_episodes(troupe => {
    Troupe { studio, baraka, .. } = troupe
    troupe.report_each_line()
    expect_accepted(studio.accept_for(1, "BIBI"), "z/1 a/1", "recording")
    expect baraka.client.get("{studio.path}/jobs?mine=true").int_at("jobs.0.in_review") == 1
    expect_accepted(studio.accept_for(1, "juma"), "m/1", "ready")
    expect_accepted(studio.accept_for(1, " Ju\u{200d}ma "), "", "ready")
  })
}

test "a rejected take stays rejected, and its retake is accepted" {
  with_two_episodes(troupe => {
    studio = troupe.studio
    troupe.report_each_line()
    _ = studio.judge(1, "m/1", "rejected")
    expect_accepted(studio.accept(1), "z/1 a/1", "recording")
    troupe.report("m Juma Karibu", "m2")
    expect_accepted(studio.accept(1), "m/2", "ready")
    expect verdicts(studio, 1, "m") == "rejected accepted"
    expect studio.heard(1) == "ready: z1 m2 a1"
  })
}

test "a line that's still to be recorded doesn't stop the others from being accepted" {
  with_two_episodes(troupe => {
    studio = troupe.studio
    expect_accepted(studio.accept(1), "", "recording")
    troupe.report("a Bibi Asante", "a1")
    expect_accepted(studio.accept(1), "a/1", "recording")
    expect_conflict(studio.release(1), "not_ready")
  })
}

test "a take can be judged on its own, before or after its episode's are accepted" {
  with_two_episodes(troupe => {
    studio = troupe.studio
    troupe.report_each_line()
    _ = studio.judge(1, "z/1", "accepted")
    expect_accepted(studio.accept(1), "m/1 a/1", "ready")
    expect studio.judge(1, "a/1", "rejected").status() == 200
    expect studio.heard(1) == "recording: z1 m1 -"
  })
}

test "of a line's pending takes the newest is accepted, unless an editor has chosen one" {
  with_two_episodes(troupe => {
    studio = troupe.studio
    for short in first_episode.split(',') {
      for number in 1..=3 { troupe.report(short, "{line(short).id}{number}") }
    }

    _ = studio.judge(1, "m/3", "rejected")
    _ = studio.judge(1, "a/2", "accepted")
    expect_accepted(studio.accept(1), "z/3 m/2", "ready")
    expect verdicts(studio, 1, "z") == "pending pending accepted"

    troupe.report("z Bibi Hodi", "z4")
    expect_accepted(studio.accept(1), "", "ready")
    expect studio.heard(1) == "ready: z3 m2 a2"
  })
}

test "a take of an old wording or voice isn't accepted, and doesn't hold up one that counts" {
  with_two_episodes(troupe => {
    studio = troupe.studio
    troupe.report_each_line()
    _ = studio.judge(1, "a/1", "accepted")
    _ = studio.submit(1, "z Bibi Jambo, m Juma Karibu, a Bibi Kwaheri")
    _ = studio.assign("Juma", studio.hire("otieno"))
    expect_accepted(studio.accept(1), "", "recording")

    troupe.report("a Bibi Kwaheri", "a2")
    expect_accepted(studio.accept(1), "a/2", "recording")
    expect verdicts(studio, 1, "a") == "pending accepted"

    // The first wording of z returns, and m is cut though Baraka has the part again.
    troupe.report("z Bibi Jambo", "z2")
    _ = studio.assign("Juma", troupe.baraka)
    _ = studio.submit(1, "z Bibi Hodi, a Bibi Kwaheri")
    expect_accepted(studio.accept(1), "z/1", "ready")
    _ = studio.submit(1, first_episode)
    expect verdicts(studio, 1, "m") == "pending"
  })
}

test "accepting needs an editor, then an unreleased episode, and then a name with a line in it" {
  with_two_episodes(troupe => {
    Troupe { studio, amina, .. } = troupe
    troupe.report_each_line()
    stranger = sign_up("stranger")
    rows = stored_rows()
    for caller in [amina, stranger] {
      other = Studio { ..studio, editor: caller.client }
      for reply in [other.accept(1), other.accept_for(3, "")] { expect reply.status() == 403 }
    }

    for name in ["Mzee", "Nobody", "", " ", "\u{200b}", "Bibi/Juma", "m".repeat(61)] {
      expect studio.accept_for(1, name).status() == 404
    }

    expect studio.editor.post("{studio.episode(1)}/accept?character", "").status() == 404
    expect studio.accept(3).status() == 404
    expect Studio { ..studio, path: "/serials/none" }.accept(1).status() == 404
    for id in ["z", "m", "a"] { expect verdicts(studio, 1, id) == "pending" }
    expect stored_rows() == rows

    _ = studio.accept(1)
    _ = studio.release(1)
    for reply in [studio.accept(1), studio.accept_for(1, "Nobody"), studio.accept_for(1, "")] {
      expect_conflict(reply, "released")
    }
  })
}

fn post_accept(client: TestClient, studio: Studio, query: Str, body: Str) -> Reply {
  client.post("{studio.episode(1)}/accept{query}", body)
}

test "a slip in naming the character accepts nobody's takes" {
  with_two_episodes(troupe => {
    Troupe { studio, amina, .. } = troupe
    troupe.report_each_line()
    for (query, body) in [
      ("?Character=Bibi", ""),
      ("?charcter=Bibi", ""),
      ("?Bibi", ""),
      ("?character=Bibi&x=1", ""),
      ("", `{"character": "Bibi"}`),
    ] {
      callers = [studio.editor, amina.client, anonymous()]
      expect callers.map(one => post_accept(one, studio, query, body).status()) == [400, 403, 401]
    }

    for id in ["z", "m", "a"] { expect verdicts(studio, 1, id) == "pending" }
    expect_accepted(
      post_accept(studio.editor, studio, "?character=Bibi", `{}`),
      "z/1 a/1",
      "recording",
    )
    expect_accepted(studio.accept(1), "m/1", "ready")
  })
}

test "a stray field gets the code that it would on any route, even beside a stray query name" {
  with_a_part_each(first_episode, troupe => {
    studio = troupe.studio
    reply = post_accept(studio.editor, studio, "?x=1", `{"character": "Bibi"}`)
    expect reply.text_at("error") == "unknown_name" and reply.text_at("field") == "character"
  })
}

test "stray input is refused before the episode is looked up" {
  with_a_part_each(first_episode, troupe => {
    studio = troupe.studio
    troupe.report_each_line()
    _ = studio.accept(1)
    expect studio.release(1).status() == 201
    for (episode, status) in [(1, 409), (2, 404)] {
      expect studio.accept(episode).status() == status
      for (query, body) in [
        ("?x=1", ""),
        ("?character=Bibi&character=Juma", ""),
        ("", `{"character": "Bibi"}`),
      ] {
        expect studio.editor.post("{studio.episode(episode)}/accept{query}", body).status() == 400
      }
    }
  })
}

// Every text that's made of this many pieces.
fn joinings(pieces: [Str], count: Int) -> List<Text> {
  if count == 0 { return [""] }
  Set.of(joinings(pieces, count - 1).flat_map(first => pieces.map(last => "{first}{last}"))).keys()
}

test "any query name but `character` is refused, wherever it comes" (name: Text, value: Text) {
  with_two_episodes(troupe => {
    studio = troupe.studio
    troupe.report_each_line()
    rows = stored_rows()
    for other in [name, "character{name}", "{name}character"].filter(one => one != "character") {
      pair = "{other.percent_encode()}={value.percent_encode()}"
      for query in ["?{pair}", "?{pair}&character=Bibi", "?character=Bibi&{pair}"] {
        expect post_accept(studio.editor, studio, query, "").status() == 400
      }
    }

    expect stored_rows() == rows
  })
}

test "a body is taken just if it's empty or an empty object, whatever its type" {
  set_time_limit(120s)
  with_two_episodes(troupe => {
    studio = troupe.studio
    for body in joinings(["", " ", "\{", "}", "[]", "null", `"a":1`, "character=Bibi"], 3) {
      status = if body == "" or body.replace(" ", "") == `{}` { 200 } else { 400 }
      for body_type in [BodyType.json, BodyType.form] {
        expect studio.editor.post("{studio.episode(1)}/accept", body, body_type).status() == status
      }
    }
  })
}

test "of two calls that race, just one lists each take" {
  with_two_episodes(troupe => {
    studio = troupe.studio
    troupe.report_each_line()
    replies = simulate(only: [], () => tasks.map_index(2, i => {
      if i == 0 { studio.accept(1) } else { studio.accept_for(1, "Bibi") }
    }))

    if replies[1].text_at("status") == "ready" {
      expect_accepted(replies[0], "z/1 m/1 a/1", "ready")
      expect_accepted(replies[1], "", "ready")
    } else {
      expect_accepted(replies[1], "z/1 a/1", "recording")
      expect_accepted(replies[0], "m/1", "ready")
    }
  })
}

test "a rejection that races the call is never undone" {
  with_two_episodes(troupe => {
    studio = troupe.studio
    troupe.report_each_line()
    statuses = simulate(only: [], () => tasks.map_index(2, i => {
      if i == 0 { studio.accept(1).status() } else { studio.judge(1, "m/1", "rejected").status() }
    }))

    expect statuses == [200, 200] and verdicts(studio, 1, "m") == "rejected"
    expect studio.heard(1) == "recording: z1 - a1"
  })
}

test "whatever fails, all of the takes are accepted or none, and all if that was acknowledged" {
  with_two_episodes(troupe => {
    studio = troupe.studio
    troupe.report_each_line()
    reply = simulate(() => studio.accept(1))
    if studio.heard(1) != "ready: z1 m1 a1" {
      expect reply.end is not :status(200)
      for id in ["z", "m", "a"] { expect verdicts(studio, 1, id) == "pending" }
    }
  })
}
