// Scenes about an editor's say in the casting, on the real server.
import json
import server/scenarios { Reply, power_loss, start, stored_rows }
import ./clients { Person, script_of, sign_up, Studio }
import ./main

with scenarios

const first_episode = "a Bibi Hodi | b Juma Karibu, c Juma Asante"
const meeting = "a Bibi Habari, b Juma Nzuri"

data Company { studio: Studio, amina: Person, kamau: Person, otieno: Person }

// Amina plays Bibi and Juma, who haven't met, and episode 1 is ready.
fn with_company(scene: fn(Company)) {
  scenarios.run(main.main, settings: ["ADMIN_NAME=admin", "ADMIN_PASSWORD=admin password"], () => {
    studio = Studio()
    (amina, kamau, otieno) = (studio.hire("amina"), studio.hire("kamau"), studio.hire("otieno"))
    _ = studio.submit(1, first_episode)
    for part in ["Bibi", "Juma"] { _ = studio.claim_part(amina, part) }
    for short in ["a Bibi Hodi", "b Juma Karibu", "c Juma Asante"] {
      studio.record(amina, 1, short)
    }

    scene(Company { studio, amina, kamau, otieno })
  })
}

// The JSON of a list of one recast, from Amina to Kamau.
fn Company.recast(self, character: Str, meets: Str, lines_lost: Int) -> Text {
  "[\{\"character\":\"{character}\",\"meets\":\"{meets}\",\"from\":\"{@amina.id}\","
    + "\"to\":\"{@kamau.id}\",\"recorded_lines_lost\":{lines_lost}}]"
}

fn expect_script_reply(reply: Reply, status: Int, episode: Int, recast: Str, set_back: Str) {
  expect reply.status() == status
  expect reply.body == "\{\"episode\":{episode},\"recast\":{recast},\"no_longer_ready\":{set_back}}"
}

test "a script's reply lists the episodes that were ready and no longer are, in rising order" {
  with_company(company => {
    Company { studio, amina, .. } = company
    for (episode, short) in [(10, "a Bibi Kesho"), (9, "a Juma Leo"), (8, "a Juma Jana")] {
      _ = studio.submit(episode, short)
      studio.record(amina, episode, short)
    }

    // Episode 7 awaits a verdict, and episode 6 is released.
    for episode in [6, 7] { _ = studio.submit(episode, "a Bibi Ndiyo") }
    _ = studio.report(amina, 7, "a Bibi Ndiyo", "1.wav")
    studio.record(amina, 6, "a Bibi Ndiyo")
    _ = studio.release(6)

    expect_script_reply(
      studio.submit(2, meeting),
      201,
      2,
      company.recast("bibi", "juma", 3),
      "[1,10]",
    )
    expect_script_reply(studio.submit(9, "a Juma Leo"), 200, 9, "[]", "[]")
    expect_script_reply(studio.submit(9, "a Juma Sasa"), 200, 9, "[]", "[9]")
    expect_script_reply(studio.submit(9, "a Juma Leo"), 200, 9, "[]", "[]")
    expect_script_reply(studio.submit(9, "a Juma Leo, b Juma Sasa"), 200, 9, "[]", "[9]")
  })
}

fn expect_conflict(reply: Reply, code: Str) {
  expect reply.status() == 409 and reply.text_at("error") == code
}

fn Company.expect_untouched(self) {
  expect @studio.editor.get(@studio.episode(2)).status() == 404
  expect @studio.heard(1) == "ready: amina/Hodi amina/Karibu amina/Asante"
  for part in ["bibi", "juma"] { expect @studio.actor_of(part) == @amina.id }
}

test "a preview says what a script would do, and saves nothing" {
  with_company(company => {
    studio = company.studio
    rows = stored_rows()
    preview = studio.preview(2, meeting)
    expect_script_reply(preview, 200, 2, company.recast("bibi", "juma", 1), "[1]")
    company.expect_untouched()
    expect_script_reply(studio.preview(1, first_episode), 200, 1, "[]", "[]")
    reworded = first_episode.replace("Hodi", "Jambo")
    expect_script_reply(studio.preview(1, reworded), 200, 1, "[]", "[1]")

    expect stored_rows() == rows
    power_loss()
    start([])
    company.expect_untouched()

    submitted = studio.submit(2, meeting)
    expect submitted.status() == 201 and submitted.body == preview.body
  })
}

test "a preview leaves its idempotency key for the script itself" {
  with_company(company => {
    studio = company.studio
    keyed = Studio { ..studio, editor: studio.editor.with_header("idempotency-key", "k") }
    expect keyed.preview(2, meeting).int_at("recast.size") == 1
    _ = studio.editor.delete("{studio.part("bibi")}/actor")
    expect keyed.preview(2, meeting).int_at("recast.size") == 0
    expect keyed.submit(2, meeting).status() == 201
  })
}

// Previews a script and then submits it, and returns the refusal that both get.
fn refusal_of(studio: Studio, episode: Int, body: Str) -> Reply {
  preview = studio.editor.post("{studio.episode(episode)}/preview", body)
  submitted = studio.editor.put(studio.episode(episode), body)
  expect preview.status() == submitted.status() and preview.body == submitted.body
  preview
}

test "a preview gets the refusal that submitting the script would" {
  with_company(company => {
    (studio, good) = (company.studio, json.encode(script_of(meeting)))
    repeated = refusal_of(studio, 2, json.encode(script_of("a Bibi Hodi | a Juma Hodi")))
    expect repeated.status() == 400 and repeated.text_at("error") == "repeated_line_id"
    expect refusal_of(studio, 2, good.replace("Habari", " ")).status() == 400
    expect refusal_of(studio, 2, good + " ".repeat(1 << 20)).status() == 413
    expect refusal_of(studio, 0, good).status() == 404
    expect refusal_of(Studio { ..studio, path: "/serials/none" }, 2, good).status() == 404

    _ = studio.release(1)
    expect_conflict(refusal_of(studio, 1, good), "released")

    for episode in 2..=101 { expect studio.submit(episode, "a Bibi Hodi").status() == 201 }
    too_many = refusal_of(studio, 102, good)
    expect too_many.status() == 409
    expect too_many.text_at("message") == "The serial has too many unreleased episodes."
    expect studio.preview(101, meeting).status() == 200
  })
}

fn expect_assigned(reply: Reply, from: Text?, to: Person, lines_lost: Int, set_back: Str) {
  expect reply.status() == 200
  expect reply.json_at("from") == json.encode(from) and reply.text_at("to") == to.id
  expect reply.int_at("recorded_lines_lost") == lines_lost
  expect reply.json_at("no_longer_ready") == set_back
}

test "an editor hands a part back with its takes, or to someone new" {
  with_company(company => {
    Company { studio, amina, kamau, otieno } = company
    _ = studio.submit(2, meeting)
    expect_conflict(studio.assign("Bibi", amina), "shares_scene")
    expect studio.actor_of("bibi") == kamau.id

    _ = studio.editor.delete(studio.episode(2))
    expect_assigned(studio.assign("Bibi", amina), kamau.id, amina, 0, "[]")
    company.expect_untouched()
    expect_assigned(studio.assign("Juma", amina), amina.id, amina, 0, "[]")
    company.expect_untouched()

    reply = studio.assign("Juma", otieno)
    expect reply.text_at("character") == "juma"
    expect_assigned(reply, amina.id, otieno, 2, "[1]")
    expect otieno.client.get("{studio.path}/jobs?mine=true").json_at("jobs")
      == "[\{\"episode\":1,\"character\":\"juma\",\"actor\":\"{otieno.id}\","
        + `"to_record":2,"in_review":0,"accepted":0}]`
  })
}

test "an open part may be assigned to an actor who lacks its language" {
  with_company(company => {
    studio = company.studio
    alice = studio.hire("alice", `["en"]`)
    _ = studio.editor.delete("{studio.part("bibi")}/actor")
    expect_assigned(studio.assign("Bibi", alice), none, alice, 0, "[]")
    expect studio.actor_of("bibi") == alice.id and studio.actor_of("juma") == company.amina.id
  })
}

test "an assignment needs a serial, a character who's in it and one of its actors" {
  with_company(company => {
    Company { studio, amina, kamau, .. } = company
    _ = studio.submit(2, "a Mzee Haya")
    _ = studio.claim_part(amina, "mzee")
    _ = studio.editor.delete(studio.episode(2))
    for reply in [
      Studio { ..studio, path: "/serials/none" }.assign("Bibi", kamau),
      studio.assign("Nobody", kamau),
      studio.assign("Mzee", kamau),
      studio.assign("Bibi", sign_up("stranger")),
      studio.assign("Bibi", Studio("Pwani").hire("baraka")),
    ] {
      expect reply.status() == 404
    }

    company.expect_untouched()
  })
}
