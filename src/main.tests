// Tests that cover every route at once. A scene about one subject goes in that subject's file.
import server/access_test { Customer }
import server/request_search
import server/scenarios
import server/two_worlds
import ./clients { change_password, log_in, reset_password, Studio }
import ./fixtures { with_server }
import ./rehearsal

with scenarios

// A customer here is a serial and its actors. Editors serve every serial. The next two tests find
// each route by themselves.
fn set_up_customer(name: Str) -> Customer {
  studio = Studio("{name}'s serial")
  _ = change_password(studio.hire(name).client, "{name} password", "{name} password")
  _ = reset_password(studio.editor, name, "{name} password")
  (lead, spare) = (log_in(name), studio.hire("{name}spare"))
  (hero, extra) = ("{name}hero", "{name}extra")
  _ = studio.submit(1, "a {hero} {name}Hodi")
  _ = studio.submit(2, "a {hero} {name}Kesho | b {extra} {name}Haya")
  for part in [hero, extra] { _ = studio.claim_part(lead, part) }
  _ = studio.report(lead, 1, "a {hero} {name}Hodi", "{name}/{name}Hodi")
  _ = studio.accept(1)
  _ = studio.release(1)
  _ = studio.lock(hero)
  _ = studio.preview(3, "a {hero} {name}Nani, b {extra} {name}Mimi | c {hero} {name}Pita")
  _ = studio.submit(3, "a {hero} {name}Nani, b {extra} {name}Mimi")
  _ = studio.unlock(hero)
  _ = studio.editor.delete("{studio.part(hero)}/actor")
  _ = studio.assign(hero, lead)
  studio.record(lead, 2, "a {hero} {name}Kesho")
  Customer {
    people: [lead.client],
    staff: [studio.editor],
    staff_only: [
      "/editors/:name",
      "/accounts/:name/password",
      "POST /serials",
      "POST /serials/:serial/actors",
      "DELETE /serials/:serial/actors/:actor",
      "PUT DELETE /serials/:serial/characters/:character/lock",
      "POST /serials/:serial/characters/:character/assign",
      "PUT DELETE /serials/:serial/episodes/:episode",
      "POST /serials/:serial/episodes/:episode/preview",
      "PUT /serials/:serial/episodes/:episode/takes/:line/:number",
      "POST /serials/:serial/episodes/:episode/accept",
      "POST /serials/:serial/episodes/:episode/release",
    ],
    leavers: [
      (spare.client, studio.editor.new_request("DELETE", "{studio.path}/actors/{spare.id}", "")),
    ],
  }
}

test "no route shows or changes a serial for another serial's actors" {
  set_time_limit(5m)

  // The test would have the admin appoint the actor who leaves, and an editor rightly sees every
  // serial. "only the admin appoints and removes editors" covers that route.
  access_test.run(with_server, set_up_customer, [:untested("PUT /editors/:name")])
}

// The hidden serial is made between two of Amina's, and has the same episode, character and line
// id as her first. The test tries each word of the scene in each input, so the scene has few.
test "an actor is sent the same replies whether or not another serial exists" {
  set_time_limit(5m)
  two_worlds.run(with_server, worlds => {
    studio = Studio("a")
    amina = studio.hire("amina")
    _ = studio.submit(1, "a a a")
    made = worlds.secretly(owner: studio.editor, outsiders: [amina.client], () => {
      hidden = Studio("Pwani")
      _ = hidden.submit(1, "a a Siri")
      hidden.editor.get("/serials")
    })

    _ = amina.client.post("/serials/{made.text_at("serials.1.id")}/episodes/1/release", "")
    Studio("a").take_on(amina)
    worlds.also_get(["/serials?limit=1"])
  })
}

test "no sequence of requests breaks a rule or panics" (seed: request_search.Seed) {
  saves_nothing = "POST /serials/:serial/episodes/:episode/preview"
  request_search.run(with_server, seed, set_up_customer, except: [saves_nothing])
}

test "the server agrees with a plain model" (seed: u64) {
  set_time_limit(120s)
  with_server(() => rehearsal.rehearse(seed, step_count: 115))
}
