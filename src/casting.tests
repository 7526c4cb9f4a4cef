// Scenes about an editor's say in the casting, on the real server.
import server/scenarios { Reply }
import ./clients { Person, Studio }
import ./main

with scenarios

const first_episode = "a Bibi Hodi | b Juma Karibu, c Juma Asante"
const meeting = "a Bibi Habari, b Juma Nzuri"

data Company { studio: Studio, amina: Person, kamau: Person, otieno: Person }

// Amina plays Bibi and Juma, who haven't met, and episode 1 is ready.
fn with_company(scene: fn(Company)) {
  scenarios.run(main.main, settings: ["ADMIN_NAME=admin", "ADMIN_PASSWORD=admin password"], () => {
    studio = Studio()
    (amina, kamau, otieno) = (studio.hire("amina"), studio.hire("kamau"), studio.hire("otieno"))
    _ = studio.submit(1, first_episode)
    for part in ["Bibi", "Juma"] { _ = studio.claim_part(amina, part) }
    for short in ["a Bibi Hodi", "b Juma Karibu", "c Juma Asante"] {
      studio.record(amina, 1, short)
    }

    scene(Company { studio, amina, kamau, otieno })
  })
}

// The JSON of a list of one recast, from Amina to Kamau.
fn Company.recast(self, character: Str, meets: Str, lines_lost: Int) -> Text {
  "[\{\"character\":\"{character}\",\"meets\":\"{meets}\",\"from\":\"{@amina.id}\","
    + "\"to\":\"{@kamau.id}\",\"recorded_lines_lost\":{lines_lost}}]"
}

fn expect_script_reply(reply: Reply, status: Int, episode: Int, recast: Str, set_back: Str) {
  expect reply.status() == status
  expect reply.body == "\{\"episode\":{episode},\"recast\":{recast},\"no_longer_ready\":{set_back}}"
}

test "a script's reply lists the episodes that were ready and no longer are, in rising order" {
  with_company(company => {
    Company { studio, amina, .. } = company
    for (episode, short) in [(10, "a Bibi Kesho"), (9, "a Juma Leo"), (8, "a Juma Jana")] {
      _ = studio.submit(episode, short)
      studio.record(amina, episode, short)
    }

    // Episode 7 awaits a verdict, and episode 6 is released.
    for episode in [6, 7] { _ = studio.submit(episode, "a Bibi Ndiyo") }
    _ = studio.report(amina, 7, "a Bibi Ndiyo", "1.wav")
    studio.record(amina, 6, "a Bibi Ndiyo")
    _ = studio.release(6)

    expect_script_reply(
      studio.submit(2, meeting),
      201,
      2,
      company.recast("bibi", "juma", 3),
      "[1,10]",
    )
    expect_script_reply(studio.submit(9, "a Juma Leo"), 200, 9, "[]", "[]")
    expect_script_reply(studio.submit(9, "a Juma Sasa"), 200, 9, "[]", "[9]")
    expect_script_reply(studio.submit(9, "a Juma Leo"), 200, 9, "[]", "[]")
    expect_script_reply(studio.submit(9, "a Juma Leo, b Juma Sasa"), 200, 9, "[]", "[9]")
  })
}
