// Starts the real server for a scene, on a simulated network, disk and clock, and sets up the
// serials that scenes in several files begin with.
import server/scenarios { stored_rows, StoredRow }
import ./clients { line, Person, Studio }
import ./main

pub const admin_settings: List<Text> = ["ADMIN_NAME=admin", "ADMIN_PASSWORD=admin password"]

pub fn with_server(scene: fn()) { scenarios.run(main.main, settings: admin_settings, scene) }

// A serial with no script yet, and its two actors, who both speak Swahili.
pub data Troupe { studio: Studio, amina: Person, baraka: Person }

pub fn Troupe.new() -> Troupe {
  studio = Studio()
  (amina, baraka) = (studio.hire("amina", `["sw"]`), studio.hire("baraka", `["sw"]`))
  Troupe { studio, amina, baraka }
}

pub fn with_troupe(scene: fn(Troupe)) { with_server(() => scene(Troupe())) }

// Episode 1 has this script, Amina plays Bibi, Baraka plays Juma, and nothing is recorded.
pub fn with_a_part_each(script: Str, scene: fn(Troupe)) {
  with_troupe(troupe => {
    _ = troupe.studio.submit(1, script)
    _ = troupe.studio.claim_part(troupe.amina, "Bibi")
    _ = troupe.studio.claim_part(troupe.baraka, "Juma")
    scene(troupe)
  })
}

// The actor to whom `with_a_part_each` gives this line.
pub fn Troupe.reader_of(self, short: Str) -> Person {
  if line(short).speaker == "Bibi" { @amina } else { @baraka }
}

pub const parted = "a Bibi Hodi | b Juma Karibu, c Juma Asante"
pub const meeting = "a Bibi Habari, b Juma Nzuri"

// Amina plays Bibi and Juma, who haven't met. Episode 1 is `parted`, and is ready. Otieno is hired
// too, but as a stand-in he comes after Baraka.
pub fn with_doubled_parts(scene: fn(Troupe)) {
  with_troupe(troupe => {
    Troupe { studio, amina, .. } = troupe
    _ = studio.hire("otieno")
    _ = studio.submit(1, parted)
    for part in ["Bibi", "Juma"] { _ = studio.claim_part(amina, part) }
    for short in ["a Bibi Hodi", "b Juma Karibu", "c Juma Asante"] {
      studio.record(amina, 1, short)
    }

    scene(troupe)
  })
}

// The serial is still as `with_doubled_parts` left it.
pub fn Troupe.expect_untouched(self) {
  expect @studio.editor.get(@studio.episode(2)).status() == 404
  expect @studio.heard(1) == "ready: amina/Hodi amina/Karibu amina/Asante"
  for part in ["bibi", "juma"] { expect @studio.actor_of(part) == @amina.id }
}

// The JSON of a list of one recast, from Amina to Baraka.
pub fn Troupe.recast(self, character: Str, meets: Str, lines_lost: Int) -> Text {
  "[\{\"character\":\"{character}\",\"meets\":\"{meets}\",\"from\":\"{@amina.id}\","
    + "\"to\":\"{@baraka.id}\",\"recorded_lines_lost\":{lines_lost}}]"
}

// Amina plays Bibi, who has the one line of episode 1.
pub fn one_line_studio() -> (Studio, Person) {
  studio = Studio()
  amina = studio.hire("amina")
  _ = studio.submit(1, "l1 Bibi Hodi")
  _ = studio.claim_part(amina, "bibi")
  (studio, amina)
}

// Every serial's stored rows. The library's own tables, which hold the accounts, begin with
// "kit_".
pub fn serial_rows() -> List<StoredRow> {
  stored_rows().filter(row => not row.table.starts_with("kit_"))
}
