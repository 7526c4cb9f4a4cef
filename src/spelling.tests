// Scenes about how a character's name is spelled. upgrade.tests has the names in older data.
import json
import server/scenarios
import ./clients { line, script_of, Studio }
import ./fixtures { with_server, with_troupe }
import ./script { Line, Scene, Script }

with scenarios

test "case and extra spaces don't make another character, but a missing space or accent does" {
  with_troupe(troupe => {
    studio = troupe.studio
    speakers = ["Askari 2", "ASKARI  2", "Askari2", "Wanjikũ", "Wanjiku"]
    lines = List.filled_by(5, i => Line { ..line("l{i} NAME Hodi"), speaker: speakers[i] })
    script = Script { title: "Siri", scenes: [Scene { lines }] }
    expect studio.editor.put(studio.episode(1), json.encode(script)).status() == 201
    expect studio.characters() == ["askari 2", "askari2", "wanjiku", "wanjikũ"]
  })
}

test "a name that's typed with two kinds of apostrophe has one voice" {
  with_server(() => {
    studio = Studio()
    (amina, otieno) = (studio.hire("amina"), studio.hire("otieno"))
    _ = studio.submit(1, "a Ng'ang'a Hodi | b Ng`ang`a Asante")
    expect studio.claim_part(amina, "Ng'ang'a").status() == 200
    expect studio.claim_part(otieno, "Ng`ang`a").status() == 409
    for short in ["a Ng'ang'a Hodi", "b Ng`ang`a Asante"] { studio.record(amina, 1, short) }
    expect studio.heard(1) == "ready: amina/Hodi amina/Asante"
  })
}

test "a script never has a part that nobody can claim" {
  with_server(() => {
    studio = Studio()
    amina = studio.hire("amina")
    expect studio.submit(1, "a Juma;. Hodi").status() == 400

    // In lower case, this one letter is an apostrophe and an n.
    _ = studio.submit(1, "a ŉ Hodi")
    listed = amina.client.get("{studio.path}/characters").text_at("characters.0.character")
    expect studio.claim_part(amina, listed).status() == 200
  })
}

// The server's router is the judge of what a path can hold.
test "whatever its punctuation, a speaker is accepted just if a path can name them" {
  set_time_limit(120s)
  with_server(() => {
    studio = Studio()
    _ = studio.submit(1, "l Juma Hodi")
    for mark in "!\"#$%&'()*+,-./:;<=>?@[\\]^_`\{|}~ ".chars {
      for other in ["", ".", "..", "...", "2e"] {
        for name in ["a{mark}{other}", "{other}{mark}a", "a{mark}{other}{mark}a"] {
          body = json.encode(script_of("l NAME Hodi")).replace(`"NAME"`, json.quote(name))
          statuses = (
            studio.editor.put(studio.episode(1), body).status(),
            studio.editor.get(studio.part(name)).status(),
          )
          expect statuses == (200, 200) or statuses == (400, 400)
        }
      }
    }
  })
}
