// Tests of how a character's name is spelled. upgrade.tests has the names in older data.
import json
import server/scenarios
import ./clients { line, script_of, Studio }
import ./fixtures { with_server, with_troupe }
import ./names { for_each_char }
import ./script { Line, Scene, Script }

with scenarios

test "case and extra spaces don't make another character, but a missing space or accent does" {
  with_troupe(troupe => {
    studio = troupe.studio
    speakers = ["Askari 2", "ASKARI  2", "Askari2", "Wanjikũ", "Wanjiku"]
    lines = List.filled_by(5, i => Line { ..line("l{i} NAME Hodi"), speaker: speakers[i] })
    script = Script { title: "Siri", scenes: [Scene { lines }] }
    expect studio.editor.put(studio.episode(1), json.encode(script)).status() == 201
    expect studio.characters() == ["askari 2", "askari2", "wanjiku", "wanjikũ"]
  })
}

test "a name that's typed with two kinds of apostrophe has one voice" {
  with_server(() => {
    studio = Studio()
    (amina, otieno) = (studio.hire("amina"), studio.hire("otieno"))
    _ = studio.submit(1, "a Ng'ang'a Hodi | b Ng`ang`a Asante")
    expect studio.claim_part(amina, "Ng'ang'a").status() == 200
    expect studio.claim_part(otieno, "Ng`ang`a").status() == 409
    for short in ["a Ng'ang'a Hodi", "b Ng`ang`a Asante"] { studio.record(amina, 1, short) }
    expect studio.heard(1) == "ready: amina/Hodi amina/Asante"
  })
}

test "a script never has a part that nobody can claim" {
  with_server(() => {
    studio = Studio()
    amina = studio.hire("amina")
    expect studio.submit(1, "a Juma;. Hodi").status() == 400

    // In lower case, this one letter is an apostrophe and an n.
    _ = studio.submit(1, "a ŉ Hodi")
    listed = amina.client.get("{studio.path}/characters").text_at("characters.0.character")
    expect studio.claim_part(amina, listed).status() == 200
  })
}

// The server's router is the judge of what a path can hold.
test "whatever its punctuation, a speaker is accepted just if a path can name them" {
  set_time_limit(120s)
  with_server(() => {
    studio = Studio()
    _ = studio.submit(1, "l Juma Hodi")
    for mark in "!\"#$%&'()*+,-./:;<=>?@[\\]^_`\{|}~ ".chars {
      for other in ["", ".", "..", "...", "2e"] {
        for name in ["a{mark}{other}", "{other}{mark}a", "a{mark}{other}{mark}a"] {
          body = json.encode(script_of("l NAME Hodi")).replace(`"NAME"`, json.quote(name))
          statuses = (
            studio.editor.put(studio.episode(1), body).status(),
            studio.editor.get(studio.part(name)).status(),
          )
          expect statuses == (200, 200) or statuses == (400, 400)
        }
      }
    }
  })
}

// What people put in Ng'ang'a: quotes from word processors, the two accent keys, primes, and the
// letters that linguists and other alphabets use.
const typed_apostrophes = "'‘’‛`´′\u{2035}ʹʻʼʽʾʿˈˊ\u{02cb}ꞌ"

// Unicode says which other characters are those again, in another case or width.
fn plain_form(char: Char) -> Text { unicode.lower(unicode.nfkd("{char}")) }

test "just the forms of an apostrophe can stand for one in a name" {
  set_time_limit(120s)
  forms = Set.of(typed_apostrophes.char_list().map(plain_form))
  var wrong = ""
  for_each_char(char => {
    is_same = character_named("Ng{char}ang{char}a") == character_named("Ng'ang'a")
    if is_same != forms.has(plain_form(char)) { wrong.push_char(char) }
  })

  expect wrong == ""
}

test "a name is found as it's stored, even if it would now be spelled another way" {
  var cast = Cast()
  cast.set_scenes(1, [["ng`ang`a"], ["ng'ang'a"]])
  for stored in cast.characters() { expect name_in_request(cast, stored) == stored }
  expect name_in_request(cast, "NG´ANG´A") == "ng'ang'a"
}
