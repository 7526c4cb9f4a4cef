import ./spelling { names_in_script }
import ./state { State }

// A script of one scene, whose lines go round this many characters.
fn sent(line_count: Int, character_count: Int) -> SentScript {
  lines = List.filled_by(line_count, i => {
    SentLine { id: "{i}", speaker: "Voice {i % character_count}", language: :sw, text: "Haya." }
  })

  SentScript { title: "Siri", scenes: [SentScene { lines }] }
}

test "a script has at most 1,000 lines and 100 characters" {
  largest = sent(1_000, 100).checked()
  expect largest.to_script(names_in_script(State {}, "s", largest.plain_names)).lines().size
    == 1_000
  expect sent(1_001, 100).checked() fails :too_many_lines
  expect sent(1_000, 101).checked() fails :too_many_characters
}

test "a character counts once, however many ways their name is typed" {
  var script = sent(101, 100)
  script.scenes[0].lines[100].speaker = "VOICE  0"
  expect script.checked() succeeds
}

test "a line's id can't be used again, even in another scene" {
  scene = sent(1, 1).scenes[0]
  expect SentScript { title: "Siri", scenes: [scene, scene] }.checked() fails :repeated_line_id
}
