// An actor sends back the speaker that they were given.
fn expect_round_trip(typed: Str) {
  name = character_named(typed)
  expect not is_speaker(typed) or (is_speaker(name) and character_named(name) == name)
}

test "a character's name is accepted as a speaker, and names the same character" (typed: Text) {
  expect_round_trip(typed)
}

// The planes after the first two hold only ideographs, invisible tags and private codes.
fn for_each_char(try_one: fn(Char)) {
  for code in 0..0x2_0000 {
    if Char.of(u32(code)) is some(char) { try_one(char) }
  }
}

test "a name can be sent back, whichever letter or sign it holds" {
  set_time_limit(120s)
  for_each_char(char => expect_round_trip("a{char}b"))
}
