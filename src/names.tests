// An actor sends back the speaker that they were given.
fn expect_round_trip(typed: Str) {
  name = character_named(typed)
  expect not is_speaker(typed) or (is_speaker(name) and character_named(name) == name)
}

test "a character's name is accepted as a speaker, and names the same character" (typed: Text) {
  expect_round_trip(typed)
}

// The planes after the first two hold only ideographs, invisible tags and private codes.
pub fn for_each_char(try_one: fn(Char)) {
  for code in 0..0x2_0000 {
    if Char.of(u32(code)) is some(char) { try_one(char) }
  }
}

test "a name can be sent back, whichever letter or sign it holds" {
  set_time_limit(120s)
  for_each_char(char => expect_round_trip("a{char}b"))
}

// Unicode's lists, written out so that they don't depend on the functions that the code calls.
table is_listed_as_blank(code: Int) -> Bool {
  0..=0x1f or 0x7f..=0x9f                    => true  // controls
  0x20 or 0xa0 or 0x1680 or 0x2000..=0x200a  => true  // white space
  0x2028 or 0x2029 or 0x202f or 0x205f or 0x3000 => true
  0xad or 0x34f or 0x61c or 0x115f or 0x1160 => true  // invisible marks
  0x17b4 or 0x17b5 or 0x180b..=0x180f        => true
  0x200b..=0x200f or 0x202a..=0x202e or 0x2060..=0x206f => true
  0x3164 or 0xfe00..=0xfe0f or 0xfeff or 0xffa0 => true
  0xfff0..=0xfff8 or 0x1_bca0..=0x1_bca3     => true
  0x1_d173..=0x1_d17a or 0xe_0000..=0xe_0fff => true
  else                                       => false
}

test "just white space, controls and invisible marks show nothing" {
  set_time_limit(120s)
  for code in 0..=0x10_ffff {
    char = Char.of(u32(code)) else continue
    expect shows_nothing("{char}") == is_listed_as_blank(code)
  }
}

test "a title or a reference needs one character that shows, wherever it is" {
  for code in 0..=0x10_ffff {
    if not is_listed_as_blank(code) { continue }
    char = Char.of(u32(code)) else panic("no surrogate is listed")
    for blank in ["{char}", "\u{200b} {char}{char}"] {
      expect Title.of(blank) is none and Reference.of(blank) is none
      for text in [".{blank}", "{blank}.", "{blank}.{blank}"] {
        expect (Title.of(text) is none) == char.is_unsafe_to_print()
        expect (Reference.of(text) is none) == char.is_unsafe_to_print()
      }
    }
  }
}
