// An actor sends back the speaker that they were given.
fn expect_round_trip(typed: Str) {
  name = character_named(typed)
  expect not is_speaker(typed) or (is_speaker(name) and character_named(name) == name)
}

test "a character's name is accepted as a speaker, and names the same character" (typed: Text) {
  expect_round_trip(typed)
}

// The planes after the first two hold only ideographs, invisible tags and private codes.
fn for_each_char(try_one: fn(Char)) {
  for code in 0..0x2_0000 {
    if Char.of(u32(code)) is some(char) { try_one(char) }
  }
}

test "a name can be sent back, whichever letter or sign it holds" {
  set_time_limit(120s)
  for_each_char(char => expect_round_trip("a{char}b"))
}

// What people put in Ng'ang'a: quotes from word processors, the two accent keys, primes, and the
// letters that linguists and other alphabets use.
const typed_apostrophes = "'‘’‛`´′\u{2035}ʹʻʼʽʾʿˈˊ\u{02cb}ꞌ"

// Unicode says which other characters are those again, in another case or width.
fn plain_form(char: Char) -> Text { unicode.lower(unicode.nfkd("{char}")) }

test "just the forms of an apostrophe can stand for one in a name" {
  set_time_limit(120s)
  forms = Set.of(typed_apostrophes.char_list().map(plain_form))
  var wrong = ""
  for_each_char(char => {
    is_same = character_named("Ng{char}ang{char}a") == character_named("Ng'ang'a")
    if is_same != forms.has(plain_form(char)) { wrong.push_char(char) }
  })

  expect wrong == ""
}
