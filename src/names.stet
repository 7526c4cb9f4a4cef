// The short texts that name things.
import unicode

pub type Title = Text where is_label(it, 200), "must be 1 to 200 bytes on one line"

// Where a recording is kept, such as a URL. The service never opens it.
pub type Reference = Text where is_label(it, 500), "must be 1 to 500 bytes on one line"

// The id of an actor's account.
pub type ActorId = Text

// English and Swahili, by their ISO 639 codes.
pub type Language = en | sw

pub type LineId = Text
  where is_line_id(it), "must be 1 to 40 letters, digits, hyphens or underscores"

// A character's name, as someone typed it.
pub type Speaker = Text
  where is_speaker(it),
    "must be 1 to 60 bytes, with a letter or a digit, and no slash or stray dots"

// A character's name as it's stored. `character_named` spells a new one, but one that an earlier
// build saved may have another style of apostrophe. It keeps that, since its releases can't change.
pub type Character = Text

// Gives a name one spelling, since a character who was spelled two ways could get two voices. It
// ignores case, spacing, invisible marks and the style of an apostrophe, as in Ng'ang'a.
pub fn character_named(typed: Str) -> Character {
  var visible = ""
  for char in typed.chars {
    if not unicode.is_default_ignorable(char) { visible.push_char(char) }
  }

  // Apostrophes come last, since a change of case can make one.
  with_plain_apostrophes(unicode.name_key(unicode.words(visible).join(" ")))
}

fn with_plain_apostrophes(name: Str) -> Text {
  var plain = ""
  for char in name.chars {
    plain.push_char(if is_apostrophe(char) { '\'' } else { char })
  }

  plain
}

// Whether a name from `character_named` could be stored another way.
pub fn may_have_old_spelling(name: Character) -> Bool { name.has('\'') }

// How each name from `character_named` is stored.
pub type Spellings = Map<Character, Character>

// A name that's stored in two ways is two characters, so it's left as `character_named` spells it.
pub fn spellings_of(stored: Set<Character>) -> Spellings {
  var spellings: Spellings = Map()
  for spelling in stored {
    name = with_plain_apostrophes(spelling)
    spellings[name] = if spellings.has(name) { name } else { spelling }
  }

  spellings
}

table is_apostrophe(char: Char) -> Bool {
  '\u{2018}' or '\u{2019}' or '\u{201b}' => true  // single quotes
  '`' or '\u{b4}'                        => true  // accent keys
  '\u{2032}' or '\u{2035}' or '\u{2b9}'  => true  // primes
  '\u{2bb}'..='\u{2bf}' or '\u{a78c}'    => true  // letters for a glottal stop and the like
  '\u{2c8}' or '\u{2ca}' or '\u{2cb}'    => true  // marks of stress and tone
  '\u{384}' or '\u{ff07}' or '\u{ff40}'  => true  // Greek and full-width forms
  else                                   => false
}

// A speaker and a line's id each have to work as one segment of a path.
fn is_speaker(text: Str) -> Bool {
  if not is_label(text, 60) { return false }
  name = character_named(text)
  name.size <= 60
    and fits_in_path(name)
    and name.char_list().any(char => unicode.is_letter(char) or char.is_digit())
}

// The router refuses a "." or ".." even where only a backslash or a semicolon sets it off.
fn fits_in_path(name: Str) -> Bool {
  not name.has('/') and not name.split_in(ascii_set("\\;")).any(piece => piece is "." | "..")
}

fn is_line_id(text: Str) -> Bool {
  1 <= text.size <= 40
    and text.bytes.all(byte => byte.is_letter() or byte.is_digit() or byte is '-' | '_')
}

// Whether the text is blank. `Str.is_blank` and `unicode.trim` only know white space.
pub fn shows_nothing(text: Str) -> Bool {
  for char in text.chars {
    if not is_unseen(char) { return false }
  }

  true
}

fn is_unseen(char: Char) -> Bool {
  char.is_space() or unicode.category(char) is :control or unicode.is_default_ignorable(char)
}

// Whether the text is one line that isn't blank, of at most this size.
fn is_label(text: Str, max_bytes: Int) -> Bool {
  text.size <= max_bytes
    and not shows_nothing(text)
    and not text.char_list().any(char => char.is_unsafe_to_print())
}

expect is_label("Mji wa Siri", 11)
expect not is_label("Mji wa Siri", 10)
expect not is_label(" ", 10)
expect not is_label("a\nb", 10)

expect character_named(" MAMA  Njeri ") == "mama njeri"
expect character_named("Ng’ang’a") == "ng'ang'a"
expect character_named("Ju\u{200d}ma") == "juma"
expect character_named("Wanjiku\u{303}") == character_named("WANJIKŨ")
expect is_speaker("Askari 2") and not is_speaker("..") and not is_speaker("Juma/Zawadi")
expect is_line_id("s1-07") and not is_line_id("") and not is_line_id("a b")
