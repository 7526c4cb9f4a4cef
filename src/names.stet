// The short texts that name things.
import unicode
import ./spelling { character_named }

pub type Title = Text where is_label(it, 200), "must be 1 to 200 bytes on one line"

// Where a recording is kept, such as a URL. The service never opens it.
pub type Reference = Text where is_label(it, 500), "must be 1 to 500 bytes on one line"

// The id of an actor's account.
pub type ActorId = Text

// English and Swahili, by their ISO 639 codes.
pub type Language = en | sw

pub type LineId = Text
  where is_line_id(it), "must be 1 to 40 letters, digits, hyphens or underscores"

// A character's name, as someone typed it.
pub type Speaker = Text
  where is_speaker(it),
    "must be 1 to 60 bytes, with a letter or a digit, and no slash or stray dots"

// A character's name as it's stored. spelling.stet says how a `Speaker` becomes one.
pub type Character = Text

// A speaker and a line's id each have to work as one segment of a path.
fn is_speaker(text: Str) -> Bool {
  if not is_label(text, 60) { return false }
  name = character_named(text)
  name.size <= 60
    and fits_in_path(name)
    and name.char_list().any(char => unicode.is_letter(char) or char.is_digit())
}

// The router refuses a "." or ".." even where only a backslash or a semicolon sets it off.
fn fits_in_path(name: Str) -> Bool {
  not name.has('/') and not name.split_in(ascii_set("\\;")).any(piece => piece is "." | "..")
}

fn is_line_id(text: Str) -> Bool {
  1 <= text.size <= 40
    and text.bytes.all(byte => byte.is_letter() or byte.is_digit() or byte is '-' | '_')
}

// Whether the text is blank. `Str.is_blank` and `unicode.trim` only know white space.
pub fn shows_nothing(text: Str) -> Bool {
  for char in text.chars {
    if not is_unseen(char) { return false }
  }

  true
}

fn is_unseen(char: Char) -> Bool {
  char.is_space() or unicode.category(char) is :control or unicode.is_default_ignorable(char)
}

// Whether the text is one line that isn't blank, of at most this size.
fn is_label(text: Str, max_bytes: Int) -> Bool {
  text.size <= max_bytes
    and not shows_nothing(text)
    and not text.char_list().any(char => char.is_unsafe_to_print())
}

expect is_label("Mji wa Siri", 11)
expect not is_label("Mji wa Siri", 10)
expect not is_label(" ", 10)
expect not is_label("a\nb", 10)
expect is_speaker("Askari 2") and not is_speaker("..") and not is_speaker("Juma/Zawadi")
expect is_line_id("s1-07") and not is_line_id("") and not is_line_id("a b")
