// The short texts that name things.
import unicode

pub type Title = Text where is_label(it, 200), "must be 1 to 200 bytes on one line"

// English and Swahili, by their ISO 639 codes.
pub type Language = en | sw

// Whether the text is one line that isn't blank, of at most this size.
pub fn is_label(text: Str, max_bytes: Int) -> Bool {
  text.size <= max_bytes
    and not unicode.trim(text).is_empty()
    and not text.char_list().any(char => char.is_unsafe_to_print())
}

expect is_label("Mji wa Siri", 11)
expect not is_label("Mji wa Siri", 10)
expect not is_label(" ", 10)
expect not is_label("a\nb", 10)
