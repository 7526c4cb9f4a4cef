// How a name that someone types becomes a character's name as it's stored.
//
// A new character is stored under the *plain* spelling, which `character_named` gives. Early builds
// kept more styles of apostrophe, so a serial may have an *old* spelling, such as ng´ang´a. That's
// never rewritten, since a release can't change. So a typed name is made plain, and then takes the
// spelling that its serial already has.
//
// Old data may even have *twins*: two parts whose names differ only in their apostrophes. They
// aren't merged, and their name means the plain spelling, except where it's typed just as a twin is
// stored:
//
// - In a path, a query or a take, that finds the twin if it's in a script. Otherwise nobody could
//   cast or record it.
// - Unlocking finds it even if it's written out, since its lock outlasts its lines.
// - A script makes no exception, so a name is one character throughout it, however it's typed.
//   Submitting an episode again thus moves a twin's lines to the plain spelling.
import error
import unicode
import ./cast { Cast }
import ./names { Character, Speaker }
import ./state { State }

// Gives a name one spelling, since a character who was spelled two ways could get two voices. It
// ignores case, extra spaces, invisible marks and the style of an apostrophe, as in Ng'ang'a.
pub fn character_named(typed: Str) -> Character {
  var visible = ""
  for char in typed.chars {
    if not unicode.is_default_ignorable(char) { visible.push_char(char) }
  }

  // Apostrophes come last, since a change of case can make one.
  with_plain_apostrophes(unicode.name_key(unicode.words(visible).join(" ")))
}

expect character_named(" MAMA  Njeri ") == "mama njeri"
expect character_named("Ng’ang’a") == "ng'ang'a"
expect character_named("Ju\u{200d}ma") == "juma"
expect character_named("Wanjiku\u{303}") == character_named("WANJIKŨ")

fn with_plain_apostrophes(name: Str) -> Text {
  var plain = ""
  for char in name.chars {
    plain.push_char(if is_apostrophe(char) { '\'' } else { char })
  }

  plain
}

table is_apostrophe(char: Char) -> Bool {
  '\u{2018}' or '\u{2019}' or '\u{201b}' => true  // single quotes
  '`' or '\u{b4}'                        => true  // accent keys
  '\u{2032}' or '\u{2035}' or '\u{2b9}'  => true  // primes
  '\u{2bb}'..='\u{2bf}' or '\u{a78c}'    => true  // letters for a glottal stop and the like
  '\u{2c8}' or '\u{2ca}' or '\u{2cb}'    => true  // marks of stress and tone
  '\u{384}' or '\u{ff07}' or '\u{ff40}'  => true  // Greek and full-width forms
  else                                   => false
}

// The character that a path, a query or a take means, who may be in no script.
pub fn name_in_request(cast: Cast, typed: Str) -> Character {
  name = character_named(typed)
  is_exact = name != typed and cast.has_character(typed)
  if is_exact { return typed }

  // This is only for speed. The last line gives the same answer, but lists every part to do so.
  if not may_have_old_spelling(name) or is_known(cast, name) { return name }

  spellings_in_cast(cast).get(name) else name
}

// The same, but it gets 404 unless the part is in a script.
pub fn find_part(cast: Cast, typed: Speaker) -> Character {
  name = name_in_request(cast, typed)
  if not cast.has_character(name) { fail error.not_found() }
  name
}

// The exact name comes first, since `name_in_request` only looks for it in the scripts. For a twin
// that's written out it would give the other twin, and the wrong part would be unlocked.
pub fn find_part_to_unlock(cast: Cast, typed: Speaker) -> Character {
  name = if cast.voices.has(typed) { typed } else { name_in_request(cast, typed) }
  if not is_known(cast, name) { fail error.not_found() }
  name
}

// A part that's written out is in no scene, but the cast knows it for as long as it has an actor.
fn is_known(cast: Cast, name: Character) -> Bool {
  cast.voices.has(name) or cast.has_character(name)
}

// The character that each of a script's speakers means, by the name as it was typed.
pub type ScriptNames = Map<Text, Character>

// A script's names are made plain first, since its characters are counted before its serial is
// looked up.
pub fn plain_names(typed: Set<Text>) -> ScriptNames {
  Map.of(typed.keys(), speaker => (speaker, character_named(speaker)))
}

// They then take the serial's spellings. That keeps the count, since no two get the same one.
pub fn names_in_script(state: State, serial: Str, plain: ScriptNames) -> ScriptNames {
  spellings = spellings_in_serial(state, serial, plain.values().filter(may_have_old_spelling))
  Map.of_pairs(plain.map((typed, name) => (typed, spellings.get(name) else name)))
}

fn may_have_old_spelling(plain: Character) -> Bool { plain.has('\'') }

// How each plain name is stored.
type Spellings = Map<Character, Character>

// For speed, this only looks as far as it must to find the `wanted` names.
fn spellings_in_serial(state: State, serial: Str, wanted: [Character]) -> Spellings {
  if wanted.is_empty() { return Map() }

  var spellings = spellings_in_cast(state.cast_of(serial))
  if wanted.all(name => spellings.has(name)) { return spellings }

  // The cast forgets an open part that's written out, but its takes count again if it returns.
  for name, stored in spellings_of(speakers_in_takes(state, serial)) {
    if not spellings.has(name) { spellings[name] = stored }
  }

  spellings
}

// The spellings of every part that the cast knows.
fn spellings_in_cast(cast: Cast) -> Spellings {
  var parts = cast.speakers()
  parts.extend(cast.voices.keys())
  spellings_of(parts)
}

// A name that twins share stays plain.
fn spellings_of(stored: Set<Character>) -> Spellings {
  var spellings: Spellings = Map()
  for spelling in stored {
    name = with_plain_apostrophes(spelling)
    spellings[name] = if spellings.has(name) { name } else { spelling }
  }

  spellings
}

fn speakers_in_takes(state: State, serial: Str) -> Set<Character> {
  var found = Set<Character>()
  for row in state.takes.all().under(serial) {
    for one in row.value().list { found.add(one.line.speaker) }
  }

  found
}
