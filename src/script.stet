// An episode's script, and how one is read from what an editor sends.
import json { Json }
import ./cast { Ensemble }
import ./names { Character, Language, LineId, shows_nothing, Speaker, Title }
import ./spelling { plain_names, ScriptNames }

pub const max_lines = 1_000
pub const max_characters = 100

pub type EpisodeNumber = Int where 1 <= it <= 10_000

// The editor chooses a line's id, which stays with it from one version of the script to the next.
// The other fields are its wording.
pub data Line is Json { id: Text, speaker: Character, language: Language, text: Text }
pub data Scene is Json { lines: List<Line> }
pub data Script is Json { title: Text, scenes: List<Scene> }

pub fn Line.is_worded_as(self, other: Line) -> Bool {
  @speaker == other.speaker and @language == other.language and @text == other.text
}

pub fn Script.lines(self) -> List<Line> { @scenes.flat_map(scene => scene.lines) }

pub fn Script.line(self, id: Str) -> Line? {
  claim if result is some(found) {
    found.id == id and any scene in @scenes { scene.lines.has(found) }
  } else {
    every scene in @scenes {
      every line in scene.lines { line.id != id }
    }
  }

  for scene in @scenes {
    if scene.lines.first_where(line => line.id == id) is some(line) { return line }
  }

  none
}

pub fn Script.has_no_blank_text(self) -> Bool {
  not shows_nothing(@title)
    and @scenes.all(scene => scene.lines.all(line => not shows_nothing(line.text)))
}

// Who speaks in each scene.
pub fn Script.ensembles(self) -> List<Ensemble> {
  claim result.size == @scenes.size
  claim every at, scene in @scenes {
    every character: Character { result[at].has(character) == scene.has_speaker(character) }
  }

  @scenes.map(scene => scene.speakers())
}

pub fn Scene.has_speaker(self, character: Character) -> Bool {
  @lines.any(line => line.speaker == character)
}

fn Scene.speakers(self) -> Ensemble {
  claim every line in @lines { result.has(line.speaker) }
  claim every speaker in result {
    any line in @lines { line.speaker == speaker }
  }

  var speakers = List<Character>()
  for line in @lines { speakers.push_unique(line.speaker) }
  speakers
}

type Words = Text
  where it.size <= 2_000 and not shows_nothing(it), "must be 1 to 2,000 bytes, and not blank"

pub data SentLine is Json { id: LineId, speaker: Speaker, language: Language, text: Words }

type SentLines = List<SentLine> where not it.is_empty(), "can't be empty"
pub data SentScene is Json { lines: SentLines }

type SentScenes = List<SentScene> where not it.is_empty(), "can't be empty"
pub data SentScript is Json { title: Title, scenes: SentScenes }

// Only a script that's already saved may have blank text.
pub type NewScript = Script where it.has_no_blank_text()

pub type ScriptError = too_many_lines | too_many_characters | repeated_line_id

// A script that's within the limits. It's checked before its serial is looked up, so its lines
// still have their speakers as they were typed.
pub type CheckedScript { sent: SentScript, pub readonly plain_names: ScriptNames }
  // Takes are kept by line id, so two lines with one id would share them.
  claim @sent.scenes.flat_map(scene => scene.lines).all_distinct(line => line.id)

pub fn SentScript.checked(take self) -> CheckedScript {
  if @scenes.sum(scene => scene.lines.size) > max_lines { fail ScriptError.too_many_lines }

  var ids = Set<Text>(), speakers = Set<Text>()
  for line in @scenes.flat_map(scene => scene.lines) {
    if not ids.add(line.id) { fail ScriptError.repeated_line_id }
    speakers.add(line.speaker)
  }

  names = plain_names(speakers)
  if Set.of(names.values()).size > max_characters { fail ScriptError.too_many_characters }
  CheckedScript { sent: self, plain_names: names }
}

// `names` has to have every speaker that `plain_names` has.
pub fn CheckedScript.to_script(self, names: ScriptNames) -> NewScript {
  claim result.scenes.flat_map(scene => scene.lines).map(line => line.id)
    == @sent.scenes.flat_map(scene => scene.lines).map(line => line.id)
  claim result.scenes.flat_map(scene => scene.lines).all_distinct(line => line.id)

  var scenes = List<Scene>()
  for done, next in @sent.scenes {
    invariant scenes.flat_map(scene => scene.lines).map(line => line.id)
      == @sent.scenes[..done].flat_map(scene => scene.lines).map(line => line.id)

    scenes.push(next.to_scene(names))
  }

  script = Script { title: @sent.title, scenes }
  prove script.has_no_blank_text()  // So no request fails NewScript's guard.
  script
}

fn SentScene.to_scene(self, names: ScriptNames) -> Scene {
  claim result.lines.map(line => line.id) == @lines.map(line => line.id)
  claim every line in result.lines { not shows_nothing(line.text) }

  Scene { lines: @lines.map(line => line.to_line(names)) }
}

fn SentLine.to_line(self, names: ScriptNames) -> Line {
  claim not shows_nothing(result.text)

  Line { id: @id, speaker: names[@speaker], language: @language, text: @text }
}
