// A slow, plain model of one serial, written from SPEC.md and NOTES.md. It calls none of the
// server's code. Each method returns the status that the server should.

pub data Spoken { episode: Int, scene: Int, id: Text, speaker: Text, text: Text, language: Text }

// A take's reference is its position in `Model.takes`.
data Attempt { of: Spoken, actor: Text, verdict: Text }

pub data Model {
  actors: List<Text>,                        // everyone who has an account, in order of name
  languages: Map<Text, List<Text>> = Map(),  // of those who are hired
  voices: Map<Text, Text> = Map(),
  lines: List<Spoken> = [],
  takes: List<Attempt> = [],
  released: Map<Int, Text> = Map(),         // what `heard` said at the release
  credits: Set<(Int, Text, Text)> = Set(),  // episode, character and actor
}

pub fn Model.new(actors: List<Text>) -> Model { Model { actors } }

pub fn Model.lines_in(self, episode: Int) -> List<Spoken> {
  @lines.filter(line => line.episode == episode)
}

pub fn Model.has_character(self, name: Text) -> Bool { @lines.any(line => line.speaker == name) }

// Whether the actor plays someone who shares a scene with the character.
fn Model.meets(self, character: Text, actor: Text) -> Bool {
  @lines.any(
    one => one.speaker == character and @lines.any(other => {
      (other.episode, other.scene) == (one.episode, one.scene)
        and other.speaker != character
        and @voices.get(other.speaker) == actor
    })
  )
}

fn is_same_line(one: Spoken, other: Spoken) -> Bool {
  (one.episode, one.id) == (other.episode, other.id)
}

fn Model.fits(self, attempt: Attempt, line: Spoken) -> Bool {
  Spoken { ..attempt.of, scene: line.scene } == line and @voices.get(line.speaker) == attempt.actor
}

fn Model.times_heard(self, character: Text, actor: Text) -> Int {
  @credits.count(((_, played, by)) => played == character and by == actor)
}

fn Model.lines_ahead(self, character: Text) -> List<Spoken> {
  @lines.filter(line => line.speaker == character and not @released.has(line.episode))
}

fn Model.speaks_for(self, actor: Text, character: Text) -> Bool {
  spoken = @languages.get(actor) else return false
  @lines_ahead(character).all(line => spoken.has(line.language))
}

fn Model.cost(self, character: Text) -> (Int, Int, Int) {
  ahead = @lines_ahead(character)
  recorded = ahead.count(line => @takes.any(one => @fits(one, line) and one.verdict != "rejected"))
  (recorded, @times_heard(character, @voices.get(character) else ""), ahead.size)
}

pub fn Model.submit(edit self, episode: Int, lines: List<Spoken>) -> Int {
  if @released.has(episode) { return 409 }
  is_new = @lines_in(episode).is_empty()
  @lines = @lines.filter(line => line.episode != episode) + lines

  // Start from an empty cast, and give the parts back from the costliest down.
  var waiting =
    @voices.keys().sorted_by(part => lines.find_where(line => line.speaker == part) else -1)
  before = copy self
  var lost = List<Text>()
  @voices = Map()
  while waiting.map(part => before.cost(part)).max() is some(highest) {
    part = waiting.remove(
      waiting.find_where(part => before.cost(part) == highest) else panic("it's there")
    )
    actor = before.voices[part]
    if @meets(part, actor) { lost.push(part) } else { @voices[part] = actor }
  }

  for part in lost {
    free = @actors.filter(actor => @speaks_for(actor, part) and not @meets(part, actor))
    best = free.min_by(
      actor => (-@times_heard(part, actor), @voices.count((_, voice) => voice == actor))
    )
    if best is some(actor) { @voices[part] = actor }
  }

  if is_new { 201 } else { 200 }
}

pub fn Model.withdraw(edit self, episode: Int) -> Int {
  if @released.has(episode) { return 409 }
  if @lines_in(episode).is_empty() { return 404 }
  @lines.retain(line => line.episode != episode)
  for edit attempt in @takes {
    if attempt.of.episode == episode { attempt.of.episode = 0 }
  }

  204
}

pub fn Model.hire(edit self, actor: Text, languages: List<Text>) { @languages[actor] = languages }

pub fn Model.dismiss(edit self, actor: Text) -> Int {
  if @languages.swap_remove(actor) is none { return 404 }
  @voices.retain((_, voice) => voice != actor)
  204
}

pub fn Model.claim_part(edit self, character: Text, actor: Text) -> Int {
  if not @languages.has(actor) or not @has_character(character) { return 404 }
  if @voices.get(character) == actor { return 200 }
  if @voices.has(character) or @meets(character, actor) { return 409 }
  @voices[character] = actor
  200
}

pub fn Model.open_part(edit self, character: Text) -> Int {
  if not @has_character(character) { return 404 }
  @voices.swap_remove(character)
  204
}

pub fn Model.give_up(edit self, character: Text, actor: Text) -> Int {
  if not @languages.has(actor) or not @has_character(character) { return 404 }
  if @voices.get(character) == actor { @open_part(character) } else { 403 }
}

pub fn Model.report(edit self, line: Spoken, actor: Text) -> Int {
  if not @languages.has(actor) { return 404 }
  if @released.has(line.episode) { return 409 }
  if @voices.get(line.speaker) != actor { return 403 }
  @takes.push(Attempt { of: line, actor, verdict: "pending" })
  201
}

pub fn Model.take_count(self, line: Spoken) -> Int {
  @takes.count(one => is_same_line(one.of, line))
}

pub fn Model.judge(edit self, line: Spoken, number: Int, verdict: Text) -> Int {
  if @released.has(line.episode) { return 409 }
  own = List.filled_by(@takes.size, i => i).filter(i => is_same_line(@takes[i].of, line))
  chosen = own.get(number - 1) else return 404
  if verdict == "accepted" {
    if not @fits(@takes[chosen], line) { return 409 }
    for i in own {
      if @takes[i].verdict == "accepted" { @takes[i].verdict = "pending" }
    }
  }

  @takes[chosen].verdict = verdict
  200
}

fn Model.reference(self, line: Spoken) -> Text {
  found = @takes.find_where(one => @fits(one, line) and one.verdict == "accepted")
  if found is some(position) { "{position}" } else { "-" }
}

// In the form of `Studio.heard`.
pub fn Model.heard(self, episode: Int) -> Text {
  if @released.get(episode) is some(fixed) { return fixed }
  references = @lines_in(episode).map(line => @reference(line))
  "{if references.has("-") { "recording" } else { "ready" }}: {references.join(" ")}"
}

pub fn Model.release(edit self, episode: Int) -> Int {
  if @lines_in(episode).is_empty() { return 404 }
  references = @heard(episode).strip_prefix("ready") else return 409
  @released[episode] = "released{references}"
  for line in @lines_in(episode) { @credits.add((episode, line.speaker, @voices[line.speaker])) }
  201
}
