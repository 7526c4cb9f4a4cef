// A slow, plain model of one serial, written from SPEC.md and NOTES.md. It calls none of the
// server's code. A method that changes it returns the status that the server should.
import json { Json }

pub data Spoken { episode: Int, scene: Int, id: Text, speaker: Text, text: Text, language: Text }

data Attempt { of: Spoken, actor: Text, reference: Text, verdict: Text }

// These are parts of the server's replies.
pub data Recast is Json {
  character: Text,
  meets: Text,
  from: Text,
  to: Text?,
  recorded_lines_lost: Int,
}

pub data Assigned is Json {
  character: Text,
  from: Text?,
  to: Text,
  recorded_lines_lost: Int,
  no_longer_ready: List<Int>,
}

pub data Job is Json {
  episode: Int,
  character: Text,
  actor: Text?,
  to_record: Int,
  in_review: Int,
  accepted: Int,
}

pub data Wording is Json { id: Text, speaker: Text, language: Text, text: Text }
pub data JobLine is Json { scene: Int, line: Wording, progress: Text }
pub data Track is Json { scene: Int, line: Wording, actor: Text?, reference: Text? }
pub data Episode is Json { episode: Int, status: Text }

pub data AcceptedTake is Json { line: Text, number: Int }
pub data Acceptance is Json { episode: Int, accepted: List<AcceptedTake>, status: Text }

pub data Model {
  actors: List<Text>,                        // everyone who has an account, in order of name
  languages: Map<Text, List<Text>> = Map(),  // of those who are hired
  voices: Map<Text, Text> = Map(),
  locked: List<Text> = [],
  lines: List<Spoken> = [],
  takes: List<Attempt> = [],
  released: Map<Int, List<Track>> = Map(),
  recast: List<Recast> = [],          // by the latest script
  accepted: List<AcceptedTake> = [],  // by the latest call of `accept`
}

pub fn Model.new(actors: List<Text>) -> Model { Model { actors } }

pub fn Model.lines_in(self, episode: Int) -> List<Spoken> {
  @lines.filter(line => line.episode == episode)
}

pub fn Model.has_character(self, name: Text) -> Bool { @lines.any(line => line.speaker == name) }

pub fn Model.have_met(self, character: Text, second: Text) -> Bool {
  character != second
    and @lines.any(
      one => one.speaker == character and @lines.any(other => {
        (other.episode, other.scene, other.speaker) == (one.episode, one.scene, second)
      })
    )
}

// The first of the actor's parts that shares a scene with the character.
fn Model.rival(self, character: Text, actor: Text) -> Text? {
  @voices.keys().first_where(part => @voices[part] == actor and @have_met(character, part))
}

fn Model.meets(self, character: Text, actor: Text) -> Bool { @rival(character, actor) is not none }

fn is_same_line(one: Spoken, other: Spoken) -> Bool {
  (one.episode, one.id) == (other.episode, other.id)
}

fn Model.fits(self, attempt: Attempt, line: Spoken) -> Bool {
  Spoken { ..attempt.of, scene: line.scene } == line and @voices.get(line.speaker) == attempt.actor
}

fn Model.times_heard(self, character: Text, actor: Text) -> Int {
  @released.count(
    (_, tracks) => tracks.any(track => track.line.speaker == character and track.actor == actor)
  )
}

fn Model.lines_ahead(self, character: Text) -> List<Spoken> {
  @lines.filter(line => line.speaker == character and not @released.has(line.episode))
}

fn Model.speaks_for(self, actor: Text, character: Text) -> Bool {
  spoken = @languages.get(actor) else return false
  @lines_ahead(character).all(line => spoken.has(line.language))
}

fn Model.cost(self, character: Text) -> (Int, Int, Int) {
  ahead = @lines_ahead(character)
  recorded = ahead.count(line => @takes.any(one => @fits(one, line) and one.verdict != "rejected"))
  (recorded, @times_heard(character, @voices.get(character) else ""), ahead.size)
}

// The pairs of one actor's locked parts that these lines put in a scene, each in both orders.
pub fn Model.locked_pairs(self, lines: List<Spoken>) -> List<(Text, Text)> {
  var pairs = List<(Text, Text)>()
  for one in lines.filter(line => @locked.has(line.speaker)) {
    for other in lines.filter(line => @locked.has(line.speaker) and line.scene == one.scene) {
      if one.speaker != other.speaker and @voices[one.speaker] == @voices[other.speaker] {
        pairs.push((one.speaker, other.speaker))
      }
    }
  }

  pairs
}

pub fn Model.submit(edit self, episode: Int, lines: List<Spoken>) -> Int {
  if @released.has(episode) { return 409 }
  if not @locked_pairs(lines).is_empty() { return 409 }
  is_new = @lines_in(episode).is_empty()
  @lines = @lines.filter(line => line.episode != episode) + lines

  // Start from an empty cast, and give back the locked parts and then the rest, each from the
  // costliest down.
  var waiting =
    @voices.keys().sorted_by(part => lines.find_where(line => line.speaker == part) else -1)
  before = copy self
  var lost = List<Recast>()
  @voices = Map()
  while not waiting.is_empty() {
    still_locked = waiting.filter(part => @locked.has(part))
    group = if still_locked.is_empty() { copy waiting } else { still_locked }
    highest = group.map(part => before.cost(part)).max() else panic("it isn't empty")
    part = copy group.first_where(one => before.cost(one) == highest) else panic("it's there")
    waiting.retain(other => other != part)
    actor = before.voices[part]
    if @rival(part, actor) is some(meets) {
      lost.push(Recast {
        character: part,
        meets,
        from: actor,
        to: none,
        recorded_lines_lost: highest.0,
      })
    } else {
      @voices[part] = actor
    }
  }

  for edit recast in lost {
    part = copy recast.character
    free = @actors.filter(actor => @speaks_for(actor, part) and not @meets(part, actor))
    best = free.min_by(
      actor => (-@times_heard(part, actor), @voices.count((_, voice) => voice == actor))
    )
    if best is some(actor) { @voices[part] = actor }
    recast.to = best
  }

  @recast = lost
  if is_new { 201 } else { 200 }
}

pub fn Model.withdraw(edit self, episode: Int) -> Int {
  if @released.has(episode) { return 409 }
  if @lines_in(episode).is_empty() { return 404 }
  @lines.retain(line => line.episode != episode)
  for edit attempt in @takes {
    if attempt.of.episode == episode { attempt.of.episode = 0 }
  }

  204
}

pub fn Model.hire(edit self, actor: Text, languages: List<Text>) { @languages[actor] = languages }

pub fn Model.dismiss(edit self, actor: Text) -> Int {
  if @languages.swap_remove(actor) is none { return 404 }
  @voices.retain((_, voice) => voice != actor)
  @locked = @locked.filter(part => @voices.has(part))
  204
}

pub fn Model.claim_part(edit self, character: Text, actor: Text) -> Int {
  if not @languages.has(actor) or not @has_character(character) { return 404 }
  if @voices.get(character) == actor { return 200 }
  if @voices.has(character) or @meets(character, actor) { return 409 }
  @voices[character] = actor
  200
}

pub fn Model.assign(edit self, character: Text, actor: Text) -> Int {
  if not @languages.has(actor) or not @has_character(character) { return 404 }
  if @voices.get(character) == actor { return 200 }
  if @locked.has(character) { return 409 }

  var opened = copy self
  opened.voices.swap_remove(character)
  if opened.claim_part(character, actor) != 200 { return 409 }
  @voices[character] = actor
  200
}

// The reply to an assignment that has been made.
pub fn Model.assigned(self, before: Model, character: Text) -> Assigned {
  (from, to) = (before.voices.get(character), @voices[character])
  Assigned {
    character,
    from,
    to,
    recorded_lines_lost: if from == to { 0 } else { before.cost(character).0 },
    no_longer_ready: @no_longer_ready(before),
  }
}

pub fn Model.open_part(edit self, character: Text) -> Int {
  if not @has_character(character) { return 404 }
  if @locked.has(character) { return 409 }
  @voices.swap_remove(character)
  204
}

pub fn Model.lock(edit self, character: Text) -> Int {
  if not @has_character(character) { return 404 }
  if not @voices.has(character) { return 409 }
  @locked.push_unique(character)
  204
}

pub fn Model.unlock(edit self, character: Text) -> Int {
  if not @has_character(character) and not @voices.has(character) { return 404 }
  @locked.retain(part => part != character)
  204
}

pub fn Model.give_up(edit self, character: Text, actor: Text) -> Int {
  if not @languages.has(actor) or not @has_character(character) { return 404 }
  if @voices.get(character) == actor { @open_part(character) } else { 403 }
}

pub fn Model.report(edit self, line: Spoken, actor: Text, reference: Text) -> Int {
  if not @languages.has(actor) { return 404 }
  if @released.has(line.episode) { return 409 }
  if @voices.get(line.speaker) != actor { return 403 }
  is_repeat =
    @takes.any(one => @fits(one, line) and one.reference == reference and one.verdict != "rejected")
  if not is_repeat {
    @takes.push(Attempt { of: line, actor, reference, verdict: "pending" })
  }

  201
}

pub fn Model.take_count(self, line: Spoken) -> Int {
  @takes.count(one => is_same_line(one.of, line))
}

pub fn Model.judge(edit self, line: Spoken, number: Int, verdict: Text) -> Int {
  if @released.has(line.episode) { return 409 }
  own = List.filled_by(@takes.size, i => i).filter(i => is_same_line(@takes[i].of, line))
  chosen = own.get(number - 1) else return 404
  if verdict == "accepted" {
    if not @fits(@takes[chosen], line) { return 409 }
    for i in own {
      if @takes[i].verdict == "accepted" { @takes[i].verdict = "pending" }
    }
  }

  @takes[chosen].verdict = verdict
  200
}

pub fn Model.accept(edit self, episode: Int, character: Text?) -> Int {
  if @released.has(episode) { return 409 }
  lines = @lines_in(episode).filter(line => character is none or character == line.speaker)
  if lines.is_empty() { return 404 }

  @accepted = []
  for line in lines.filter(one => @progress(one) == "in_review") {
    for at, verdict in reverse @verdicts(line) {
      if verdict == "pending" and @judge(line, at + 1, "accepted") == 200 {
        @accepted.push(AcceptedTake { line: line.id, number: at + 1 })
        break
      }
    }
  }

  200
}

pub fn Model.verdicts(self, line: Spoken) -> List<Text> {
  @takes.filter(one => is_same_line(one.of, line)).map(one => one.verdict)
}

fn Model.position_of(self, line: Spoken, verdict: Text) -> Int? {
  @takes.find_where(one => @fits(one, line) and one.verdict == verdict)
}

fn Spoken.wording(self) -> Wording {
  Wording { id: @id, speaker: @speaker, language: @language, text: @text }
}

pub fn Model.tracks(self, episode: Int) -> List<Track> {
  if @released.get(episode) is some(fixed) { return fixed }
  @lines_in(episode).map(line => Track {
    scene: line.scene,
    line: line.wording(),
    actor: @voices.get(line.speaker),
    reference: @position_of(line, "accepted").map(position => @takes[position].reference),
  })
}

pub fn Model.status(self, episode: Int) -> Text {
  if @released.has(episode) { return "released" }
  if @tracks(episode).any(track => track.reference is none) { "recording" } else { "ready" }
}

pub fn Model.episodes(self) -> List<Episode> {
  numbers = Set.of(@lines.map(line => line.episode)).keys().sorted()
  numbers.map(episode => Episode { episode, status: @status(episode) })
}

pub fn Model.no_longer_ready(self, before: Model) -> List<Int> {
  were_ready = before.episodes().filter(one => one.status == "ready").map(one => one.episode)
  were_ready.filter(episode => @status(episode) == "recording")
}

// The ids of differently worded lines that have one reference, each pair in both orders.
pub fn Model.sharing_pairs(self, episode: Int) -> List<(Text, Text)> {
  var pairs = List<(Text, Text)>()
  for one in @tracks(episode) {
    for other in @tracks(episode).filter(track => track.reference == one.reference) {
      if Wording { ..one.line, id: "" } != Wording { ..other.line, id: "" } {
        pairs.push((one.line.id, other.line.id))
      }
    }
  }

  pairs
}

pub fn Model.release(edit self, episode: Int) -> Int {
  if @lines_in(episode).is_empty() { return 404 }
  if @status(episode) != "ready" { return 409 }
  if not @sharing_pairs(episode).is_empty() { return 409 }
  @released[episode] = @tracks(episode)
  201
}

fn Model.progress(self, line: Spoken) -> Text {
  if @position_of(line, "accepted") is not none { return "accepted" }
  if @position_of(line, "pending") is not none { "in_review" } else { "to_record" }
}

pub fn Model.job_lines(self, episode: Int, character: Text) -> List<JobLine> {
  own = @lines_in(episode).filter(line => line.speaker == character)
  own.map(line => JobLine { scene: line.scene, line: line.wording(), progress: @progress(line) })
}

// By episode, and then in the order that the characters first speak.
pub fn Model.jobs(self) -> List<Job> {
  ahead = @lines.filter(line => not @released.has(line.episode)).sorted_by(line => line.episode)
  Set.of(ahead.map(line => (line.episode, line.speaker))).keys().map(((episode, character)) => {
    own = @job_lines(episode, character)
    Job {
      episode,
      character,
      actor: @voices.get(character),
      to_record: own.count(line => line.progress == "to_record"),
      in_review: own.count(line => line.progress == "in_review"),
      accepted: own.count(line => line.progress == "accepted"),
    }
  })
}
