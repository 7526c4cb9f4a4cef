// Takes random steps on both the server and the model, and expects them to agree.
import json
import random
import server/scenarios { kill, start }
import ./clients { expect_conflict, Person, sign_up, Studio }
import ./model { Acceptance, Assigned, Episode, Job, JobLine, Model, Recast, Spoken, Track }

// With so few of each, parts often clash and a line often gets its old wording back.
const characters: List<Text> = ["askari", "bibi", "juma", "zawadi"]
const actor_names: List<Text> = ["amina", "kamau", "otieno"]
const episode_count = 4

type Rehearsal { studio: Studio, actors: List<Person>, model: Model, rng: random.Rng }

pub fn rehearse(seed: u64, step_count: Int) {
  studio = Studio()
  actors = actor_names.map(name => sign_up(name))
  var run = Rehearsal {
    studio,
    actors: copy actors,
    model: Model(actors.map(actor => actor.id)),
    rng: random.new(seed),
  }

  for actor in actors { run.hire(actor) }
  for _ in 0..step_count {
    run.step()
    run.compare_cast()
    run.compare_episodes()
    run.compare_jobs()
  }
}

fn Rehearsal.step(edit self) {
  episode = 1 + @rng.below(episode_count)
  character = characters[@rng.below(characters.size)]
  actor = copy @actors[@rng.below(@actors.size)]
  lines = @model.lines_in(episode)
  match @rng.below(46) {
    0..=4 => @submit(episode, @new_lines(episode))
    5..=7 => if not lines.is_empty() { @submit(episode, lines) }
    8..=9 => if not lines.is_empty() { @submit(episode, @reworded(lines)) }
    10..=16 =>
      expect @studio.claim_part(actor, character).status() == @model.claim_part(character, actor.id)
    17 => expect @studio.editor.delete("{@studio.part(character)}/actor").status()
      == @model.open_part(character)
    18 => expect actor.client.delete("{@studio.part(character)}/actor").status()
      == @model.give_up(character, actor.id)
    19 => expect @studio.editor.delete(@studio.episode(episode)).status()
      == @model.withdraw(episode)
    20..=23 => for line in lines { @record(line) }
    24 => if @rng.choice(lines) is some(line) { @report(line, actor) }
    25 => if @rng.choice(lines) is some(line) {
      @judge(line, 1 + @rng.below(2), ["accepted", "rejected", "pending"][@rng.below(3)])
    }
    26..=27 => @release(episode)
    28 => expect @studio.editor.delete("{@studio.path}/actors/{actor.id}").status()
      == @model.dismiss(actor.id)
    29..=30 => @hire(actor)
    31..=33 => @assign(character, actor)
    34..=37 => expect @studio.lock(character).status() == @model.lock(character)
    38 => expect @studio.unlock(character).status() == @model.unlock(character)
    39..=41 => for line in lines { @leave_in_review(line) }
    42..=43 => @accept(episode, none)
    44 => @accept(episode, character)
    else => {
      kill()
      start([])
    }
  }
}

fn Rehearsal.hire(edit self, actor: Person) {
  languages: List<Text> = match @rng.below(4) {
    0 => ["en"]
    1 => ["sw"]
    else => ["en", "sw"]
  }

  @studio.take_on(actor, json.encode(languages))
  @model.hire(actor.id, languages)
}

fn Rehearsal.assign(edit self, character: Text, actor: Person) {
  before = copy @model
  reply = @studio.assign(character, actor)
  expect reply.status() == @model.assign(character, actor.id)
  if reply.status() == 200 {
    expect json.decode<Assigned>(reply.body) == @model.assigned(before, character)
  }
}

fn short(line: Spoken) -> Text { "{line.id} {line.speaker} {line.text} {line.language}" }

fn Rehearsal.new_lines(edit self, episode: Int) -> List<Spoken> {
  List.filled_by(1 + @rng.below(4), i => Spoken {
    episode,
    scene: 1,
    id: "l{i}",
    speaker: characters[@rng.below(characters.size)],
    text: if @rng.below(4) == 0 { "Hapana" } else { "Ndiyo" },
    language: if @rng.below(4) == 0 { "en" } else { "sw" },
  })
}

// Changes just the text or just the language of one line. The same change again undoes it.
fn Rehearsal.reworded(edit self, take lines: List<Spoken>) -> List<Spoken> {
  edit line = lines[@rng.below(lines.size)]
  if @rng.below(2) == 0 {
    line.text = if line.text == "Ndiyo" { "Hapana" } else { "Ndiyo" }
  } else {
    line.language = if line.language == "sw" { "en" } else { "sw" }
  }

  lines
}

// Previews the lines in a new order and in new scenes, and then usually submits them.
fn Rehearsal.submit(edit self, episode: Int, take lines: List<Spoken>) {
  @rng.shuffle(edit lines)
  lines[0].scene = 1
  for i in 1..lines.size { lines[i].scene = lines[i - 1].scene + @rng.below(2) }

  script = lines.chunks_by(line => line.scene).map(run => run.map(short).join(",")).join("|")
  preview = @studio.preview(episode, script)
  if @rng.below(8) == 0 { return }

  before = copy @model
  reply = @studio.submit(episode, script)
  expect preview.body == reply.body
  expect preview.status() == if reply.status() == 201 { 200 } else { reply.status() }
  expect reply.status() == @model.submit(episode, lines)
  if reply.status() != 409 {
    expect json.decode<List<Recast>>(reply.json_at("recast")) == @model.recast
    expect json.decode<List<Int>>(reply.json_at("no_longer_ready"))
      == @model.no_longer_ready(before)
  } else if not @model.released.has(episode) {
    expect_conflict(reply, "locked_parts_meet")
    expect @model.locked_pairs(lines).any(((one, other)) => reply.contains("{one} and {other}"))
  }
}

fn Rehearsal.report(edit self, line: Spoken, actor: Person) {
  reference = if @rng.below(2) == 0 { "shared" } else { "{@model.takes.size}" }
  reply = @studio.report(actor, line.episode, short(line), reference)
  expect reply.status() == @model.report(line, actor.id, reference)
}

fn Rehearsal.judge(edit self, line: Spoken, number: Int, verdict: Text) {
  reply = @studio.judge(line.episode, "{line.id}/{number}", verdict)
  expect reply.status() == @model.judge(line, number, verdict)
}

fn Rehearsal.actor_for(self, line: Spoken) -> Person? {
  @actors.first_where(one => @model.voices.get(line.speaker) == one.id)
}

fn Rehearsal.record(edit self, line: Spoken) {
  actor = @actor_for(line) else return
  @report(line, actor)
  @judge(line, max(@model.take_count(line), 1), "accepted")
}

// Reports a take or two, and sometimes rejects the last.
fn Rehearsal.leave_in_review(edit self, line: Spoken) {
  actor = @actor_for(line) else return
  for _ in 0..=@rng.below(2) { @report(line, actor) }
  if @rng.below(4) == 0 { @judge(line, max(@model.take_count(line), 1), "rejected") }
}

fn Rehearsal.accept(edit self, episode: Int, character: Text?) {
  reply = match character {
    some(name) => @studio.accept_for(episode, name)
    none => @studio.accept(episode)
  }

  expect reply.status() == @model.accept(episode, character)
  if reply.status() == 200 {
    expect json.decode<Acceptance>(reply.body)
      == Acceptance { episode, accepted: @model.accepted, status: @model.status(episode) }
  }

  @compare_verdicts()
}

fn Rehearsal.release(edit self, episode: Int) {
  reply = @studio.release(episode)
  expect reply.status() == @model.release(episode)
  if reply.status() == 409 and @model.status(episode) == "ready" {
    expect_conflict(reply, "shared_reference")
    expect @model.sharing_pairs(episode).any(((one, other)) => reply.contains("{one} and {other}"))
  }
}

fn Rehearsal.compare_verdicts(self) {
  for line in @model.lines.filter(one => not @model.released.has(one.episode)) {
    reply = @studio.editor.get("{@studio.episode(line.episode)}/takes/{line.id}")
    expect List.filled_by(reply.int_at("takes.size"), i => reply.text_at("takes.{i}.verdict"))
      == @model.verdicts(line)
  }
}

fn Rehearsal.compare_cast(self) {
  for character in characters {
    reply = @studio.editor.get(@studio.part(character))
    expect reply.status() == if @model.has_character(character) { 200 } else { 404 }
    if reply.status() == 404 { continue }
    expect json.decode<Text?>(reply.json_at("actor")) == @model.voices.get(character)
    expect json.decode<Bool>(reply.json_at("locked")) == @model.locked.has(character)
    expect json.decode<List<Text>>(reply.json_at("meets"))
      == characters.filter(other => @model.have_met(character, other))
  }
}

fn Rehearsal.compare_episodes(self) {
  listed = @studio.editor.get("{@studio.path}/episodes").json_at("episodes")
  expect json.decode<List<Episode>>(listed) == @model.episodes()
  for one in @model.episodes() {
    playlist = @studio.playlist(one.episode)
    expect playlist.text_at("status") == one.status
    expect json.decode<List<Track>>(playlist.json_at("tracks")) == @model.tracks(one.episode)
  }
}

// Compares every job, then one actor's, and then the lines of one.
fn Rehearsal.compare_jobs(edit self) {
  jobs = @model.jobs()
  listed = @studio.editor.get("{@studio.path}/jobs").json_at("jobs")
  expect json.decode<List<Job>>(listed) == jobs

  actor = copy @actors[@rng.below(@actors.size)]
  mine = actor.client.get("{@studio.path}/jobs?mine=true")
  if @model.languages.has(actor.id) {
    expect json.decode<List<Job>>(mine.json_at("jobs")) == jobs.filter(job => job.actor == actor.id)
  } else {
    expect mine.status() == 404
  }

  job = @rng.choice(jobs) else return
  shown = @studio.editor.get("{@studio.episode(job.episode)}/jobs/{job.character}")
  expect json.decode<Text?>(shown.json_at("actor")) == job.actor
  expect json.decode<List<JobLine>>(shown.json_at("lines"))
    == @model.job_lines(job.episode, job.character)
}
