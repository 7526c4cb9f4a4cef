// Takes random steps on both the server and the model, and expects them to agree.
import random
import server/scenarios { kill, start }
import ./clients { Person, Studio }
import ./model { Model, Spoken }

// With so few of each, parts often clash and a line often gets its old wording back.
const characters: List<Text> = ["askari", "bibi", "juma", "zawadi"]
const actor_names: List<Text> = ["amina", "kamau", "otieno"]
const episode_count = 4

type Rehearsal { studio: Studio, actors: List<Person>, model: Model, rng: random.Rng }

pub fn rehearse(seed: u64, step_count: Int) {
  studio = Studio()
  actors = actor_names.map(name => studio.hire(name))
  var run = Rehearsal {
    studio,
    actors,
    model: Model(actors.map(actor => actor.id)),
    rng: random.new(seed),
  }

  for _ in 0..step_count {
    run.step()
    run.compare()
  }
}

fn Rehearsal.step(edit self) {
  episode = 1 + @rng.below(episode_count)
  character = characters[@rng.below(characters.size)]
  actor = copy @actors[@rng.below(@actors.size)]
  lines = @model.lines_in(episode)
  match @rng.below(20) {
    0..=4 => @submit(episode)
    5..=9 =>
      expect @studio.claim_part(actor, character).status() == @model.claim_part(character, actor.id)
    10 => expect @studio.editor.delete("{@studio.part(character)}/actor").status()
      == @model.open_part(character)
    11 => expect @studio.editor.delete(@studio.episode(episode)).status()
      == @model.withdraw(episode)
    12..=14 => for line in lines { @record(line) }
    15 => if @rng.choice(lines) is some(line) { @report(line, actor) }
    16 => if @rng.choice(lines) is some(line) {
      @judge(line, 1 + @rng.below(2), if @rng.below(2) == 0 { "accepted" } else { "rejected" })
    }
    17..=18 => expect @studio.release(episode).status() == @model.release(episode)
    else => {
      kill()
      start([])
    }
  }
}

fn short(line: Spoken) -> Text { "{line.id} {line.speaker} {line.text}" }

fn Rehearsal.submit(edit self, episode: Int) {
  var lines = List<Spoken>(), scene = 0
  for i in 0..1 + @rng.below(4) {
    scene += @rng.below(2)
    speaker = characters[@rng.below(characters.size)]
    lines.push(Spoken {
      episode,
      scene,
      id: "l{i}",
      speaker,
      text: if @rng.below(4) == 0 { "Hapana" } else { "Ndiyo" },
    })
  }

  script = lines.chunks_by(line => line.scene).map(run => run.map(short).join(",")).join("|")
  expect @studio.submit(episode, script).status() == @model.submit(episode, lines)
}

fn Rehearsal.report(edit self, line: Spoken, actor: Person) {
  reply = @studio.report(actor, line.episode, short(line), "{@model.takes.size}")
  expect reply.status() == @model.report(line, actor.id)
}

fn Rehearsal.judge(edit self, line: Spoken, number: Int, verdict: Text) {
  reply = @studio.judge(line.episode, "{line.id}/{number}", verdict)
  expect reply.status() == @model.judge(line, number, verdict)
}

fn Rehearsal.record(edit self, line: Spoken) {
  actor = copy @actors.first_where(one => @model.voices.get(line.speaker) == one.id) else return
  @report(line, actor)
  @judge(line, max(@model.take_count(line), 1), "accepted")
}

fn Rehearsal.compare(self) {
  for character in characters {
    if @model.has_character(character) {
      expect @studio.actor_of(character) == @model.voices.get(character)
    }
  }

  for episode in 1..=episode_count {
    if not @model.lines_in(episode).is_empty() {
      expect @studio.heard(episode) == @model.heard(episode)
    }
  }
}
