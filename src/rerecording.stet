// What it means for a part to need rerecording. Only claims use this, and it shares no code with
// the survey in recasting.stet, which is proved against it.
import server/store
import ./names { ActorId, Character }
import ./script { Line, Scene, Script }
import ./state { DraftRow, State }
import ./takes { Takes }

pub type TakesTable = store.Table<(Text, Int, Text), Frozen<Takes>>

// A new script may take `part` from its actor for the sake of `kept`: the two meet in it, the actor
// had both and still has `kept`, and that one is locked or would need at least as much rerecording.
// Lines are counted as they're worded after the change.
pub spec fn gives_way(
  before: State,
  after: State,
  serial: Text,
  script: Script,
  part: Character,
  kept: Character,
) -> Bool {
  part != kept
    and before.cast_of(serial).voices.get(part) is some(actor)
    and before.cast_of(serial).voices.get(kept) == actor
    and after.cast_of(serial).voices.get(kept) == actor
    and (any scene in script.scenes { scene.has_speaker(part) and scene.has_speaker(kept) })
    and (before.cast_of(serial).locks.has(kept)
      or rerecording(after, serial, part, actor) <= rerecording(after, serial, kept, actor))
}

// The number of a character's unreleased lines that this actor has recorded.
pub spec fn rerecording(state: State, serial: Text, character: Character, actor: ActorId) -> Int {
  drafts = state.drafts.entries().filter(row => row.0.0 == serial)
  recorded_in_drafts(state.takes, drafts, character, actor)
}

pub spec fn recorded_in_drafts(
  takes: TakesTable,
  drafts: [DraftRow],
  character: Character,
  actor: ActorId,
) -> Int {
  drafts.sum(row => recorded_in_scenes(takes, row.0, row.1.scenes, character, actor))
}

pub spec fn recorded_in_scenes(
  takes: TakesTable,
  episode: (Text, Int),
  scenes: [Scene],
  character: Character,
  actor: ActorId,
) -> Int {
  scenes.sum(scene => recorded_in_lines(takes, episode, scene.lines, character, actor))
}

pub spec fn recorded_in_lines(
  takes: TakesTable,
  episode: (Text, Int),
  lines: [Line],
  character: Character,
  actor: ActorId,
) -> Int {
  lines.count(
    line => line.speaker == character and has_unrejected_take(takes, episode, line, actor)
  )
}

// The actor has a take of the line as it's now worded, which is accepted or awaits a verdict.
pub spec fn has_unrejected_take(
  takes: TakesTable,
  episode: (Text, Int),
  line: Line,
  actor: ActorId,
) -> Bool {
  takes.row((episode.0, episode.1, line.id)) is some(all) and any one in all.list {
    one.line == line and one.actor == actor and one.verdict is not :rejected
  }
}
