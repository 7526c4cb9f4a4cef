// Saves a script, and recasts the parts that it brings together.
import json { Json }
import ./cast { Cast }
import ./clashes { Stake, stake_of, Stakes }
import ./names { ActorId, Character, Language }
import ./rerecording { recorded_in_drafts, recorded_in_lines, recorded_in_scenes, rerecording }
import ./script { Script }
import ./state { State }

// `character` has been taken from the actor `from`, who also plays `meets`. If `to` is none, the
// part is open.
pub data Recast {
  character: Character,
  meets: Character,
  from: ActorId,
  to: ActorId?,
  recorded_lines_lost: Int,
}

pub Recast is Json { writes_null = true }

pub fn save_script(
  edit state: State,
  serial: Str,
  episode: Int,
  take script: Script,
) -> List<Recast> {
  ensembles = script.ensembles()

  // The script goes in first, so that a take whose wording it changes isn't counted as a stake.
  state.drafts.put((serial, episode), Frozen.of(script))
  Survey { stakes, languages } = survey(state, serial)
  before = state.cast_of(serial)
  var cast = copy before.value, recasts = List<Recast>()
  for clash in cast.set_scenes(episode, ensembles, stakes) {
    character = clash.lost
    to = stand_in(state, serial, cast, character, languages[character])
    if to is some(actor) {
      cast.assign(character, actor) catch _ { panic("a stand-in is free to play an open part") }
    }

    recasts.push(Recast {
      character,
      meets: clash.kept,
      from: before.voices[character],
      to,
      recorded_lines_lost: stake_of(stakes, character).recorded_lines,
    })
  }

  state.casts.put(serial, Frozen.of(cast))
  recasts
}

// What the unreleased episodes say about each character who has an actor and a line in them.
data Survey { stakes: Stakes = Map(), languages: Map<Character, List<Language>> = Map() }

fn survey(state: State, serial: Str) -> Survey {
  claim every part: Character {
    if state.cast_of(serial).voices.get(part) is some(actor) {
      stake_of(result.stakes, part).recorded_lines == rerecording(state, serial, part, actor)
    }
  }

  (cast, drafts) = (state.cast_of(serial), state.drafts_of(serial))
  var found = Survey {}
  for drafts_done, ((_, episode), script) in drafts {
    invariant every part: Character {
      if cast.voices.get(part) is some(actor) {
        stake_of(found.stakes, part).recorded_lines
          == recorded_in_drafts(state.takes, drafts[..drafts_done], part, actor)
      }
    }

    spec at_draft = found.stakes
    for scenes_done, scene in script.scenes {
      invariant every part: Character {
        if cast.voices.get(part) is some(actor) {
          stake_of(found.stakes, part).recorded_lines
            == stake_of(at_draft, part).recorded_lines + recorded_in_scenes(
              state.takes,
              (serial, episode),
              script.scenes[..scenes_done],
              part,
              actor,
            )
        }
      }

      spec at_scene = found.stakes
      for lines_done, line in scene.lines {
        invariant every part: Character {
          if cast.voices.get(part) is some(actor) {
            stake_of(found.stakes, part).recorded_lines
              == stake_of(at_scene, part).recorded_lines + recorded_in_lines(
                state.takes,
                (serial, episode),
                scene.lines[..lines_done],
                part,
                actor,
              )
          }
        }

        actor = cast.voices.get(line.speaker) else continue
        found.languages.get_or_insert(line.speaker, []).push_unique(line.language)
        edit stake = found.stakes.get_or_insert_by(line.speaker, () => {
          Stake { released_episodes: state.times_heard(serial, line.speaker, actor) }
        })

        stake.unreleased_lines += 1
        if state.takes_of(serial, episode, line.id).progress(line, cast.voices) is not :to_record {
          stake.recorded_lines += 1
        }
      }
    }
  }

  found
}

// Picks an actor who speaks the part's languages, and plays nobody that it meets. It prefers a
// voice that listeners know in the part, and then the actor with the fewest parts, who is the least
// likely to be recast again.
fn stand_in(
  state: State,
  serial: Str,
  cast: Cast,
  character: Character,
  languages: [Language],
) -> ActorId? {
  busy = Set.of(cast.met_by(character).filter_map(other => cast.voices.get(other)))
  var part_counts = Map<ActorId, Int>()
  for _, actor in cast.voices { part_counts.increment(actor) }

  suitable = state.actors.all().under(serial).to_list().filter((((_, id), actor)) => {
    not busy.has(id) and languages.all(language => actor.languages.has(language))
  })

  ((_, chosen), _) = try suitable.min_by((((_, id), actor)) => {
    (-state.times_heard(serial, character, id), part_counts.get(id) else 0, actor.name[..])
  })

  chosen
}
