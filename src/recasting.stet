// Saves a script, and recasts the parts that it brings together.
import json { Json }
import ./clashes { Stake, stake_of, Stakes }
import ./names { ActorId, Character }
import ./script { Script }
import ./state { State }

// `character` has been taken from the actor `from`, who also plays `meets`.
pub data Recast is Json {
  character: Character,
  meets: Character,
  from: ActorId,
  recorded_lines_lost: Int,
}

pub fn save_script(
  edit state: State,
  serial: Str,
  episode: Int,
  take script: Script,
) -> List<Recast> {
  ensembles = script.ensembles()

  // The script goes in first, so that a take whose wording it changes isn't counted as a stake.
  state.drafts.put((serial, episode), Frozen.of(script))
  stakes = stakes_in(state, serial)
  before = state.cast_of(serial)
  var cast = copy before.value
  clashes = cast.set_scenes(episode, ensembles, stakes)
  state.casts.put(serial, Frozen.of(cast))
  clashes.map(clash => Recast {
    character: clash.lost,
    meets: clash.kept,
    from: before.voices[clash.lost],
    recorded_lines_lost: stake_of(stakes, clash.lost).recorded_lines,
  })
}

// Returns the stake of each character who has an actor and an unreleased line.
fn stakes_in(state: State, serial: Str) -> Stakes {
  cast = state.cast_of(serial)
  var stakes = Map<Character, Stake>()
  for ((_, episode), script) in state.drafts.all().under(serial).to_list() {
    for scene in script.scenes {
      for line in scene.lines {
        actor = cast.voices.get(line.speaker) else continue
        edit stake = stakes.get_or_insert_by(line.speaker, () => {
          Stake { released_episodes: state.times_heard(serial, line.speaker, actor) }
        })

        stake.unreleased_lines += 1
        if state.takes_of(serial, episode, line.id).progress(line, cast.voices) is not :to_record {
          stake.recorded_lines += 1
        }
      }
    }
  }

  stakes
}
