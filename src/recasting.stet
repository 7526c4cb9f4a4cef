// Saves a script, and recasts the parts that it brings together.
import json { Json }
import ./cast { Cast, Ensemble, is_apart, is_doubled, Voices }
import ./clashes { Clash, is_lost, Stake, stake_of, Stakes }
import ./names { ActorId, Character, Language }
import ./rerecording {
  gives_way, recorded_in_drafts, recorded_in_lines, recorded_in_scenes, rerecording,
}
import ./script { Script }
import ./state { spares_other_parts, State }

// `character` has been taken from the actor `from`, who also plays `meets`. If `to` is none, the
// part is open.
pub data Recast {
  character: Character,
  meets: Character,
  from: ActorId,
  to: ActorId?,
  recorded_lines_lost: Int,
}

pub Recast is Json { writes_null = true }

pub fn save_script(
  edit state: State,
  serial: Str,
  episode: Int,
  take script: Script,
) -> List<Recast> {
  spec was = (old state).cast_of(serial).voices
  claim if succeeds {
    state.drafts.row((serial, episode)) is some(saved)
      and saved.value == old script
      and spares_other_parts((old state).cast_of(serial), state.cast_of(serial), old script)
  }

  claim identical(state.takes, (old state).takes)
  claim state.cast_of(serial).locks == (old state).cast_of(serial).locks

  // The result lists just the parts that have left their actors, and says truly what became of
  // each.
  claim if succeeds {
    every part: Character {
      (any recast in result { recast.character == part })
        == (state.cast_of(serial).voices.get(part) != was.get(part))
    }
  }

  claim if succeeds {
    every recast in result {
      was.get(recast.character) == recast.from
        and state.cast_of(serial).voices.get(recast.character) == recast.to
        and recast.recorded_lines_lost == rerecording(state, serial, recast.character, recast.from)
        and gives_way(old state, state, serial, old script, recast.character, recast.meets)
    }
  }

  // The script goes in first, so that a take whose wording it changes isn't counted as a stake.
  ensembles = script.ensembles()
  state.drafts.put((serial, episode), Frozen.of(script))
  Survey { stakes, languages } = survey(state, serial)

  before = state.cast_of(serial)
  var cast = copy before.value
  clashes = cast.set_scenes(episode, ensembles, stakes)
  cast_stand_ins(state, serial, edit cast, clashes, languages)
  recasts = list_recasts(clashes, before.voices, cast.voices, stakes)
  proof lost_parts_change_hands(clashes, before.voices, cast.voices, ensembles)
  state.casts.put(serial, Frozen.of(cast))

  // The stakes were counted before the cast was saved, which changes no part's rerecording.
  prove every part: Character {
    if before.voices.get(part) is some(actor) {
      stake_of(stakes, part).recorded_lines == rerecording(state, serial, part, actor)
    }
  }

  // The claims on `set_scenes` speak of ensembles and stakes. These say the same of the script and
  // the takes, as the rules do.
  prove every clash in clashes {
    any scene in (old script).scenes {
      scene.has_speaker(clash.lost) and scene.has_speaker(clash.kept)
    }
  }

  prove every part: Character {
    is_lost(clashes, part) or state.cast_of(serial).voices.get(part) == was.get(part)
  }

  prove every clash in clashes {
    gives_way(old state, state, serial, old script, clash.lost, clash.kept)
  }

  recasts
}

// Gives each part that a clash has opened to a stand-in, or leaves it open if none suits. Each
// choice allows for those before it.
fn cast_stand_ins(
  state: State,
  serial: Str,
  edit cast: Cast,
  clashes: [Clash],
  languages: PartLanguages,
) {
  claim identical(cast.scenes, (old cast).scenes) and identical(cast.locks, (old cast).locks)
  claim every part: Character {
    is_lost(clashes, part) or cast.voices.get(part) == (old cast).voices.get(part)
  }

  for clash in clashes {
    actor = stand_in(state, serial, cast, clash.lost, languages[clash.lost]) else continue
    cast.claim_part(clash.lost, actor) catch _ { panic("a stand-in is free to play an open part") }
  }
}

// Picks an actor who speaks the part's languages, and plays nobody that it meets. It prefers a
// voice that listeners know in the part, and then the actor with the fewest parts, who is the least
// likely to be recast again.
fn stand_in(
  state: State,
  serial: Str,
  cast: Cast,
  character: Character,
  languages: [Language],
) -> ActorId? {
  busy = Set.of(cast.met_by(character).filter_map(other => cast.voices.get(other)))
  var part_counts = Map<ActorId, Int>()
  for _, actor in cast.voices { part_counts.increment(actor) }

  suitable = state.actors_of(serial).filter((((_, id), actor)) => {
    not busy.has(id) and languages.all(language => actor.languages.has(language))
  })

  ((_, chosen), _) = try suitable.min_by((((_, id), actor)) => {
    (-state.times_heard(serial, character, id), part_counts.get(id) else 0, actor.name[..])
  })

  chosen
}

fn list_recasts(clashes: [Clash], was: Voices, now: Voices, stakes: Stakes) -> List<Recast> {
  claim every part: Character {
    (any recast in result { recast.character == part }) == is_lost(clashes, part)
  }

  claim every recast in result {
    clashes.has(Clash { kept: recast.meets, lost: recast.character })
      and was.get(recast.character) == recast.from
      and now.get(recast.character) == recast.to
      and recast.recorded_lines_lost == stake_of(stakes, recast.character).recorded_lines
  }

  clashes.map(clash => Recast {
    character: clash.lost,
    meets: clash.kept,
    from: was[clash.lost],
    to: now.get(clash.lost),
    recorded_lines_lost: stake_of(stakes, clash.lost).recorded_lines,
  })
}

// A lost part never ends up with its old actor, who still plays the part that it meets. So nothing
// has to be proved of how a stand-in is chosen.
proof fn lost_parts_change_hands(clashes: [Clash], was: Voices, now: Voices, scenes: [Ensemble]) {
  require is_apart(now, scenes)
  require every clash in clashes {
    is_doubled(was, clash.lost, clash.kept)
      and now.get(clash.kept) == was.get(clash.kept)
      and any scene in scenes { scene.has(clash.lost) and scene.has(clash.kept) }
  }

  claim every clash in clashes { now.get(clash.lost) != was.get(clash.lost) }
}

// The number of unreleased lines that would have to be recorded again if the part changed hands.
pub fn recorded_lines(state: State, serial: Str, character: Character) -> Int {
  claim if state.cast_of(serial).voices.get(character) is some(actor) {
    result == rerecording(state, serial, character, actor)
  }

  stake_of(survey(state, serial).stakes, character).recorded_lines
}

type PartLanguages = Map<Character, List<Language>>

// What the unreleased episodes say about each character who has an actor and a line in them.
data Survey { stakes: Stakes = Map(), languages: PartLanguages = Map() }

fn survey(state: State, serial: Str) -> Survey {
  claim every part: Character {
    if state.cast_of(serial).voices.get(part) is some(actor) {
      stake_of(result.stakes, part).recorded_lines == rerecording(state, serial, part, actor)
    }
  }

  (cast, drafts) = (state.cast_of(serial), state.drafts_of(serial))
  var found = Survey {}
  for drafts_done, ((_, episode), script) in drafts {
    invariant every part: Character {
      if cast.voices.get(part) is some(actor) {
        stake_of(found.stakes, part).recorded_lines
          == recorded_in_drafts(state.takes, drafts[..drafts_done], part, actor)
      }
    }

    spec at_draft = found.stakes
    for scenes_done, scene in script.scenes {
      invariant every part: Character {
        if cast.voices.get(part) is some(actor) {
          stake_of(found.stakes, part).recorded_lines
            == stake_of(at_draft, part).recorded_lines + recorded_in_scenes(
              state.takes,
              (serial, episode),
              script.scenes[..scenes_done],
              part,
              actor,
            )
        }
      }

      spec at_scene = found.stakes
      for lines_done, line in scene.lines {
        invariant every part: Character {
          if cast.voices.get(part) is some(actor) {
            stake_of(found.stakes, part).recorded_lines
              == stake_of(at_scene, part).recorded_lines + recorded_in_lines(
                state.takes,
                (serial, episode),
                scene.lines[..lines_done],
                part,
                actor,
              )
          }
        }

        actor = cast.voices.get(line.speaker) else continue
        found.languages.get_or_insert(line.speaker, []).push_unique(line.language)
        edit stake = found.stakes.get_or_insert_by(line.speaker, () => {
          Stake { released_episodes: state.times_heard(serial, line.speaker, actor) }
        })

        stake.unreleased_lines += 1
        if state.takes_of(serial, episode, line.id).progress(line, cast.voices) is not :to_record {
          stake.recorded_lines += 1
        }
      }
    }
  }

  found
}
