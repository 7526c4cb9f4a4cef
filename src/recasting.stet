// Saves a script, and recasts the parts that it brings together.
import json { Json }
import ./cast { Cast, is_apart, is_doubled }
import ./clashes { is_lost, Stake, stake_of, Stakes }
import ./names { ActorId, Character, Language }
import ./rerecording {
  gives_way, recorded_in_drafts, recorded_in_lines, recorded_in_scenes, rerecording,
}
import ./rules
import ./script { Script }
import ./state { State }

// `character` has been taken from the actor `from`, who also plays `meets`. If `to` is none, the
// part is open.
pub data Recast {
  character: Character,
  meets: Character,
  from: ActorId,
  to: ActorId?,
  recorded_lines_lost: Int,
}

pub Recast is Json { writes_null = true }

pub fn save_script(
  edit state: State,
  serial: Str,
  episode: Int,
  take script: Script,
) -> List<Recast> {
  spec was = (old state).cast_of(serial).voices
  claim if succeeds {
    state.drafts.row((serial, episode)) is some(saved)
      and saved.value == old script
      and rules.spares_other_parts((old state).cast_of(serial), state.cast_of(serial), old script)
  }

  claim identical(state.takes, (old state).takes)
  claim state.cast_of(serial).locks == (old state).cast_of(serial).locks

  // The result lists just the parts that have left their actors, and says truly what became of
  // each.
  claim if succeeds {
    every part: Character {
      (any recast in result { recast.character == part })
        == (state.cast_of(serial).voices.get(part) != was.get(part))
    }
  }

  claim if succeeds {
    every recast in result {
      was.get(recast.character) == recast.from
        and state.cast_of(serial).voices.get(recast.character) == recast.to
        and recast.recorded_lines_lost == rerecording(state, serial, recast.character, recast.from)
        and gives_way(old state, state, serial, old script, recast.character, recast.meets)
    }
  }

  ensembles = script.ensembles()

  // The script goes in first, so that a take whose wording it changes isn't counted as a stake.
  state.drafts.put((serial, episode), Frozen.of(script))
  Survey { stakes, languages } = survey(state, serial)
  before = state.cast_of(serial)
  var cast = copy before.value, recasts = List<Recast>()
  clashes = cast.set_scenes(episode, ensembles, stakes)
  spec opened = cast
  prove every clash in clashes {
    any scene in (old script).scenes {
      scene.has_speaker(clash.lost) and scene.has_speaker(clash.kept)
    }
  }

  prove every clash in clashes { not is_lost(clashes, clash.kept) }
  for done, clash in clashes {
    invariant identical(cast.scenes, opened.scenes)
    invariant recasts.size == done
    invariant every part: Character {
      is_lost(clashes[..done], part) or cast.voices.get(part) == opened.voices.get(part)
    }

    invariant every at in 0..done {
      recasts[at].character == clashes[at].lost
        and recasts[at].meets == clashes[at].kept
        and before.voices.get(clashes[at].lost) == recasts[at].from
        and cast.voices.get(clashes[at].lost) == recasts[at].to
        and recasts[at].recorded_lines_lost == stake_of(stakes, clashes[at].lost).recorded_lines
    }

    character = clash.lost
    to = stand_in(state, serial, cast, character, languages[character])
    if to is some(actor) {
      cast.claim_part(character, actor) catch _ { panic("a stand-in is free to play an open part") }
    }

    recasts.push(Recast {
      character,
      meets: clash.kept,
      from: before.voices[character],
      to,
      recorded_lines_lost: stake_of(stakes, character).recorded_lines,
    })
  }

  prove every clash in clashes { cast.voices.get(clash.kept) == before.voices.get(clash.kept) }
  prove cast.scenes.get(episode) is some(known)
    and known.value == ensembles
    and is_apart(cast.voices, known)
  prove is_apart(cast.voices, ensembles)
  prove every clash in clashes {
    any scene in ensembles { scene.has(clash.lost) and scene.has(clash.kept) }
  }

  prove every clash in clashes { not is_doubled(cast.voices, clash.lost, clash.kept) }
  prove every clash in clashes { cast.voices.get(clash.lost) != before.voices.get(clash.lost) }
  prove recasts.size == clashes.size
  prove every part: Character {
    (any recast in recasts { recast.character == part }) == is_lost(clashes, part)
  }

  state.casts.put(serial, Frozen.of(cast))
  prove every part: Character {
    if before.voices.get(part) is some(actor) {
      stake_of(stakes, part).recorded_lines == rerecording(state, serial, part, actor)
    }
  }

  prove every clash in clashes {
    gives_way(old state, state, serial, old script, clash.lost, clash.kept)
  }

  recasts
}

// The number of unreleased lines that would have to be recorded again if the part changed hands.
pub fn recorded_lines(state: State, serial: Str, character: Character) -> Int {
  claim if state.cast_of(serial).voices.get(character) is some(actor) {
    result == rerecording(state, serial, character, actor)
  }

  stake_of(survey(state, serial).stakes, character).recorded_lines
}

// What the unreleased episodes say about each character who has an actor and a line in them.
data Survey { stakes: Stakes = Map(), languages: Map<Character, List<Language>> = Map() }

fn survey(state: State, serial: Str) -> Survey {
  claim every part: Character {
    if state.cast_of(serial).voices.get(part) is some(actor) {
      stake_of(result.stakes, part).recorded_lines == rerecording(state, serial, part, actor)
    }
  }

  (cast, drafts) = (state.cast_of(serial), state.drafts_of(serial))
  var found = Survey {}
  for drafts_done, ((_, episode), script) in drafts {
    invariant every part: Character {
      if cast.voices.get(part) is some(actor) {
        stake_of(found.stakes, part).recorded_lines
          == recorded_in_drafts(state.takes, drafts[..drafts_done], part, actor)
      }
    }

    spec at_draft = found.stakes
    for scenes_done, scene in script.scenes {
      invariant every part: Character {
        if cast.voices.get(part) is some(actor) {
          stake_of(found.stakes, part).recorded_lines
            == stake_of(at_draft, part).recorded_lines + recorded_in_scenes(
              state.takes,
              (serial, episode),
              script.scenes[..scenes_done],
              part,
              actor,
            )
        }
      }

      spec at_scene = found.stakes
      for lines_done, line in scene.lines {
        invariant every part: Character {
          if cast.voices.get(part) is some(actor) {
            stake_of(found.stakes, part).recorded_lines
              == stake_of(at_scene, part).recorded_lines + recorded_in_lines(
                state.takes,
                (serial, episode),
                scene.lines[..lines_done],
                part,
                actor,
              )
          }
        }

        actor = cast.voices.get(line.speaker) else continue
        found.languages.get_or_insert(line.speaker, []).push_unique(line.language)
        edit stake = found.stakes.get_or_insert_by(line.speaker, () => {
          Stake { released_episodes: state.times_heard(serial, line.speaker, actor) }
        })

        stake.unreleased_lines += 1
        if state.takes_of(serial, episode, line.id).progress(line, cast.voices) is not :to_record {
          stake.recorded_lines += 1
        }
      }
    }
  }

  found
}

// Picks an actor who speaks the part's languages, and plays nobody that it meets. It prefers a
// voice that listeners know in the part, and then the actor with the fewest parts, who is the least
// likely to be recast again.
fn stand_in(
  state: State,
  serial: Str,
  cast: Cast,
  character: Character,
  languages: [Language],
) -> ActorId? {
  busy = Set.of(cast.met_by(character).filter_map(other => cast.voices.get(other)))
  var part_counts = Map<ActorId, Int>()
  for _, actor in cast.voices { part_counts.increment(actor) }

  suitable = state.actors_of(serial).filter((((_, id), actor)) => {
    not busy.has(id) and languages.all(language => actor.languages.has(language))
  })

  ((_, chosen), _) = try suitable.min_by((((_, id), actor)) => {
    (-state.times_heard(serial, character, id), part_counts.get(id) else 0, actor.name[..])
  })

  chosen
}
