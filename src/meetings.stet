// Proves that no actor plays two characters who meet. A Cast only keeps apart the characters in the
// scenes that it knows of, so it has to know just the serial's scenes. That holds of a new State,
// and `State.rules` has it proved of every change. Nothing here runs.
import ./cast { Ensemble, Voices }
import ./names { Character }
import ./release { Release }
import ./state { State }

// Each unreleased script's scenes are in its serial's Cast, whose own claim keeps their actors
// apart.
pub spec fn casts_know_drafts(state: State) -> Bool {
  every serial: Text {
    every episode: Int {
      if state.drafts.row((serial, episode)) is some(script) {
        state.casts.row(serial) is some(cast)
          and cast.scenes.get(episode) is some(scenes)
          and scenes.value == script.ensembles()
      }
    }
  }
}

// So are each released episode's, for good.
pub spec fn casts_know_releases(state: State) -> Bool {
  every serial: Text {
    every episode: Int {
      if state.releases.row((serial, episode)) is some(release) {
        state.casts.row(serial) is some(cast)
          and cast.scenes.get(episode) is some(scenes)
          and has_every_speaker(scenes, release)
      }
    }
  }
}

spec fn has_every_speaker(scenes: [Ensemble], release: Release) -> Bool {
  every track in release.tracks {
    1 <= track.scene <= scenes.size and scenes[track.scene - 1].has(track.line.speaker)
  }
}

// A withdrawn episode's meetings keep nobody apart.
pub spec fn casts_know_only_episodes(state: State) -> Bool {
  every serial: Text {
    every episode: Int {
      if state.casts.row(serial) is some(cast) and cast.scenes.has(episode) {
        state.drafts.row((serial, episode)) is not none
          or state.releases.row((serial, episode)) is not none
      }
    }
  }
}

pub proof fn new_state_is_valid() {
  claim casts_know_drafts(State {}) and casts_know_releases(State {})
  claim casts_know_only_episodes(State {})
}

// No actor now plays two characters who speak in one scene, whether or not its episode has been
// released.
pub proof fn nobody_answers_themselves(state: State, serial: Text, episode: Int) {
  require casts_know_drafts(state), casts_know_releases(state)

  spec voices = state.cast_of(serial).voices
  claim if state.drafts.row((serial, episode)) is some(script) {
    every scene in script.scenes {
      every one in scene.lines {
        every other in scene.lines { are_distinct(voices, one.speaker, other.speaker) }
      }
    }
  }

  claim if state.releases.row((serial, episode)) is some(release) {
    every one in release.tracks {
      every other in release.tracks {
        one.scene != other.scene or are_distinct(voices, one.line.speaker, other.line.speaker)
      }
    }
  }
}

// If these are two characters, no actor has both.
spec fn are_distinct(voices: Voices, one: Character, other: Character) -> Bool {
  if one != other and voices.get(one) is some(actor) { voices.get(other) != actor }
}
