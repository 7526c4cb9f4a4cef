// A released episode. It keeps its own playlist, so no later edit or recast reaches it.
import server/store
import ./cast { is_apart, Voices }
import ./playlist { EpisodeTakes, has_one_take, is_filled, is_in, is_ready, Track, tracks_of }
import ./script { Scene, Script }

// Only `Release.new` makes one, and nothing edits one.
pub type Release {
  pub readonly title: Text,
  pub readonly at: Moment,
  pub readonly tracks: List<Track>,
}

pub Release is store.Row, Equal

pub data NotReady {}

pub fn Release.new(script: Script, voices: Voices, takes: EpisodeTakes, now: Moment) -> Release {
  require is_apart(voices, script.ensembles())

  claim succeeds == every line in script.scenes.flat_map(scene => scene.lines) {
    has_one_take(line, voices, takes)
  }

  claim if succeeds {
    result.tracks.map(track => track.line) == script.scenes.flat_map(scene => scene.lines)
      and every track in result.tracks { is_in(track, script) and is_filled(track, voices, takes) }
  }

  claim if succeeds { result.title == script.title and result.at == now }

  // What a listener would notice: a gap, a character whose voice changes, or an actor who answers
  // themselves.
  claim if succeeds {
    every track in result.tracks { track.actor is not none and track.reference is not none }
  }

  claim if succeeds {
    every one in result.tracks {
      every other in result.tracks {
        if one.line.speaker == other.line.speaker {
          one.actor == other.actor
        } else {
          one.scene != other.scene or one.actor != other.actor
        }
      }
    }
  }

  tracks = tracks_of(script, voices, takes)
  if not is_ready(tracks) { fail NotReady {} }
  Release { title: script.title, at: now, tracks }
}

pub fn Release.script(self) -> Script {
  runs = @tracks.chunks_by(track => track.scene)
  Script { title: @title, scenes: runs.map(run => Scene { lines: run.map(track => track.line) }) }
}
