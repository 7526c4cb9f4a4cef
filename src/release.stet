// A released episode. It keeps its own playlist, so no later edit or recast reaches it.
import server/store
import ./cast { is_apart, Voices }
import ./playlist { EpisodeTakes, is_filled, is_in, Track, tracks_of }
import ./readiness { has_one_accepted_take_in, status_of_tracks }
import ./script { Line, Scene, Script }

// Only `Release.new` makes one, and nothing edits one.
pub type Release {
  pub readonly title: Text,
  pub readonly at: Moment,
  pub readonly tracks: List<Track>,
}

pub Release is store.Row, Equal

// `one` and `other` are the ids of lines.
pub type Obstacle = not_ready | shared_reference(one: Text, other: Text)

pub fn Release.new(script: Script, voices: Voices, takes: EpisodeTakes, now: Moment) -> Release {
  require is_apart(voices, script.ensembles())

  spec has_every_take = every line in script.scenes.flat_map(scene => scene.lines) {
    has_one_accepted_take_in(takes, line, voices)
  }

  claim succeeds == (has_every_take and shares_no_reference(tracks_of(script, voices, takes)))

  claim if succeeds {
    result.tracks.map(track => track.line) == script.scenes.flat_map(scene => scene.lines)
      and every track in result.tracks { is_in(track, script) and is_filled(track, voices, takes) }
  }

  claim if succeeds { result.title == script.title and result.at == now }

  // What a listener would notice: a gap, a character whose voice changes, or an actor who answers
  // themselves.
  claim if succeeds {
    every track in result.tracks { track.actor is not none and track.reference is not none }
  }

  claim if succeeds {
    every one in result.tracks {
      every other in result.tracks {
        if one.line.speaker == other.line.speaker {
          one.actor == other.actor
        } else {
          one.scene != other.scene or one.actor != other.actor
        }
      }
    }
  }

  tracks = tracks_of(script, voices, takes)
  if status_of_tracks(tracks) is not :ready { fail Obstacle.not_ready }
  check_references(tracks)

  // Each speaker is in their scene's ensemble, whose actors are apart. This shortens the search.
  prove every track in tracks { script.ensembles()[track.scene - 1].has(track.line.speaker) }
  Release { title: script.title, at: now, tracks }
}

// Lines with one recording differ only in their ids. This doesn't call `is_worded_as`, or a slip
// there would change the rule along with the code.
pub spec fn shares_no_reference(tracks: [Track]) -> Bool {
  every one in tracks {
    every other in tracks {
      if one.reference == other.reference { Line { ..one.line, id: other.line.id } == other.line }
    }
  }
}

fn check_references(tracks: [Track]) {
  claim succeeds == shares_no_reference(tracks)

  var first_lines = Map<Text?, Line>()
  for done, track in tracks {
    invariant every earlier in tracks[..done] {
      first_lines.get(earlier.reference) is some(line) and line.is_worded_as(earlier.line)
    }

    invariant every reference, line in first_lines {
      any earlier in tracks { earlier.reference == reference and earlier.line == line }
    }

    first = first_lines.get_or_insert(track.reference, track.line)
    if not first.is_worded_as(track.line) {
      fail Obstacle.shared_reference(first.id, track.line.id)
    }
  }
}

pub fn Release.script(self) -> Script {
  runs = @tracks.chunks_by(track => track.scene)
  Script { title: @title, scenes: runs.map(run => Scene { lines: run.map(track => track.line) }) }
}
