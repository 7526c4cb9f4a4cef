// An episode's lines in order, each with the recording to play for it.
import json { Json }
import ./cast { Voices }
import ./names { ActorId }
import ./readiness { has_one_accepted_take_in, is_usable }
import ./script { Line, Script }
import ./takes { Takes }

// One episode's takes, by line id. A line that has none is left out.
pub type EpisodeTakes = Map<Text, Frozen<Takes>>

// Scenes count from 1. `actor` is none while the part is open, and `reference` is none until the
// line has its take.
pub data Track { scene: Int, line: Line, actor: ActorId?, reference: Text? }
pub Track is Json { writes_null = true }

pub fn tracks_of(script: Script, voices: Voices, takes: EpisodeTakes) -> List<Track> {
  // Every line is played once, in the script's order.
  claim result.map(track => track.line) == script.scenes.flat_map(scene => scene.lines)
  claim every track in result { is_in(track, script) and is_filled(track, voices, takes) }

  var tracks = List<Track>()
  for index, scene in script.scenes {
    tracks.append(scene.lines.map(line => track_for(index + 1, line, voices, takes)))
  }

  tracks
}

fn track_for(scene: Int, line: Line, voices: Voices, takes: EpisodeTakes) -> Track {
  claim result.scene == scene and result.line == line and is_filled(result, voices, takes)

  var reference: Text? = none
  if takes.get(line.id) is some(all)
      and all.list.first_where(one => one.verdict is :accepted) is some(accepted)
      and accepted.is_current(line, voices) {
    reference = accepted.reference
  }

  Track { scene, line, actor: voices.get(line.speaker), reference }
}

pub spec fn is_in(track: Track, script: Script) -> Bool {
  1 <= track.scene <= script.scenes.size and script.scenes[track.scene - 1].lines.has(track.line)
}

// A track has its speaker's voice. It has a recording just if its line has exactly one usable take,
// and then it has that take's.
pub spec fn is_filled(track: Track, voices: Voices, takes: EpisodeTakes) -> Bool {
  track.actor == voices.get(track.line.speaker)
    and (track.reference is not none) == has_one_accepted_take_in(takes, track.line, voices)
    and if takes.get(track.line.id) is some(all) {
      every one in all.list {
        if is_usable(one, track.line, voices) { track.reference == one.reference }
      }
    }
}
