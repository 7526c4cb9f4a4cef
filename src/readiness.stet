// Whether an episode is ready, and which episodes a change has set back from that. The spec
// functions say what "ready" means, and both ways of working it out are proved against them.
import ./cast { Voices }
import ./playlist { EpisodeTakes, Track }
import ./script { Line }
import ./state { State }
import ./takes { Take }

pub type Status = recording | ready | released

pub spec fn has_status(state: State, serial: Text, episode: Int, status: Status) -> Bool {
  if status is :released { return state.releases.row((serial, episode)) is not none }
  state.drafts.row((serial, episode)) is some(script)
    and (status is :ready) == every line in script.scenes.flat_map(scene => scene.lines) {
      has_one_accepted_take(state, serial, episode, line)
    }
}

// The line has exactly one accepted take of its wording, by whoever now plays its speaker.
pub spec fn has_one_accepted_take(state: State, serial: Text, episode: Int, line: Line) -> Bool {
  state.takes.row((serial, episode, line.id)) is some(takes)
    and takes.list.count(one => is_usable(one, line, state.cast_of(serial).voices)) == 1
}

// The same, for code that's given one episode's takes in place of the State.
pub spec fn has_one_accepted_take_in(takes: EpisodeTakes, line: Line, voices: Voices) -> Bool {
  takes.get(line.id) is some(all) and all.list.count(one => is_usable(one, line, voices)) == 1
}

pub spec fn is_usable(one: Take, line: Line, voices: Voices) -> Bool {
  one.verdict is :accepted and one.line == line and voices.get(line.speaker) == one.actor
}

// A draft's status, for a caller who has made its playlist anyway.
pub fn status_of_tracks(tracks: [Track]) -> Status {
  claim result is not :released
  claim (result is :ready) == every track in tracks { track.reference is not none }

  if tracks.all(track => track.reference is not none) { :ready } else { :recording }
}

// A draft's status, without making its playlist.
pub fn status_of_draft(state: State, serial: Str, episode: Int) -> Status {
  if is_ready(state, serial, episode) { :ready } else { :recording }
}

// Unlike a playlist, this copies no line, and stops at the first that has no accepted take.
fn is_ready(state: State, serial: Str, episode: Int) -> Bool {
  claim result == has_status(state, serial, episode, :ready)

  script = state.drafts.get((serial, episode)) else return false
  cast = state.cast_of(serial)
  script.scenes.all(scene => scene.lines.all(line => {
    state.takes_of(serial, episode, line.id).progress(line, cast.voices) is :accepted
  }))
}

// The episodes that were ready before a change of scripts or voices, and aren't after it, in rising
// order.
pub fn no_longer_ready(before: State, after: State, serial: Str) -> List<Int> {
  proved require identical(before.takes, after.takes)
  claim lists_set_back(result, before, after, serial)

  // Most scripts recast nobody, and then no other episode's takes need reading.
  same_voices = before.cast_of(serial).voices == after.cast_of(serial).voices
  prove every episode: Int {
    if same_voices and after.drafts.row((serial, episode)) == before.drafts.row((serial, episode)) {
      has_status(before, serial, episode, :ready) == has_status(after, serial, episode, :ready)
    }
  }

  set_back = before.drafts_of(serial).filter(((key, script)) => {
    not (same_voices and after.drafts.get(key) == script)
      and not is_ready(after, serial, key.1)
      and is_ready(before, serial, key.1)
  })

  episodes = set_back.map(((key, _)) => key.1)
  prove every later in 1..episodes.size { episodes[later - 1] < episodes[later] }
  prove every episode in episodes {
    has_status(before, serial, episode, :ready) and not has_status(after, serial, episode, :ready)
  }

  prove every episode: Int {
    if has_status(before, serial, episode, :ready)
        and not has_status(after, serial, episode, :ready) {
      episodes.has(episode)
    }
  }

  episodes
}

pub spec fn lists_set_back(episodes: [Int], before: State, after: State, serial: Text) -> Bool {
  (every later in 1..episodes.size { episodes[later - 1] < episodes[later] })
    and every episode: Int {
      episodes.has(episode)
        == (has_status(before, serial, episode, :ready)
          and not has_status(after, serial, episode, :ready))
    }
}
