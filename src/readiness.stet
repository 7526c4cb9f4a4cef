// Finds the episodes that a change has set back from ready.
import ./cast { Voices }
import ./publishing { has_status }
import ./script { Line }
import ./state { State }

// The episodes that were ready before a change of scripts or voices, and aren't after it, in rising
// order.
pub fn no_longer_ready(before: State, after: State, serial: Str) -> List<Int> {
  proved require identical(before.takes, after.takes)
  claim lists_set_back(result, before, after, serial)

  // Most scripts recast nobody, and then no other episode's takes need reading.
  same_voices = before.cast_of(serial).voices == after.cast_of(serial).voices
  prove every episode: Int {
    if same_voices and after.drafts.row((serial, episode)) == before.drafts.row((serial, episode)) {
      has_status(before, serial, episode, :ready) == has_status(after, serial, episode, :ready)
    }
  }

  set_back = before.drafts_of(serial).filter(((key, script)) => {
    not (same_voices and after.drafts.get(key) == script)
      and not is_ready(after, serial, key.1)
      and is_ready(before, serial, key.1)
  })

  episodes = set_back.map(((key, _)) => key.1)
  prove every later in 1..episodes.size { episodes[later - 1] < episodes[later] }
  prove every episode in episodes {
    has_status(before, serial, episode, :ready) and not has_status(after, serial, episode, :ready)
  }

  prove every episode: Int {
    if has_status(before, serial, episode, :ready)
        and not has_status(after, serial, episode, :ready) {
      episodes.has(episode)
    }
  }

  episodes
}

// "Ready" here is the status that an episode's playlist is proved to show.
pub spec fn lists_set_back(episodes: [Int], before: State, after: State, serial: Text) -> Bool {
  (every later in 1..episodes.size { episodes[later - 1] < episodes[later] })
    and every episode: Int {
      episodes.has(episode)
        == (has_status(before, serial, episode, :ready)
          and not has_status(after, serial, episode, :ready))
    }
}

// Unlike a playlist, this copies no line, and stops at the first that isn't recorded.
pub fn is_ready(state: State, serial: Str, episode: Int) -> Bool {
  claim result == has_status(state, serial, episode, :ready)

  script = state.drafts.get((serial, episode)) else return false
  cast = state.cast_of(serial)
  script.scenes.all(scene => {
    scene.lines.all(line => has_accepted_take(state, serial, episode, line, cast.voices))
  })
}

fn has_accepted_take(state: State, serial: Str, episode: Int, line: Line, voices: Voices) -> Bool {
  state.takes_of(serial, episode, line.id).progress(line, voices) is :accepted
}
