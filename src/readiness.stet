// Finds the episodes that a change has set back from ready.
import ./cast { Voices }
import ./script { Line }
import ./state { State }

// The episodes that were ready before a change of scripts or voices, and aren't after it, in rising
// order.
pub fn no_longer_ready(before: State, after: State, serial: Str) -> List<Int> {
  proved require identical(before.takes, after.takes)

  // Most scripts recast nobody, and then no other episode's takes need reading.
  same_voices = before.cast_of(serial).voices == after.cast_of(serial).voices
  set_back = before.drafts_of(serial).filter(((key, script)) => {
    not (same_voices and after.drafts.get(key) == script)
      and not is_ready(after, serial, key.1)
      and is_ready(before, serial, key.1)
  })

  set_back.map(((key, _)) => key.1)
}

// Unlike a playlist, this copies no line, and stops at the first that isn't recorded.
fn is_ready(state: State, serial: Str, episode: Int) -> Bool {
  script = state.drafts.get((serial, episode)) else return false
  cast = state.cast_of(serial)
  script.scenes.all(scene => {
    scene.lines.all(line => has_accepted_take(state, serial, episode, line, cast.voices))
  })
}

fn has_accepted_take(state: State, serial: Str, episode: Int, line: Line, voices: Voices) -> Bool {
  state.takes_of(serial, episode, line.id).progress(line, voices) is :accepted
}
