// Finds the episodes that a change has set back from ready.
import ./cast { Voices }
import ./script { Line }
import ./state { State }

// The unreleased episodes that are ready, in rising order.
pub fn ready_episodes(state: State, serial: Str) -> List<Int> {
  numbers = state.drafts_of(serial).map(row => row.0.1)
  numbers.filter(episode => is_ready(state, serial, episode))
}

// `were_ready` is what `ready_episodes` returned before the change.
pub fn no_longer_ready(state: State, serial: Str, were_ready: [Int]) -> List<Int> {
  were_ready.filter(episode => not is_ready(state, serial, episode))
}

// Unlike a playlist, this copies no line, and stops at the first that isn't recorded.
fn is_ready(state: State, serial: Str, episode: Int) -> Bool {
  script = state.drafts.get((serial, episode)) else return false
  cast = state.cast_of(serial)
  script.scenes.all(scene => {
    scene.lines.all(line => has_accepted_take(state, serial, episode, line, cast.voices))
  })
}

fn has_accepted_take(state: State, serial: Str, episode: Int, line: Line, voices: Voices) -> Bool {
  state.takes_of(serial, episode, line.id).progress(line, voices) is :accepted
}
