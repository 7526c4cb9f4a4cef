// What reporting.stet and judging.stet share, since each works on the takes of one line.
import error
import json { Json }
import ./cast { Voices }
import ./names { ActorId }
import ./script { Line }
import ./state { State }
import ./takes { Takes, Verdict }

pub data TakeView is Json {
  number: Int,
  line: Line,
  actor: ActorId,
  reference: Text,
  verdict: Verdict,
  is_current: Bool,
}

pub fn view(takes: Takes, position: Size, line: Line, voices: Voices) -> TakeView {
  one = takes.list[position]
  TakeView {
    number: position + 1,
    line: one.line,
    actor: one.actor,
    reference: one.reference,
    verdict: one.verdict,
    is_current: one.is_current(line, voices),
  }
}

pub fn find_line(state: State, serial: Str, episode: Int, id: Str) -> Line {
  error.found(state.draft(serial, episode).line(id))
}

// The line with this id, if its episode has a script and isn't released.
pub spec fn open_line(state: State, serial: Text, episode: Int, id: Text) -> Line? {
  if state.releases.row((serial, episode)) is not none { return none }
  script = try state.drafts.row((serial, episode))
  script.line(id)
}

pub spec fn changes_only_takes_of(was: State, now: State, key: (Text, Int, Text)) -> Bool {
  identical(now, State { ..was, takes: now.takes }) and now.takes.differs_only_at(was.takes, key)
}
