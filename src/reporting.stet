// The routes for reporting a take, and for listing a line's takes.
import error
import json { Json }
import unicode
import server/http { Created, Reply, Request, Response, SignedIn }
import server/verbs { Verbs }
import ./access
import ./cast { Cast, Voices }
import ./names { ActorId, Language, LineId, Reference, Speaker }
import ./recording { changes_only_takes_of, find_line, open_line, TakeView, view }
import ./rerecording { has_unrejected_take }
import ./script { EpisodeNumber, Line }
import ./spelling { name_in_request }
import ./state { database, State }
import ./takes { is_reported, Takes }

pub fn add_routes(edit router: http.Router<Text>) {
  router.write("POST /serials/:serial/episodes/:episode/takes", report)
  router.read("GET /serials/:serial/episodes/:episode/takes/:line", list)
}

// This allows more than a new script does, since an old line that shows nothing can still be
// recorded. A take is only saved if its text is the script's.
type ReportedWords = Text
  where it.size <= 2_000 and not unicode.trim(it).is_empty(),
    "must be 1 to 2,000 bytes, and not blank"

pub data ReportedLine is Json {
  id: LineId,
  speaker: Speaker,
  language: Language,
  text: ReportedWords,
}

// The actor sends back the line that they read, since an editor may have changed it meanwhile.
pub data NewTake is Json { line: ReportedLine, reference: Reference }

fn report(
  caller: SignedIn<Text>,
  request: Request,
  serial: Str,
  episode: EpisodeNumber,
  new: NewTake,
) -> Response {
  database.write(request, caller, (state, tx) => {
    Created(report_reply(edit state, caller, tx.user_id, serial, episode, new)).respond()
  })
}

// `actor` is the caller's id as the change has it, which is the one that the rules test.
pub fn report_reply(
  edit state: State,
  caller: SignedIn<Text>,
  actor: ActorId,
  serial: Str,
  episode: Int,
  new: NewTake,
) -> TakeView {
  spec sent = line_read((old state).cast_of(serial), new.line)
  claim succeeds
    == (access.is_let_in(old state, caller, serial)
      and open_line(old state, serial, episode, sent.id) == sent
      and (old state).cast_of(serial).voices.get(sent.speaker) == actor
      and (old state).takes_of(serial, episode, sent.id).has_room_for(sent, actor, new.reference))
  claim if succeeds {
    is_reported(
      (old state).takes_of(serial, episode, sent.id),
      state.takes_of(serial, episode, sent.id),
      result.number - 1,
      sent,
      actor,
      new.reference,
    )
  }

  _ = access.enter(state, caller, serial)
  line = line_read(state.cast_of(serial), new.line)
  position = save_take(edit state, serial, episode, line, actor, new.reference)
  view(state.takes_of(serial, episode, line.id), position, line, state.cast_of(serial).voices)
}

fn line_read(cast: Cast, sent: ReportedLine) -> Line {
  Line {
    id: sent.id,
    speaker: name_in_request(cast, sent.speaker),
    language: sent.language,
    text: sent.text,
  }
}

// Returns the take's position among the line's.
fn save_take(
  edit state: State,
  serial: Str,
  episode: Int,
  line: Line,
  actor: ActorId,
  reference: Str,
) -> Size {
  spec was = (old state).takes_of(serial, episode, line.id)
  claim succeeds
    == (open_line(old state, serial, episode, line.id) == line
      and (old state).cast_of(serial).voices.get(line.speaker) == actor
      and was.has_room_for(line, actor, reference))
  claim if succeeds {
    is_reported(was, state.takes_of(serial, episode, line.id), result, line, actor, reference)
      and changes_only_takes_of(old state, state, (serial, episode, line.id))
  }

  // Whatever takes came before, an actor can report a line of theirs that still needs recording.
  claim if open_line(old state, serial, episode, line.id) == line
      and (old state).cast_of(serial).voices.get(line.speaker) == actor {
    succeeds or has_unrejected_take((old state).takes, (serial, episode), line, actor)
  }

  wording = find_line(state, serial, episode, line.id)
  access.check_plays(state, serial, actor, wording.speaker)
  if line != wording {
    fail error.conflict("the script has other wording for this line", code: "wording_changed")
  }

  var takes = copy state.takes_of(serial, episode, line.id).value
  position = takes.report(line, actor, reference) catch _ {
    fail error.conflict(
      "the line has 50 takes, so it has no room for a spare",
      code: "too_many_takes",
    )
  }

  state.takes.put((serial, episode, line.id), Frozen.of(takes))
  position
}

pub data TakeList is Json { takes: List<TakeView> }

fn list(
  caller: SignedIn<Text>,
  request: Request,
  serial: Str,
  episode: EpisodeNumber,
  line: Str,
) -> TakeList {
  database.read(request, state => list_reply(state, caller, serial, episode, line))
}

pub fn list_reply(
  state: State,
  caller: SignedIn<Text>,
  serial: Str,
  episode: Int,
  line: Str,
) -> TakeList {
  _ = access.enter(state, caller, serial)
  wording = find_line(state, serial, episode, line)
  views(state.takes_of(serial, episode, line), wording, state.cast_of(serial).voices)
}

fn views(takes: Takes, line: Line, voices: Voices) -> TakeList {
  TakeList {
    takes: List.filled_by(takes.list.size, position => view(takes, position, line, voices)),
  }
}
