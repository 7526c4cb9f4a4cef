// The routes for reporting and judging takes.
import error
import json { Json }
import server/http { Created, Reply, Request, Response, SignedIn, Staff }
import server/verbs { Verbs }
import ./access
import ./cast { Voices }
import ./names { ActorId, Reference }
import ./script { EpisodeNumber, Line, SentLine }
import ./state { database, State }
import ./takes { Takes, Verdict }

pub fn add_routes(edit router: http.Router<Text>) {
  router.write("POST /serials/:serial/episodes/:episode/takes", report)
  router.read("GET /serials/:serial/episodes/:episode/takes/:line", list)
  router.write("PUT /serials/:serial/episodes/:episode/takes/:line/:number", judge)
}

data TakeView is Json {
  number: Int,
  line: Line,
  actor: ActorId,
  reference: Text,
  verdict: Verdict,
  is_current: Bool,
}

fn view(takes: Takes, position: Size, line: Line, voices: Voices) -> TakeView {
  one = takes.list[position]
  TakeView {
    number: position + 1,
    line: one.line,
    actor: one.actor,
    reference: one.reference,
    verdict: one.verdict,
    is_current: one.is_current(line, voices),
  }
}

fn find_line(state: State, serial: Str, episode: Int, id: Str) -> Line {
  error.found(state.draft(serial, episode).line(id))
}

// The actor sends back the line that they read, since an editor may have changed it meanwhile.
data NewTake is Json { line: SentLine, reference: Reference }

fn report(
  caller: SignedIn<Text>,
  request: Request,
  serial: Str,
  episode: EpisodeNumber,
  new: NewTake,
) -> Response {
  database.write(request, caller, (state, tx) => {
    _ = access.enter(state, caller, serial)
    line = find_line(state, serial, episode, new.line.id)
    access.check_plays(state, serial, tx.user_id, line.speaker)
    if new.line.to_line() != line {
      fail error.conflict("the script has other wording for this line", code: "wording_changed")
    }

    var takes = copy state.takes_of(serial, episode, line.id).value
    position = takes.report(line, tx.user_id, new.reference) catch _ {
      fail error.conflict("a line has at most 50 takes", code: "too_many_takes")
    }

    state.takes.put((serial, episode, line.id), Frozen.of(takes))
    Created(view(takes, position, line, state.cast_of(serial).voices)).respond()
  })
}

data TakeList is Json { takes: List<TakeView> }

fn list(
  caller: SignedIn<Text>,
  request: Request,
  serial: Str,
  episode: EpisodeNumber,
  line: Str,
) -> TakeList {
  database.read(request, state => {
    _ = access.enter(state, caller, serial)
    wording = find_line(state, serial, episode, line)
    (takes, cast) = (state.takes_of(serial, episode, line), state.cast_of(serial))
    TakeList {
      takes: List.filled_by(
        takes.list.size,
        position => view(takes, position, wording, cast.voices),
      ),
    }
  })
}

type TakeNumber = Int where it >= 1
data Judgement is Json { verdict: Verdict }

fn judge(
  editor: Staff<Text>,
  request: Request,
  serial: Str,
  episode: EpisodeNumber,
  line: Str,
  number: TakeNumber,
  judgement: Judgement,
) -> Response {
  database.write(request, editor, (state, _) => {
    wording = find_line(state, serial, episode, line)
    cast = state.cast_of(serial)
    var takes = copy state.takes_of(serial, episode, line).value
    position = number - 1
    is_current = error.found(takes.list.get(position)).is_current(wording, cast.voices)
    if judgement.verdict is :accepted and not is_current {
      fail error.conflict("the take is of an earlier wording or voice", code: "take_outdated")
    }

    takes.judge(position, judgement.verdict)
    state.takes.put((serial, episode, line), Frozen.of(takes))
    http.json_of(200, view(takes, position, wording, cast.voices))
  })
}
