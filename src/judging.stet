// The route for an editor's verdict on one take.
import error
import json { Json }
import server/http { Request, Response, Staff }
import server/verbs { Verbs }
import ./recording { changes_only_takes_of, find_line, open_line, view }
import ./script { EpisodeNumber }
import ./state { database, State }
import ./takes { is_judged, Verdict }

pub fn add_routes(edit router: http.Router<Text>) {
  router.write("PUT /serials/:serial/episodes/:episode/takes/:line/:number", judge)
}

type TakeNumber = Int where it >= 1
data Judgement is Json { verdict: Verdict }

fn judge(
  editor: Staff<Text>,
  request: Request,
  serial: Str,
  episode: EpisodeNumber,
  line: Str,
  number: TakeNumber,
  judgement: Judgement,
) -> Response {
  database.write(request, editor, (state, _) => {
    position = number - 1
    save_verdict(edit state, serial, episode, line, position, judgement.verdict)
    (takes, cast) = (state.takes_of(serial, episode, line), state.cast_of(serial))
    http.json_of(200, view(takes, position, find_line(state, serial, episode, line), cast.voices))
  })
}

fn save_verdict(
  edit state: State,
  serial: Str,
  episode: Int,
  id: Str,
  position: Int,
  verdict: Verdict,
) {
  spec was = (old state).takes_of(serial, episode, id)
  claim succeeds
    == (open_line(old state, serial, episode, id) is some(line)
      and was.list.get(position) is some(one)
      and if verdict is :accepted {
        one.line == line and (old state).cast_of(serial).voices.get(line.speaker) == one.actor
      })

  claim if succeeds {
    is_judged(was, state.takes_of(serial, episode, id), position, verdict)
      and changes_only_takes_of(old state, state, (serial, episode, id))
  }

  wording = find_line(state, serial, episode, id)
  var takes = copy state.takes_of(serial, episode, id).value
  chosen = error.found(takes.list.get(position))
  if verdict is :accepted and not chosen.is_current(wording, state.cast_of(serial).voices) {
    fail error.conflict("the take is of an earlier wording or voice", code: "take_outdated")
  }

  takes.judge(position, verdict)
  state.takes.put((serial, episode, id), Frozen.of(takes))
}
