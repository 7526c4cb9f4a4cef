// The route that accepts an episode's takes in one call.
import error
import json { Json }
import url
import server/http { Request, Response, Staff }
import server/verbs { Verbs }
import ./readiness { has_status, Status, status_of_draft }
import ./script { EpisodeNumber, Line }
import ./spelling { name_in_request }
import ./state { database, State }
import ./takes { is_judged, keeps_takes_and_rejections }

pub fn add_routes(edit router: http.Router<Text>) {
  // With 50 takes of every line, the largest episode takes about half a second.
  router.with(http.Options { cpu: 5s }, group => {
    group.write("POST /serials/:serial/episodes/:episode/accept", accept)
  })
}

// An empty name mustn't be read as none, which would accept everyone's takes. It isn't a `Speaker`,
// since any name without a line gets 404, and only after the episode's own refusals.
data Whose { character: Text? }
Whose is http.Query { null_is_none = false }

data NoFields is Json {}

data AcceptedTake is Json { line: Text, number: Int }
data Acceptance is Json { episode: Int, accepted: List<AcceptedTake>, status: Status }

fn accept(
  editor: Staff<Text>,
  request: Request,
  serial: Str,
  episode: EpisodeNumber,
  whose: Whose,
  body: http.Body,
  body_as_json: http.Later<NoFields>,
) -> Response {
  refuse_stray_input(request, body, body_as_json)
  database.write(request, editor, (state, _) => {
    http.json_of(200, save_acceptance(edit state, serial, episode, whose.character))
  })
}

// The query may have only `character`, and the body has to be empty or `{}`. A character who's
// named in any other way would be ignored, and everyone's takes accepted.
//
// No one input reads JSON that may be left out, so the bytes say whether to read it. Decoding them
// here would give other codes and messages than the library's, which every other route has.
fn refuse_stray_input(request: Request, body: http.Body, body_as_json: http.Later<NoFields>) {
  if not body.bytes.is_empty() { _ = body_as_json.read() }

  (_, query) = request.target().cut('?')
  if url.parse_query(query else "").any(param => param.name != "character") {
    fail error.bad_request("the query may only have `character`")
  }
}

fn save_acceptance(edit state: State, serial: Str, episode: Int, character: Text?) -> Acceptance {
  spec named = lines_named(old state, serial, episode, character)
  claim succeeds
    == ((old state).releases.row((serial, episode)) is none
      and (old state).drafts.row((serial, episode)) is not none
      and (character is none or named.size > 0))
  claim if fails { identical(state, old state) }
  claim changes_only_verdicts_of(old state, state, serial, episode, named)
  claim if succeeds {
    result.episode == episode and has_status(state, serial, episode, result.status)
  }

  // No script that's submitted repeats an id, by the claim on `CheckedScript.to_script`.
  claim if succeeds and named.all_distinct(line => line.id) {
    (every line in named { is_settled(old state, state, serial, episode, line) })
      and result.accepted == due_takes(old state, serial, episode, named)
  }

  lines = find_lines(state, serial, episode, character)
  accepted = accept_lines(edit state, serial, episode, lines)
  Acceptance { episode, accepted, status: status_of_draft(state, serial, episode) }
}

// The character's lines, or everyone's if none is named.
fn find_lines(state: State, serial: Str, episode: Int, character: Text?) -> List<Line> {
  lines = state.draft(serial, episode).lines()
  typed = character else return lines
  name = name_in_request(state.cast_of(serial), typed)
  own = lines.filter(line => line.speaker == name)
  if own.is_empty() {
    fail error.not_found("the character has no line in this episode")
  }

  own
}

fn accept_lines(edit state: State, serial: Str, episode: Int, lines: [Line]) -> List<AcceptedTake> {
  spec was = old state
  spec has_distinct_ids = lines.all_distinct(line => line.id)
  claim changes_only_verdicts_of(was, state, serial, episode, lines)
  claim if has_distinct_ids {
    (every line in lines { is_settled(was, state, serial, episode, line) })
      and result == due_takes(was, serial, episode, lines)
  }

  cast = state.cast_of(serial)
  var accepted = List<AcceptedTake>()
  for at, line in lines {
    invariant changes_only_verdicts_of(was, state, serial, episode, lines[..at])
    invariant if has_distinct_ids {
      every done in lines[..at] { is_settled(was, state, serial, episode, done) }
    }

    invariant if has_distinct_ids { accepted == due_takes(was, serial, episode, lines[..at]) }

    saved = state.takes_of(serial, episode, line.id)
    position = saved.to_accept(line, cast.voices) else continue
    var takes = copy saved.value
    takes.judge(position, :accepted)
    state.takes.put((serial, episode, line.id), Frozen.of(takes))
    accepted.push(AcceptedTake { line: line.id, number: position + 1 })
  }

  accepted
}

spec fn lines_named(state: State, serial: Text, episode: Int, character: Text?) -> [Line] {
  script = state.drafts.row((serial, episode)) else return []
  lines = script.scenes.flat_map(scene => scene.lines)
  typed = character else return lines
  name = name_in_request(state.cast_of(serial), typed)
  lines.filter(line => line.speaker == name)
}

spec fn changes_only_verdicts_of(
  was: State,
  now: State,
  serial: Text,
  episode: Int,
  lines: [Line],
) -> Bool {
  identical(now, State { ..was, takes: now.takes }) and every key: (Text, Int, Text) {
    identical(now.takes.row(key), was.takes.row(key))
      or ((any line in lines { key == (serial, episode, line.id) })
        and was.takes.row(key) is some(earlier)
        and now.takes.row(key) is some(later)
        and keeps_takes_and_rejections(earlier, later))
  }
}

spec fn due_take(state: State, serial: Text, episode: Int, line: Line) -> AcceptedTake? {
  takes = try state.takes.row((serial, episode, line.id))
  position = try takes.to_accept(line, state.cast_of(serial).voices)
  AcceptedTake { line: line.id, number: position + 1 }
}

spec fn due_takes(state: State, serial: Text, episode: Int, lines: [Line]) -> [AcceptedTake] {
  lines.filter_map(line => due_take(state, serial, episode, line))
}

// The line's due take has been accepted, or it had none and its takes are as they were.
spec fn is_settled(was: State, now: State, serial: Text, episode: Int, line: Line) -> Bool {
  key = (serial, episode, line.id)
  if due_take(was, serial, episode, line) is some(due) {
    was.takes.row(key) is some(earlier)
      and now.takes.row(key) is some(later)
      and is_judged(earlier, later, due.number - 1, :accepted)
  } else {
    identical(now.takes.row(key), was.takes.row(key))
  }
}
