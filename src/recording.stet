// The routes for reporting and judging takes.
import error
import json { Json }
import unicode
import url
import server/http { Created, Reply, Request, Response, SignedIn, Staff }
import server/verbs { Verbs }
import ./access
import ./cast { Cast, Voices }
import ./names { ActorId, Language, LineId, Reference, Speaker }
import ./readiness { has_status, Status, status_of_draft }
import ./rerecording { has_unrejected_take }
import ./script { EpisodeNumber, Line }
import ./spelling { name_in_request }
import ./state { database, State }
import ./takes { is_judged, is_reported, keeps_takes_and_rejections, Takes, Verdict }

pub fn add_routes(edit router: http.Router<Text>) {
  router.write("POST /serials/:serial/episodes/:episode/takes", report)
  router.read("GET /serials/:serial/episodes/:episode/takes/:line", list)
  router.write("PUT /serials/:serial/episodes/:episode/takes/:line/:number", judge)

  // With 50 takes of every line, the largest episode takes about half a second.
  router.with(http.Options { cpu: 5s }, group => {
    group.write("POST /serials/:serial/episodes/:episode/accept", accept)
  })
}

pub data TakeView is Json {
  number: Int,
  line: Line,
  actor: ActorId,
  reference: Text,
  verdict: Verdict,
  is_current: Bool,
}

fn view(takes: Takes, position: Size, line: Line, voices: Voices) -> TakeView {
  one = takes.list[position]
  TakeView {
    number: position + 1,
    line: one.line,
    actor: one.actor,
    reference: one.reference,
    verdict: one.verdict,
    is_current: one.is_current(line, voices),
  }
}

fn find_line(state: State, serial: Str, episode: Int, id: Str) -> Line {
  error.found(state.draft(serial, episode).line(id))
}

// This allows more than a new script does, since an old line that shows nothing can still be
// recorded. A take is only saved if its text is the script's.
type ReportedWords = Text
  where it.size <= 2_000 and not unicode.trim(it).is_empty(),
    "must be 1 to 2,000 bytes, and not blank"

pub data ReportedLine is Json {
  id: LineId,
  speaker: Speaker,
  language: Language,
  text: ReportedWords,
}

// The actor sends back the line that they read, since an editor may have changed it meanwhile.
pub data NewTake is Json { line: ReportedLine, reference: Reference }

fn report(
  caller: SignedIn<Text>,
  request: Request,
  serial: Str,
  episode: EpisodeNumber,
  new: NewTake,
) -> Response {
  database.write(request, caller, (state, tx) => {
    Created(report_reply(edit state, caller, tx.user_id, serial, episode, new)).respond()
  })
}

// `actor` is the caller's id as the change has it, which is the one that the rules test.
pub fn report_reply(
  edit state: State,
  caller: SignedIn<Text>,
  actor: ActorId,
  serial: Str,
  episode: Int,
  new: NewTake,
) -> TakeView {
  spec sent = line_read((old state).cast_of(serial), new.line)
  claim succeeds
    == (access.is_let_in(old state, caller, serial)
      and open_line(old state, serial, episode, sent.id) == sent
      and (old state).cast_of(serial).voices.get(sent.speaker) == actor
      and (old state).takes_of(serial, episode, sent.id).has_room_for(sent, actor, new.reference))
  claim if succeeds {
    is_reported(
      (old state).takes_of(serial, episode, sent.id),
      state.takes_of(serial, episode, sent.id),
      result.number - 1,
      sent,
      actor,
      new.reference,
    )
  }

  _ = access.enter(state, caller, serial)
  line = line_read(state.cast_of(serial), new.line)
  position = save_take(edit state, serial, episode, line, actor, new.reference)
  view(state.takes_of(serial, episode, line.id), position, line, state.cast_of(serial).voices)
}

fn line_read(cast: Cast, sent: ReportedLine) -> Line {
  Line {
    id: sent.id,
    speaker: name_in_request(cast, sent.speaker),
    language: sent.language,
    text: sent.text,
  }
}

// Returns the take's position among the line's.
fn save_take(
  edit state: State,
  serial: Str,
  episode: Int,
  line: Line,
  actor: ActorId,
  reference: Str,
) -> Size {
  spec was = (old state).takes_of(serial, episode, line.id)
  claim succeeds
    == (open_line(old state, serial, episode, line.id) == line
      and (old state).cast_of(serial).voices.get(line.speaker) == actor
      and was.has_room_for(line, actor, reference))
  claim if succeeds {
    is_reported(was, state.takes_of(serial, episode, line.id), result, line, actor, reference)
      and changes_only_takes_of(old state, state, (serial, episode, line.id))
  }

  // Whatever takes came before, an actor can report a line of theirs that still needs recording.
  claim if open_line(old state, serial, episode, line.id) == line
      and (old state).cast_of(serial).voices.get(line.speaker) == actor {
    succeeds or has_unrejected_take((old state).takes, (serial, episode), line, actor)
  }

  wording = find_line(state, serial, episode, line.id)
  access.check_plays(state, serial, actor, wording.speaker)
  if line != wording {
    fail error.conflict("the script has other wording for this line", code: "wording_changed")
  }

  var takes = copy state.takes_of(serial, episode, line.id).value
  position = takes.report(line, actor, reference) catch _ {
    fail error.conflict(
      "the line has 50 takes, so it has no room for a spare",
      code: "too_many_takes",
    )
  }

  state.takes.put((serial, episode, line.id), Frozen.of(takes))
  position
}

// The line with this id, if its episode has a script and isn't released.
spec fn open_line(state: State, serial: Text, episode: Int, id: Text) -> Line? {
  if state.releases.row((serial, episode)) is not none { return none }
  script = try state.drafts.row((serial, episode))
  script.line(id)
}

spec fn changes_only_takes_of(was: State, now: State, key: (Text, Int, Text)) -> Bool {
  identical(now, State { ..was, takes: now.takes }) and now.takes.differs_only_at(was.takes, key)
}

pub data TakeList is Json { takes: List<TakeView> }

fn list(
  caller: SignedIn<Text>,
  request: Request,
  serial: Str,
  episode: EpisodeNumber,
  line: Str,
) -> TakeList {
  database.read(request, state => list_reply(state, caller, serial, episode, line))
}

pub fn list_reply(
  state: State,
  caller: SignedIn<Text>,
  serial: Str,
  episode: Int,
  line: Str,
) -> TakeList {
  _ = access.enter(state, caller, serial)
  wording = find_line(state, serial, episode, line)
  views(state.takes_of(serial, episode, line), wording, state.cast_of(serial).voices)
}

fn views(takes: Takes, line: Line, voices: Voices) -> TakeList {
  TakeList {
    takes: List.filled_by(takes.list.size, position => view(takes, position, line, voices)),
  }
}

type TakeNumber = Int where it >= 1
data Judgement is Json { verdict: Verdict }

fn judge(
  editor: Staff<Text>,
  request: Request,
  serial: Str,
  episode: EpisodeNumber,
  line: Str,
  number: TakeNumber,
  judgement: Judgement,
) -> Response {
  database.write(request, editor, (state, _) => {
    position = number - 1
    save_verdict(edit state, serial, episode, line, position, judgement.verdict)
    (takes, cast) = (state.takes_of(serial, episode, line), state.cast_of(serial))
    http.json_of(200, view(takes, position, find_line(state, serial, episode, line), cast.voices))
  })
}

fn save_verdict(
  edit state: State,
  serial: Str,
  episode: Int,
  id: Str,
  position: Int,
  verdict: Verdict,
) {
  spec was = (old state).takes_of(serial, episode, id)
  claim succeeds
    == (open_line(old state, serial, episode, id) is some(line)
      and was.list.get(position) is some(one)
      and if verdict is :accepted {
        one.line == line and (old state).cast_of(serial).voices.get(line.speaker) == one.actor
      })

  claim if succeeds {
    is_judged(was, state.takes_of(serial, episode, id), position, verdict)
      and changes_only_takes_of(old state, state, (serial, episode, id))
  }

  wording = find_line(state, serial, episode, id)
  var takes = copy state.takes_of(serial, episode, id).value
  chosen = error.found(takes.list.get(position))
  if verdict is :accepted and not chosen.is_current(wording, state.cast_of(serial).voices) {
    fail error.conflict("the take is of an earlier wording or voice", code: "take_outdated")
  }

  takes.judge(position, verdict)
  state.takes.put((serial, episode, id), Frozen.of(takes))
}

// An empty name mustn't be read as none, which would accept everyone's takes. It isn't a `Speaker`,
// since any name without a line gets 404, and only after the episode's own refusals.
data Whose { character: Text? }
Whose is http.Query { null_is_none = false }

data NoFields is Json {}

data AcceptedTake is Json { line: Text, number: Int }
data Acceptance is Json { episode: Int, accepted: List<AcceptedTake>, status: Status }

fn accept(
  editor: Staff<Text>,
  request: Request,
  serial: Str,
  episode: EpisodeNumber,
  whose: Whose,
  body: http.Body,
  empty_object: http.Later<NoFields>,
) -> Response {
  // A character who's named in any other way would be ignored, and everyone's takes accepted.
  if not body.bytes.is_empty() { _ = empty_object.read() }
  if query_names(request).any(name => name != "character") {
    fail error.bad_request("the query may only have `character`")
  }

  database.write(request, editor, (state, _) => {
    http.json_of(200, save_acceptance(edit state, serial, episode, whose.character))
  })
}

fn query_names(request: Request) -> List<Text> {
  (_, query) = request.target().cut('?')
  url.parse_query(query else "").map(param => param.name)
}

fn save_acceptance(edit state: State, serial: Str, episode: Int, character: Text?) -> Acceptance {
  spec named = lines_named(old state, serial, episode, character)
  claim succeeds
    == ((old state).releases.row((serial, episode)) is none
      and (old state).drafts.row((serial, episode)) is not none
      and (character is none or named.size > 0))
  claim if fails { identical(state, old state) }
  claim changes_only_verdicts_of(old state, state, serial, episode, named)
  claim if succeeds {
    result.episode == episode and has_status(state, serial, episode, result.status)
  }

  // No script that's submitted repeats an id, by the claim on `CheckedScript.to_script`.
  claim if succeeds and named.all_distinct(line => line.id) {
    (every line in named { is_settled(old state, state, serial, episode, line) })
      and result.accepted == due_takes(old state, serial, episode, named)
  }

  lines = find_lines(state, serial, episode, character)
  accepted = accept_lines(edit state, serial, episode, lines)
  Acceptance { episode, accepted, status: status_of_draft(state, serial, episode) }
}

// The character's lines, or everyone's if none is named.
fn find_lines(state: State, serial: Str, episode: Int, character: Text?) -> List<Line> {
  lines = state.draft(serial, episode).lines()
  typed = character else return lines
  name = name_in_request(state.cast_of(serial), typed)
  own = lines.filter(line => line.speaker == name)
  if own.is_empty() {
    fail error.not_found("the character has no line in this episode")
  }

  own
}

fn accept_lines(edit state: State, serial: Str, episode: Int, lines: [Line]) -> List<AcceptedTake> {
  spec was = old state
  spec has_distinct_ids = lines.all_distinct(line => line.id)
  claim changes_only_verdicts_of(was, state, serial, episode, lines)
  claim if has_distinct_ids {
    (every line in lines { is_settled(was, state, serial, episode, line) })
      and result == due_takes(was, serial, episode, lines)
  }

  cast = state.cast_of(serial)
  var accepted = List<AcceptedTake>()
  for at, line in lines {
    invariant changes_only_verdicts_of(was, state, serial, episode, lines[..at])
    invariant if has_distinct_ids {
      every done in lines[..at] { is_settled(was, state, serial, episode, done) }
    }

    invariant if has_distinct_ids { accepted == due_takes(was, serial, episode, lines[..at]) }

    saved = state.takes_of(serial, episode, line.id)
    position = saved.to_accept(line, cast.voices) else continue
    var takes = copy saved.value
    takes.judge(position, :accepted)
    state.takes.put((serial, episode, line.id), Frozen.of(takes))
    accepted.push(AcceptedTake { line: line.id, number: position + 1 })
  }

  accepted
}

spec fn lines_named(state: State, serial: Text, episode: Int, character: Text?) -> [Line] {
  script = state.drafts.row((serial, episode)) else return []
  lines = script.scenes.flat_map(scene => scene.lines)
  typed = character else return lines
  name = name_in_request(state.cast_of(serial), typed)
  lines.filter(line => line.speaker == name)
}

spec fn changes_only_verdicts_of(
  was: State,
  now: State,
  serial: Text,
  episode: Int,
  lines: [Line],
) -> Bool {
  identical(now, State { ..was, takes: now.takes }) and every key: (Text, Int, Text) {
    identical(now.takes.row(key), was.takes.row(key))
      or ((any line in lines { key == (serial, episode, line.id) })
        and was.takes.row(key) is some(earlier)
        and now.takes.row(key) is some(later)
        and keeps_takes_and_rejections(earlier, later))
  }
}

spec fn due_take(state: State, serial: Text, episode: Int, line: Line) -> AcceptedTake? {
  takes = try state.takes.row((serial, episode, line.id))
  position = try takes.to_accept(line, state.cast_of(serial).voices)
  AcceptedTake { line: line.id, number: position + 1 }
}

spec fn due_takes(state: State, serial: Text, episode: Int, lines: [Line]) -> [AcceptedTake] {
  lines.filter_map(line => due_take(state, serial, episode, line))
}

// The line's due take has been accepted, or it had none and its takes are as they were.
spec fn is_settled(was: State, now: State, serial: Text, episode: Int, line: Line) -> Bool {
  key = (serial, episode, line.id)
  if due_take(was, serial, episode, line) is some(due) {
    was.takes.row(key) is some(earlier)
      and now.takes.row(key) is some(later)
      and is_judged(earlier, later, due.number - 1, :accepted)
  } else {
    identical(now.takes.row(key), was.takes.row(key))
  }
}
