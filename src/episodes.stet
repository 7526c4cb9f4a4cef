// The routes for episodes' scripts.
import error
import json { Json }
import server/http { Request, Response, SignedIn, Staff }
import server/verbs { Verbs }
import ./access
import ./cast { LockedPartsMeet }
import ./readiness
import ./recasting { Recast }
import ./refusals
import ./script { CheckedScript, EpisodeNumber, Script, ScriptError, SentScript }
import ./spelling
import ./state { database, State }

pub fn add_routes(edit router: http.Router<Text>) {
  // A recast in the largest serial takes about half a second.
  router.with(http.Options { max_body: 1 << 20, cpu: 5s }, group => {
    group.with_errors(refusals.send_names, scripts => {
      scripts.write("PUT /serials/:serial/episodes/:episode", submit)
      scripts.write("POST /serials/:serial/episodes/:episode/preview", preview)
    })
  })

  router.read("GET /serials/:serial/episodes/:episode", show)
  router.write("DELETE /serials/:serial/episodes/:episode", withdraw)
}

data Submitted is Json { episode: Int, recast: List<Recast>, no_longer_ready: List<Int> }

fn submit(
  editor: Staff<Text>,
  request: Request,
  serial: Str,
  episode: EpisodeNumber,
  take sent: SentScript,
) -> Response {
  checked = sent.checked() catch problem { fail refusal(problem) }
  database.write(request, editor, (state, _) => {
    is_new = not state.drafts.has((serial, episode))
    http.json_of(if is_new { 201 } else { 200 }, save(edit state, serial, episode, checked))
  })
}

fn preview(
  editor: Staff<Text>,
  request: Request,
  serial: Str,
  episode: EpisodeNumber,
  take sent: SentScript,
) -> Response {
  checked = sent.checked() catch problem { fail refusal(problem) }
  database.write(request, editor, (state, tx) => {
    // Unlike a rollback or a read, a dry run is held to the rules that have the serial's limits.
    tx.dry_run()
    http.json_of(200, save(edit state, serial, episode, checked))
  })
}

fn save(edit state: State, serial: Str, episode: Int, checked: CheckedScript) -> Submitted {
  claim if succeeds {
    readiness.lists_set_back(result.no_longer_ready, old state, state, serial)
  }

  _ = error.found(state.serials.get(serial))
  state.check_unreleased(serial, episode)
  script = checked.to_script(spelling.names_in_script(state, serial, checked.plain_names))
  before = copy state
  recast = recasting.save_script(edit state, serial, episode, script) catch pair {
    fail locked_parts_meet(pair)
  }

  Submitted { episode, recast, no_longer_ready: readiness.no_longer_ready(before, state, serial) }
}

fn locked_parts_meet(pair: LockedPartsMeet) -> error.Error {
  refusals.naming(
    error.conflict("two locked parts of one actor meet", code: "locked_parts_meet"),
    `{pair} are locked to one actor, and can't share a scene`,
    pair.one,
    pair.other,
  )
}

fn refusal(problem: ScriptError) -> error.Error {
  match problem {
    :too_many_lines => error.bad_request("a script has at most 1,000 lines", code: "too_many_lines")
    :too_many_characters =>
      error.bad_request("a script has at most 100 characters", code: "too_many_characters")
    :repeated_line_id => error.bad_request("two lines have the same id", code: "repeated_line_id")
  }
}

fn show(caller: SignedIn<Text>, request: Request, serial: Str, episode: EpisodeNumber) -> Script {
  database.read(request, state => show_reply(state, caller, serial, episode))
}

pub fn show_reply(state: State, caller: SignedIn<Text>, serial: Str, episode: Int) -> Script {
  _ = access.enter(state, caller, serial)
  if state.releases.get((serial, episode)) is some(release) { return release.script() }
  state.draft(serial, episode).value
}

fn withdraw(
  editor: Staff<Text>,
  request: Request,
  serial: Str,
  episode: EpisodeNumber,
) -> Response {
  database.write(request, editor, (state, _) => {
    _ = state.draft(serial, episode)
    state.remove_draft(serial, episode)
    state.edit_cast(serial, cast => cast.remove_scenes(episode))
    http.empty(204)
  })
}
