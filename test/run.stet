// Runs the built server on the largest serial that its limits allow: 200 actors, and 100 unreleased
// scripts of 1,000 lines and a megabyte each. It prints how long the heavy requests take.
import exec
import json { Json }
import settings
import tasks
import web

const password = "a long password"
const actor_count = 200
const episode_count = 100
const line_count = 1_000
const character_count = 100
const takes_per_line = 50

data Line is Json { id: Text, speaker: Text, language: Text, text: Text }
data Scene is Json { lines: List<Line> }
data Script is Json { title: Text, scenes: List<Scene> }

// Starts the server, and waits until it says that it's ready.
fn start() -> exec.Child {
  program = settings.program("PROGRAM") else panic("PROGRAM isn't set")
  options = exec.Start {
    output: :pipe,
    error: :inherit,
    overrides: exec.any_environment(),
    settings: [
      exec.EnvVar { name: "ADMIN_NAME", value: "admin" },
      exec.EnvVar { name: "ADMIN_PASSWORD", value: password },
    ],
  }

  :started(server) = exec.start(program, options) else panic("the server didn't start")
  if Exec.stream(server, :output)?.next() is none { panic("the server didn't start") }
  server
}

fn sign_in(path: Url, name: Str) -> web.Client {
  url = settings.url("URL") else panic("URL isn't set")
  login = json.object().put("name", name).put("password", password).finish()
  token = send(web.Client { site: web.site(url) }, "POST", path, login).at("token").text()
  web.Client { site: web.site(url), auth: web.bearer_from_secret(copy token, url) }
}

// Fails unless the reply is a 2xx.
fn send(client: web.Client, method: Literal, path: Url, body: Str = "") -> json.Tree {
  request = web.Request {
    method,
    body: if body.is_empty() { :empty } else { :bytes("application/json", body) },
  }

  reply = client.request(path, request)
  json.decode<json.Tree>(if reply.body.is_empty() { "null".bytes } else { reply.body })
}

fn timed<E>(label: Str, work: fn() fails E) fails E {
  began = Clock.monotonic()
  work()
  Console.print("{label}: {(Clock.monotonic() - began).ms()} ms")
}

fn expect_size(reply: json.Tree, field: Str, size: Int) {
  if reply.at(field).items().count() != size { panic("a list has the wrong size") }
}

fn character(number: Int) -> Text { "{"m".repeat(57)}{(number % character_count).zero_pad(3)}" }

fn line(number: Int) -> Line {
  Line { id: "{number}", speaker: character(number), language: "sw", text: "a".repeat(900) }
}

fn script(lines_per_scene: Int) -> Text {
  scenes = List.filled_by(line_count, line).chunks(lines_per_scene).map(lines => Scene { lines })
  json.encode(Script { title: "Siri", scenes })
}

fn main() {
  var server = start()
  editor = sign_in("/login", "admin")
  serial = copy send(editor, "POST", "/serials", `{"title":"Siri"}`).at("id").text()
  actors = List.filled_by(actor_count, number => sign_in("/join", "actor{number}"))
  for number in 0..actor_count {
    hire = "\{\"name\":\"actor{number}\",\"languages\":[\"sw\"]}"
    _ = send(editor, "POST", "/serials/{serial}/actors", hire)
  }

  // Nobody meets anybody, so one actor can play everyone.
  solos = script(lines_per_scene: 1)
  _ = send(editor, "PUT", "/serials/{serial}/episodes/1", solos)
  for number in 0..character_count {
    _ = send(actors[0], "PUT", "/serials/{serial}/characters/{character(number)}/actor")
  }

  timed("99 more scripts", () => {
    for episode in 2..=episode_count {
      _ = send(editor, "PUT", "/serials/{serial}/episodes/{episode}", solos)
    }
  })

  timed("1,000 takes, each accepted", () => {
    for number in 0..line_count {
      reference = number.zero_pad(500)
      report = json.object().put("line", line(number)).put("reference", reference).finish()
      _ = send(actors[0], "POST", "/serials/{serial}/episodes/1/takes", report)
      verdict = `{"verdict":"accepted"}`
      _ = send(editor, "PUT", "/serials/{serial}/episodes/1/takes/{number}/1", verdict)
    }
  })

  timed("a release", () => {
    _ = send(editor, "POST", "/serials/{serial}/episodes/1/release")
  })

  released = send(editor, "GET", "/serials/{serial}/episodes/1/playlist")
  expect_size(released, "tracks", line_count)

  timed("50,000 takes", () => {
    _ = tasks.map_index(line_count, max_tasks: 16, number => {
      for attempt in 0..takes_per_line {
        reference = attempt.zero_pad(2).repeat(250)
        report = json.object().put("line", line(number)).put("reference", reference).finish()
        _ = send(actors[0], "POST", "/serials/{serial}/episodes/2/takes", report)
      }
    })
  })

  timed("accepting their episode", () => {
    reply = send(editor, "POST", "/serials/{serial}/episodes/2/accept")
    expect_size(reply, "accepted", line_count)
    if reply.at("status").text() != "ready" { panic("the episode isn't ready") }
  })

  crowds = script(lines_per_scene: character_count)
  lead = character(character_count - 1)
  timed("a lock", () => {
    _ = send(editor, "PUT", "/serials/{serial}/characters/{lead}/lock")
  })

  var preview: json.Tree? = none
  timed("a preview of a script in which everyone meets", () => {
    preview = send(editor, "POST", "/serials/{serial}/episodes/2/preview", crowds)
  })

  timed("that script", () => {
    reply = send(editor, "PUT", "/serials/{serial}/episodes/2", crowds)
    expect_size(reply, "recast", character_count - 1)
    if preview != reply { panic("the preview was wrong") }
  })

  timed("98 more like it", () => {
    for episode in 3..=episode_count {
      _ = send(editor, "PUT", "/serials/{serial}/episodes/{episode}", crowds)
    }
  })

  timed("unlocking a part", () => {
    _ = send(editor, "DELETE", "/serials/{serial}/characters/{lead}/lock")
  })

  timed("giving up a part and claiming it", () => {
    _ = send(actors[0], "DELETE", "/serials/{serial}/characters/{lead}/actor")
    _ = send(actors[0], "PUT", "/serials/{serial}/characters/{lead}/actor")
  })

  // Stand-ins are picked by name, so the last of them has no part yet.
  spare = send(editor, "POST", "/serials/{serial}/actors", `{"name":"actor99","languages":["sw"]}`)
  choice = json.object().put("actor", spare.at("id").text()).finish()
  timed("an assignment", () => {
    _ = send(editor, "POST", "/serials/{serial}/characters/{lead}/assign", choice)
  })

  timed("every job", () => {
    jobs = send(editor, "GET", "/serials/{serial}/jobs")
    expect_size(jobs, "jobs", (episode_count - 1) * character_count)
  })

  timed("every episode", () => {
    expect_size(send(editor, "GET", "/serials/{serial}/episodes"), "episodes", episode_count)
  })

  timed("who meets whom", () => {
    expect_size(send(editor, "GET", "/serials/{serial}/characters"), "characters", character_count)
    part = send(editor, "GET", "/serials/{serial}/characters/{character(0)}")
    expect_size(part, "meets", character_count - 1)
  })

  _ = exec.stop(server, :kill, 0s)
  timed("a restart", () => { server = start() })
  if send(editor, "GET", "/serials/{serial}/episodes/1/playlist") != released {
    panic("the released episode changed")
  }

  if exec.stop(server, :term, 10s) is not :exited(0) { panic("the server didn't stop cleanly") }
}
