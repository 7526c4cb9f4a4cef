// Scenes about replacing a password, on the real server.
import json
import tasks
import server/scenarios {
  anonymous, as_user, checkpoint, power_loss, Reply, start, TestClient, wait,
}
import ./clients { change_password, log_in, one_line_studio, Person, sign_up, Studio }
import ./main

with scenarios

const another = "another long one"

fn with_server(scene: fn()) {
  scenarios.run(main.main, settings: ["ADMIN_NAME=admin", "ADMIN_PASSWORD=admin password"], scene)
}

fn try_login(name: Str, password: Str) -> Reply {
  anonymous().post("/login", json.object().put("name", name).put("password", password).finish())
}

fn token_status(client: TestClient) -> Int { client.get("/serials").status() }

fn appoint(name: Str) -> Person {
  editor = sign_up(name)
  expect log_in("admin").client.put("/editors/{name}", "").status() == 204
  editor
}

test "a change of password ends the account's sessions, and keeps its work" {
  with_server(() => {
    (studio, amina) = one_line_studio()
    _ = studio.report(amina, 1, "l1 Bibi Hodi", "1.wav")
    (first, second, baraka) = (log_in("amina"), log_in("amina"), appoint("baraka"))
    reply = change_password(first.client, "amina password", another)
    expect reply.status() == 200 and reply.text_at("id") == amina.id
    for earlier in [amina, first, second] { expect token_status(earlier.client) == 401 }
    expect try_login("amina", "amina password").status() == 401
    login = try_login("amina", another)
    expect login.body.replace(login.text_at("token"), reply.text_at("token")) == reply.body

    jobs = as_user("amina").with_login(reply).get("{studio.path}/jobs?mine=true")
    expect jobs.text_at("jobs.0.character") == "bibi" and jobs.int_at("jobs.0.in_review") == 1
    expect token_status(baraka.client) == 200
  })
}

test "a refused change leaves the password and its sessions" {
  with_server(() => {
    amina = sign_up("amina").client
    wrong = change_password(amina, "not my password", another)
    expect wrong.status() == 403 and wrong.text_at("error") == "bad_password"
    expect change_password(amina, "", another).status() == 403
    expect change_password(amina, "amina password", "abc").status() == 400
    expect amina.post("/password", `{"new_password":"another long one"}`).status() == 400
    expect change_password(anonymous(), "amina password", another).status() == 401
    expect token_status(amina) == 200 and try_login("amina", "amina password").status() == 200
  })
}

// Each is a name and a password that `POST /join` refuses for it.
const refused_logins: List<(Text, Text)> = [
  ("empty", ""),
  ("short", "ũũũũũũũ"),
  ("long", "x".repeat(4_097)),
  ("common", "iloveyou"),
  ("wanjiru1", "wanjiru1"),
  ("wanjiru2", " WANJIRU2\u{a0}"),
  ("wanjikũ3", "Wanjiku\u{303}3"),
  ("straße44", "STRASSE44"),
  ("İbrahim5", "ibrahım5"),
]

test "a new password is refused if signing up with it would be" {
  with_server(() => {
    for (name, password) in refused_logins {
      login = json.object().put("name", name).put("password", password).finish()
      expect anonymous().post("/join", login).status() == 400
      client = sign_up(name).client
      expect change_password(client, "{name} password", password).status() == 400
      expect token_status(client) == 200 and try_login(name, "{name} password").status() == 200
    }
  })
}

// How many seconds five wrong guesses take.
fn time_guesses(guess: fn() -> Reply) -> Int {
  began = checkpoint().at
  for _ in 0..5 { expect guess().text_at("error") == "bad_password" }
  (checkpoint().at - began) / 1_000
}

test "guesses at the old password are slowed, as they are at login" {
  with_server(() => {
    amina = sign_up("amina").client
    for seconds in [0, 7] {
      expect time_guesses(() => try_login("amina", "a guess")) == seconds
    }

    for seconds in [0, 7] {
      expect time_guesses(() => change_password(amina, "a guess", another)) == seconds
    }

    expect change_password(amina, "a guess", another).status() == 429
    wait(30s)
    expect change_password(amina, "amina password", another).status() == 200
  })
}

test "of two changes that race, only the one that succeeds sets the password" {
  with_server(() => {
    sessions = [sign_up("amina").client, log_in("amina").client]
    replies = simulate(only: [], () => {
      tasks.map_index(2, i => change_password(sessions[i], "amina password", "{another} {i}"))
    })

    expect replies.count(reply => reply.status() == 200) == 1
    for i, reply in replies {
      expect (try_login("amina", "{another} {i}").status() == 200) == (reply.status() == 200)
      expect token_status(sessions[i]) == 401
    }
  })
}

test "the admin's new password outlasts a restart with the first ADMIN_PASSWORD" {
  with_server(() => {
    (admin, _) = (log_in("admin").client, sign_up("baraka"))
    expect change_password(admin, "admin password", another).status() == 200
    power_loss()
    start([])
    expect try_login("admin", "admin password").status() == 401 and token_status(admin) == 401
    renewed = as_user("admin").with_login(try_login("admin", another))
    expect renewed.put("/editors/baraka", "").status() == 204
  })
}
