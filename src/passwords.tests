// Scenes about replacing a password.
import json
import tasks
import server/scenarios { anonymous, as_user, checkpoint, power_loss, Reply, start, wait }
import ./clients {
  appoint, change_password, log_in, reset_password, sign_up, token_status, try_login,
}
import ./fixtures { one_line_studio, serial_rows, with_server }

with scenarios

const another = "another long one"

test "a change of password ends the account's sessions, and keeps its work" {
  with_server(() => {
    (studio, amina) = one_line_studio()
    _ = studio.report(amina, 1, "l1 Bibi Hodi", "1.wav")
    (first, second, baraka) = (log_in("amina"), log_in("amina"), appoint("baraka"))
    reply = change_password(first.client, "amina password", another)
    expect reply.status() == 200 and reply.text_at("id") == amina.id
    for earlier in [amina, first, second] { expect token_status(earlier.client) == 401 }
    expect try_login("amina", "amina password").status() == 401
    login = try_login("amina", another)
    expect login.body.replace(login.text_at("token"), reply.text_at("token")) == reply.body

    jobs = as_user("amina").with_login(reply).get("{studio.path}/jobs?mine=true")
    expect jobs.text_at("jobs.0.character") == "bibi" and jobs.int_at("jobs.0.in_review") == 1
    expect token_status(baraka.client) == 200
  })
}

test "a refused change leaves the password and its sessions" {
  with_server(() => {
    amina = sign_up("amina").client
    wrong = change_password(amina, "not my password", another)
    expect wrong.status() == 403 and wrong.text_at("error") == "bad_password"
    expect change_password(amina, "", another).status() == 403
    expect change_password(amina, "amina password", "abc").status() == 400
    expect amina.post("/password", `{"new_password":"another long one"}`).status() == 400
    expect change_password(anonymous(), "amina password", another).status() == 401
    expect token_status(amina) == 200 and try_login("amina", "amina password").status() == 200
  })
}

// Each is a name and a password that `POST /join` refuses for it.
const refused_logins: List<(Text, Text)> = [
  ("empty", ""),
  ("short", "ũũũũũũũ"),
  ("long", "x".repeat(4_097)),
  ("common", "iloveyou"),
  ("wanjiru1", "wanjiru1"),
  ("wanjiru2", " WANJIRU2\u{a0}"),
  ("wanjikũ3", "Wanjiku\u{303}3"),
  ("straße44", "STRASSE44"),
  ("İbrahim5", "ibrahım5"),
]

test "a new password is refused if signing up with it would be" {
  with_server(() => {
    for (name, password) in refused_logins {
      login = json.object().put("name", name).put("password", password).finish()
      expect anonymous().post("/join", login).status() == 400
      client = sign_up(name).client
      expect change_password(client, "{name} password", password).status() == 400
      expect reset_password(log_in("admin").client, name, password).status() == 400
      expect token_status(client) == 200 and try_login(name, "{name} password").status() == 200
    }
  })
}

test "an odd password that signing up takes is accepted too" {
  with_server(() => {
    admin = log_in("admin").client
    for i, password in ["ũũũũũũũũ", "x".repeat(4_096), " with\u{0}a nul ", "Wanjiku\u{303}'s"] {
      name = "actor{i}"
      login = json.object().put("name", name).put("password", password).finish()
      client = as_user(name).with_login(anonymous().post("/join", login))
      expect change_password(client, password, password).status() == 200
      expect try_login(name, password).status() == 200
      expect reset_password(admin, name, password).status() == 204
      expect try_login(name, password).status() == 200
    }
  })
}

// How many seconds five wrong guesses take.
fn time_guesses(guess: fn() -> Reply) -> Int {
  began = checkpoint().at
  for _ in 0..5 { expect guess().text_at("error") == "bad_password" }
  (checkpoint().at - began) / 1_000
}

test "guesses at the old password are slowed, as they are at login" {
  with_server(() => {
    amina = sign_up("amina").client
    for seconds in [0, 7] {
      expect time_guesses(() => try_login("amina", "a guess")) == seconds
    }

    for seconds in [0, 7] {
      expect time_guesses(() => change_password(amina, "a guess", another)) == seconds
    }

    expect change_password(amina, "a guess", another).status() == 429
    wait(30s)
    expect change_password(amina, "amina password", another).status() == 200
  })
}

test "of two changes that race, only the one that succeeds sets the password" {
  with_server(() => {
    sessions = [sign_up("amina").client, log_in("amina").client]
    replies = simulate(only: [], () => {
      tasks.map_index(2, i => change_password(sessions[i], "amina password", "{another} {i}"))
    })

    expect replies.count(reply => reply.status() == 200) == 1
    for i, reply in replies {
      expect (try_login("amina", "{another} {i}").status() == 200) == (reply.status() == 200)
      expect token_status(sessions[i]) == 401
    }
  })
}

test "the admin's new password outlasts a restart with the first ADMIN_PASSWORD" {
  with_server(() => {
    (admin, _) = (log_in("admin").client, sign_up("baraka"))
    expect change_password(admin, "admin password", another).status() == 200
    power_loss()
    start([])
    expect try_login("admin", "admin password").status() == 401 and token_status(admin) == 401
    renewed = as_user("admin").with_login(try_login("admin", another))
    expect renewed.put("/editors/baraka", "").status() == 204
  })
}

test "the admin sets the password of an actor or an editor, who keeps their parts and role" {
  with_server(() => {
    (studio, amina) = one_line_studio()
    admin = studio.editor
    for person in [amina, appoint("baraka"), sign_up("juma@example.com")] {
      name = person.client.name
      expect reset_password(admin, name, another).status() == 204
      expect token_status(person.client) == 401
      expect try_login(name, "{name} password").status() == 401
      expect try_login(name, another).text_at("id") == person.id
    }

    expect studio.actor_of("bibi") == amina.id
    baraka = as_user("baraka").with_login(try_login("baraka", another))
    expect baraka.post("/serials", `{"title":"Siri"}`).status() == 201
  })
}

test "only an admin sets a password, and never an admin's" {
  with_server(() => {
    (admin, amina) = (log_in("admin").client, sign_up("amina").client)
    baraka = appoint("baraka").client
    for name in ["amina", "baraka", "admin", "nobody"] {
      expect reset_password(anonymous(), name, another).status() == 401
      for caller in [amina, baraka] {
        refusal = reset_password(caller, name, another)
        expect refusal.status() == 403
          and refusal.body == reset_password(caller, "nobody", "abc").body
        expect caller.put("/accounts/{name}/password", "").status() == 403
      }
    }

    expect reset_password(admin, "nobody", another).status() == 404
    for name in ["admin", "ADMIN"] { expect reset_password(admin, name, another).status() == 403 }
    for client in [admin, amina, baraka] {
      expect token_status(client) == 200
      expect try_login(client.name, "{client.name} password").status() == 200
    }
  })
}

test "a new ADMIN_NAME starts a second admin, and neither can shut out the other" {
  with_server(() => {
    first = log_in("admin").client
    power_loss()
    start(["ADMIN_NAME=deputy", "ADMIN_PASSWORD=deputy password"])
    for (caller, other) in [(first, "deputy"), (log_in("deputy").client, "admin")] {
      expect reset_password(caller, "nobody", another).status() == 404
      expect reset_password(caller, other, another).status() == 403
      expect caller.delete("/editors/{other}").status() == 403
    }
  })
}

test "a thief who races the admin's reset is left with no way in" {
  with_server(() => {
    (admin, thief) = (log_in("admin").client, sign_up("amina").client)
    replies = simulate(only: [], () => tasks.map_index(3, i => match i {
      0 => reset_password(admin, "amina", another)
      1 => try_login("amina", "amina password")
      else => change_password(thief, "amina password", "the thief's own")
    }))

    expect replies[0].status() == 204 and token_status(thief) == 401
    for reply in replies.filter(one => one.status() == 200) {
      expect token_status(as_user("thief").with_login(reply)) == 401
    }

    expect ["amina password", "the thief's own", another].map(
      one => try_login("amina", one).status()
    ) == [401, 401, 200]
  })
}

test "a reset that's retried under its idempotency key doesn't undo a later change" {
  with_server(() => {
    admin = log_in("admin").client.with_header("idempotency-key", "k")
    _ = sign_up("amina")
    expect reset_password(admin, "amina", another).status() == 204
    amina = as_user("amina").with_login(try_login("amina", another))
    expect change_password(amina, another, "her own choice").status() == 200
    expect reset_password(admin, "amina", another).text_at("error") == "already_done"
    expect try_login("amina", "her own choice").status() == 200
  })
}

test "whatever fails, a password and its sessions go together, and an acknowledged change is kept" {
  with_server(() => {
    admin = log_in("admin").client
    people = [sign_up("amina").client, sign_up("baraka").client]
    replies = simulate(() => tasks.map_index(2, i => {
      if i == 0 {
        change_password(people[0], "amina password", another)
      } else {
        reset_password(admin, "baraka", another)
      }
    }))

    for i, client in people {
      is_changed = try_login(client.name, another).status() == 200
      if replies[i].end is :status(200 | 204) { expect is_changed }
      old_status = if is_changed { 401 } else { 200 }
      expect try_login(client.name, "{client.name} password").status() == old_status
      expect token_status(client) == old_status
    }
  })
}

test "a new password changes no row of any serial" {
  with_server(() => {
    (studio, amina) = one_line_studio()
    _ = studio.submit(2, "l1 Bibi Hodi")
    for episode in 1..=2 { studio.record(amina, episode, "l1 Bibi Hodi") }
    _ = studio.release(1)
    before = serial_rows()
    expect Set.of(before.map(row => row.table)).size == 6

    expect change_password(amina.client, "amina password", another).status() == 200
    expect serial_rows() == before
    expect reset_password(studio.editor, "amina", "yet another one").status() == 204
    expect serial_rows() == before
  })
}
