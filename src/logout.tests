// Scenes about logging out.
import tasks
import server/scenarios { anonymous, checkpoint, kill, power_loss, Reply, start, TestClient, wait }
import ./clients { appoint, change_password, log_in, sign_up, token_status, try_login }
import ./fixtures { one_line_studio, serial_rows, with_server, with_troupe }

with scenarios

test "logging out ends just that session, for good" {
  with_troupe(troupe => {
    sessions = [troupe.amina.client, log_in("amina").client]
    expect sessions[0].post("/logout", "").status() == 204
    expect sessions.map(token_status) == [401, 200]
    kill()
    start([])
    expect sessions.map(token_status) == [401, 200]
    expect anonymous().get("/healthz").status() == 200
  })
}

fn log_out_everywhere(client: TestClient) -> Reply { client.post("/logout/all", "") }

fn use_up_guesses(thief: TestClient) {
  for _ in 0..10 { _ = change_password(thief, "a guess", "another long one") }
  expect change_password(thief, "a guess", "another long one").status() == 429
}

test "a stolen token that has used up the account's guesses can still be shut out" {
  with_server(() => {
    (thief, admin, amina) =
      (log_in("admin").client, log_in("admin").client, sign_up("amina").client)
    use_up_guesses(thief)
    expect log_out_everywhere(admin).status() == 204
    expect token_status(thief) == 401 and token_status(admin) == 401
    power_loss()
    start([])
    expect [thief, admin, amina].map(token_status) == [401, 401, 200]

    renewed = log_in("admin").client
    expect log_out_everywhere(amina).status() == 204
    expect token_status(amina) == 401 and token_status(renewed) == 200
    expect log_out_everywhere(anonymous()).status() == 401
  })
}

test "a thief who keeps guessing doesn't delay logging out, and then the password can be changed" {
  with_server(() => {
    (thief, admin) = (log_in("admin").client, log_in("admin").client)
    _ = tasks.map_index(21, i => {
      if i < 20 {
        for _ in 0..5 {
          _ = change_password(thief, "a guess", "another long one")
          wait(1s)
        }
      } else {
        wait(2s)
        began = checkpoint().at
        expect log_out_everywhere(admin).status() == 204 and checkpoint().at - began < 500
      }
    })

    wait(30s)
    expect change_password(thief, "a guess", "another long one").status() == 401
    expect change_password(log_in("admin").client, "admin password", "another long one").status()
      == 200
  })
}

const account_names: List<Text> = ["admin", "baraka", "amina"]

type AccountNumber = Int where 0 <= it < 3
type SessionStep = log_in(AccountNumber) | log_out(session: u8, reuses_key: Bool) | restart
type SessionSteps = List<SessionStep> where it.size <= 12

test "a token gets in until its own account logs out everywhere" (steps: SessionSteps) {
  set_time_limit(120s)
  with_server(() => {
    (studio, amina) = one_line_studio()
    var sessions = [studio.editor, appoint("baraka").client, amina.client].map(one => (one, true))
    rows = serial_rows()
    for step in steps {
      match step {
        :log_in(number) => sessions.push((log_in(account_names[number]).client, true))
        :log_out(session, reuses_key) => {
          (client, is_live) = copy sessions[Int(session) % sessions.size]
          caller = if reuses_key { client.with_header("idempotency-key", "k") } else { client }
          expect log_out_everywhere(caller).status() == if is_live { 204 } else { 401 }
          for edit other in sessions {
            if is_live and other.0.name == client.name { other.1 = false }
          }
        }
        :restart => {
          power_loss()
          start([])
        }
      }

      for (client, is_live) in sessions {
        expect token_status(client) == if is_live { 200 } else { 401 }
      }
    }

    for name in account_names { expect try_login(name, "{name} password").status() == 200 }
    expect serial_rows() == rows
  })
}

test "logging out everywhere works even under an idempotency key that's been used" {
  with_server(() => {
    thief = log_in("admin").client.with_header("idempotency-key", "k")
    expect thief.post("/serials", `{"title":"Siri"}`).status() == 201
    for _ in 0..2 {
      admin = log_in("admin").client.with_header("idempotency-key", "k")
      expect log_out_everywhere(admin).status() == 204
      expect token_status(admin) == 401 and token_status(thief) == 401
    }
  })
}

test "of logging out everywhere and a thief's change of password, just one succeeds" {
  with_server(() => {
    (amina, thief) = (sign_up("amina").client, log_in("amina").client)
    statuses = simulate(only: [], () => tasks.map_index(2, i => {
      if i == 0 {
        log_out_everywhere(amina).status()
      } else {
        change_password(thief, "amina password", "another long one").status()
      }
    }))

    expect statuses == [204, 401] or statuses == [401, 200]
    expect (try_login("amina", "amina password").status() == 200) == (statuses[0] == 204)
  })
}

test "whatever fails, an account's tokens all end or none does, and all if that was acknowledged" {
  with_server(() => {
    sessions = [sign_up("amina").client, log_in("amina").client]
    reply = simulate(() => log_out_everywhere(sessions[0]))
    statuses = sessions.map(token_status)
    expect statuses == [401, 401] or (statuses == [200, 200] and reply.end is not :status(204))
  })
}
