// These tests run the real server on a simulated network, disk and clock.
import server/scenarios { TestClient, anonymous, as_user }

fn with_server(scene: fn()) {
  scenarios.run(main, settings: ["ADMIN_NAME=admin", "ADMIN_PASSWORD=admin password"], scene)
}

fn sign_up(name: Str) -> TestClient {
  as_user(name).with_login(anonymous().post("/join", "name={name}&password={name}+password", :form))
}

fn log_in(name: Str) -> TestClient {
  as_user(name)
    .with_login(anonymous().post("/login", "name={name}&password={name}+password", :form))
}

test "only an editor starts a serial" with scenarios {
  with_server(() => {
    body = `{"title":"Mji wa Siri"}`
    expect log_in("admin").post("/serials", body).text_at("title") == "Mji wa Siri"
    expect log_in("admin").post("/serials", `{"title":" "}`).status() == 400
    expect sign_up("amina").post("/serials", body).status() == 403
    expect anonymous().post("/serials", body).status() == 401
  })
}
