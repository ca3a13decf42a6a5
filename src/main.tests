// These tests run the real server on a simulated network, disk and clock.
import server/scenarios { TestClient, anonymous, as_user }

fn with_server(scenario: fn()) {
  scenarios.run(main, settings: ["ADMIN_NAME=admin", "ADMIN_PASSWORD=admin password"], scenario)
}

fn sign_up(name: Str) -> TestClient {
  as_user(name).with_login(anonymous().post("/join", "name={name}&password={name}+password", :form))
}

fn log_in(name: Str) -> TestClient {
  as_user(name)
    .with_login(anonymous().post("/login", "name={name}&password={name}+password", :form))
}

test "only an admin creates a tunnel" with scenarios {
  with_server(() => {
    body = `{"name":"Albula"}`
    expect anonymous().post("/tunnels", body).status() == 401
    expect sign_up("eva").post("/tunnels", body).status() == 403
    expect log_in("admin").post("/tunnels", body).text_at("name") == "Albula"
  })
}
