// These tests run the real server on a simulated network, disk and clock.
import server/scenarios { TestClient, anonymous, as_user }

fn with_server(scenario: fn()) { scenarios.run(main, scenario) }

fn sign_up(name: Str) -> TestClient {
  as_user(name).with_login(anonymous().post("/join", "name={name}&password={name}+password", :form))
}

test "someone who is signed in can found a club" with scenarios {
  with_server(() => {
    ann = sign_up("ann")
    expect ann.post("/clubs", `{"name":"Hilltop"}`).text_at("name") == "Hilltop"
    expect ann.post("/clubs", `{"name":" "}`).status() == 400
    expect anonymous().post("/clubs", `{"name":"Hilltop"}`).status() == 401
  })
}
