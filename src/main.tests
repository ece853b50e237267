// These tests run the real server on a simulated network, disk and clock.
import server/scenarios { TestClient, anonymous, as_user, kill, start }

fn with_server(scene: fn()) {
  scenarios.run(main, settings: ["ENGINEER_NAME=eve", "ENGINEER_PASSWORD=eve password"], scene)
}

fn log_in(name: Str) -> TestClient {
  as_user(name)
    .with_login(anonymous().post("/login", "name={name}&password={name}+password", :form))
}

test "an engineer's standards are numbered, even across a crash" with scenarios {
  with_server(() => {
    eve = log_in("eve")
    expect anonymous().post("/standards", `{"config":{}}`).status() == 401
    expect eve.post("/standards", `{"config":{}}`).int_at("version") == 1
    kill()
    start([])
    expect eve.post("/standards", `{"config":{}}`).int_at("version") == 2
  })
}

test "a standard is checked, and reads back after a crash" with scenarios {
  with_server(() => {
    eve = log_in("eve")
    refused = eve.post("/standards", `{"config":{"menu":[{"id":"a"},{"id":"a"}]}}`)
    expect refused.status() == 400 and refused.text_at("field") == "config.menu[a]"

    expect eve.post("/standards", `{"config":{"menu":[{"id":"b"},{"id":"a"}]}}`).status() == 201
    kill()
    start([])
    expect eve.get("/standards/1").json_at("config") == `{"menu":[{"id":"b"},{"id":"a"}]}`
    expect eve.get("/standards/2").status() == 404
  })
}
