// These tests run the real server on a simulated network, disk and clock.
import json
import server/scenarios { TestClient, anonymous, as_user, kill, start }

fn with_server(scene: fn()) {
  scenarios.run(main, settings: ["ENGINEER_NAME=eve", "ENGINEER_PASSWORD=eve password"], scene)
}

fn log_in(name: Str) -> TestClient {
  as_user(name)
    .with_login(anonymous().post("/login", "name={name}&password={name}+password", :form))
}

// Returns the new member's id.
fn add_member(eve: TestClient, name: Str, role: Str = "lead") -> Text {
  member = json.object().put("name", name).put("password", "{name} password").put("role", role)
  eve.post("/members", member.finish()).text_at("id")
}

test "only engineers add and disable people" with scenarios {
  with_server(() => {
    eve = log_in("eve")
    (ann_id, ed_id) = (add_member(eve, "ann"), add_member(eve, "ed", "engineer"))
    (ann, ed) = (log_in("ann"), log_in("ed"))
    expect ann.post("/members", `{"name":"x","password":"x password","role":"lead"}`).status()
      == 403
    expect ann.delete("/members/{ed_id}").status() == 403
    expect ann.post("/standards", `{"config":{}}`).status() == 403
    expect ed.get("/members").int_at("members.size") == 3

    expect ed.delete("/members/{ed_id}").status() == 409
    expect ed.delete("/members/{ann_id}").status() == 204
    expect eve.delete("/members/{ed_id}").status() == 204
    expect each(ann, ed).get("/standards/1").status() == 401
  })
}

test "a lead replaces the password that an engineer gave them" with scenarios {
  with_server(() => {
    _ = add_member(log_in("eve"), "ann")
    change = `{"password":"ann password","new_password":"known only to me"}`
    expect log_in("ann").post("/password", change).status() == 200
    expect anonymous().post("/login", "name=ann&password=ann+password", :form).status() == 401
    expect anonymous().post("/login", "name=ann&password=known+only+to+me", :form).status() == 200
  })
}

test "an engineer's standards are numbered, even across a crash" with scenarios {
  with_server(() => {
    eve = log_in("eve")
    expect anonymous().post("/standards", `{"config":{}}`).status() == 401
    expect eve.post("/standards", `{"config":{}}`).int_at("version") == 1
    kill()
    start([])
    expect eve.post("/standards", `{"follows":1,"config":{}}`).int_at("version") == 2
  })
}

test "a standard is checked, and reads back after a crash" with scenarios {
  with_server(() => {
    eve = log_in("eve")
    refused = eve.post("/standards", `{"config":{"menu":[{"id":"a"},{"id":"a"}]}}`)
    expect refused.status() == 400 and refused.text_at("field") == "config.menu[a]"

    expect eve.post("/standards", `{"config":{"menu":[{"id":"b"},{"id":"a"}]}}`).status() == 201
    kill()
    start([])
    expect eve.get("/standards/1").json_at("config") == `{"menu":[{"id":"b"},{"id":"a"}]}`
    expect eve.get("/standards/2").status() == 404
  })
}

test "a standard's renames have to lead from the latest standard" with scenarios {
  with_server(() => {
    eve = log_in("eve")
    expect eve.post("/standards", `{"config":{"a":1}}`).status() == 201
    expect eve.post("/standards", `{"config":{"b":1}}`).text_at("error") == "not_latest"

    misspelled = `{"follows":1,"config":{"b":1},"renames":[{"from":"A","to":"b"}]}`
    expect eve.post("/standards", misspelled).text_at("field") == "renames[0].from"
    expect eve.post("/standards", misspelled.replace("A", "a")).status() == 201
    expect eve.get("/standards/2").json_at("renames") == `[{"from":"a","to":"b"}]`
    expect eve.get("/standards").int_at("standards.size") == 2
  })
}
