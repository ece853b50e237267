// Submitting, checking and withdrawing standards.
import server/scenarios { anonymous }
import ../main { with_server }
import ./office { color_to_brand, Office, second_standard, set_up_sites }
import ./requests { approve, commit, customize, log_in, preview, restart, reverse_wave, submit }

test "an engineer's standards are numbered, even across a crash" with scenarios {
  with_server(() => {
    eve = log_in("eve")
    expect anonymous().post("/standards", `{"config":{}}`).status() == 401
    expect eve.post("/standards", `{"config":{}}`).int_at("version") == 1
    restart()
    expect eve.post("/standards", `{"follows":1,"config":{}}`).int_at("version") == 2
  })
}

test "a standard is checked, and reads back after a crash" with scenarios {
  with_server(() => {
    eve = log_in("eve")
    refused = eve.post("/standards", `{"config":{"menu":[{"id":"a"},{"id":"a"}]}}`)
    expect refused.status() == 400 and refused.text_at("field") == "config.menu[a]"

    expect eve.post("/standards", `{"config":{"menu":[{"id":"b"},{"id":"a"}]}}`).status() == 201
    restart()
    expect eve.get("/standards/1").json_at("config") == `{"menu":[{"id":"b"},{"id":"a"}]}`
    expect eve.get("/standards/2").status() == 404
  })
}

test "a standard's renames have to lead from the latest standard" with scenarios {
  with_server(() => {
    eve = log_in("eve")
    expect eve.post("/standards", `{"config":{"a":1}}`).status() == 201
    expect eve.post("/standards", `{"config":{"b":1}}`).text_at("error") == "not_latest"

    misspelled = `{"follows":1,"config":{"b":1},"renames":[{"from":"A","to":"b"}]}`
    expect eve.post("/standards", misspelled).text_at("field") == "renames[0].from"
    expect eve.post("/standards", misspelled.replace("A", "a")).status() == 201
    expect eve.get("/standards/2").json_at("renames") == `[{"from":"a","to":"b"}]`
    expect eve.get("/standards").int_at("standards.size") == 2
  })
}

test "a standard that forgot a rename is withdrawn and submitted again" with scenarios {
  with_server(() => {
    var office = set_up_sites()
    Office { eve, ann, .. } = copy office
    customize(ann, "acme", "blue", "red")
    expect submit(eve, 1, second_standard).status() == 201
    expect preview(ann, "acme").text_at("conflicts.0.kind") == "standard_removed"
    approve(ann, "apex")
    expect commit(eve, ["apex"]).status() == 201

    expect eve.delete("/standards/1").text_at("error") == "not_latest"
    expect eve.delete("/standards/2").text_at("error") == "in_use"
    expect reverse_wave(eve, 1).status() == 200
    expect ann.delete("/standards/2").status() == 403 and eve.delete("/standards/2").status() == 204
    expect eve.get("/rollouts/2").status() == 404

    office.submit(second_standard, color_to_brand)
    expect preview(ann, "acme", version: 3).text_at("config.brand.color") == "red"
  })
}
