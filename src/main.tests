// These tests run the real server on a simulated network, disk and clock. The ones here are about
// the server as a whole, and src/scenes/ has the others, by subject.
import json
import server/access_test { Customer }
import server/request_search
import server/scenarios { anonymous }
import ./scenes/office { color_to_brand, first_standard, second_standard }
import ./scenes/requests {
  add_member, approve, commit, customize, edit_body, log_in, preview, reverse_wave, submit,
}

pub fn with_server(scene: fn()) {
  scenarios.run(main, settings: ["ENGINEER_NAME=eve", "ENGINEER_PASSWORD=eve password"], scene)
}

test "the health check answers without a token" with scenarios {
  with_server(() => expect anonymous().get("/healthz").status() == 200)
}

// The standards are everyone's, so they're submitted once for both customers.
fn with_standards(scene: fn()) {
  with_server(() => {
    eve = log_in("eve")
    expect submit(eve, none, first_standard).status() == 201
    expect submit(eve, 1, second_standard, color_to_brand).status() == 201
    scene()
  })
}

// Here a customer is one lead, whose sites have been through a wave and back.
fn set_up_lead(name: Str) -> Customer {
  eve = log_in("eve")
  id = add_member(eve, name)
  same_password =
    json.object().put("password", "{name} password").put("new_password", "{name} password")
  expect log_in(name).post("/password", same_password.finish()).status() == 200
  (lead, spare) = (log_in(name), log_in(name))

  sites: List<Text> = ["{name.lower_ascii()}-one", "{name.lower_ascii()}-two"]
  config = json.Tree.read_json(first_standard) else panic("the sample is JSON")
  var decisions = Map<Text, Text>()
  for site in sites {
    new = json.object().put("name", site).put("lead", id).put("version", 1)
    expect eve.post("/sites", new.put("config", config).finish()).status() == 201
    for forgets in ["true", "false"] {
      unchanged = edit_body(1, first_standard + `,"forget_deleted":` + forgets)
      expect lead.put("/sites/{site}/config", unchanged).status() == 200
    }

    customize(lead, site, "blue", "{site} blue")
    decisions[preview(lead, site).text_at("conflicts.0.id")] = "keep_site"
  }

  expect eve.post("/rollouts/2/decisions", json.object().put("decisions", decisions).finish())
      .status()
    == 204
  for site in sites { approve(lead, site) }
  expect reverse_wave(eve, commit(eve, sites).int_at("wave")).status() == 200
  for site in sites { approve(lead, site) }

  third = eve.post("/standards", `{"follows":2,"config":{}}`).int_at("version")
  expect eve.delete("/standards/{third}").status() == 204
  Customer {
    people: [lead],
    staff: [eve],
    staff_only: [
      "/members/*",
      "/waves/*",
      "POST DELETE /standards/*",
      "POST /sites",
      "/sites/:name/lead",
      "/rollouts/:version/decisions",
      "/rollouts/:version/waves",
    ],
    leavers: [(spare, spare.new_request("POST", "/logout", ""))],
  }
}

test "each route keeps leads apart" with scenarios {
  set_time_limit(5m)
  access_test.run(with_standards, set_up_lead, [
    :shared("GET /standards"),
    :shared("GET /standards/:version"),
  ])
}

// The search only sends requests as `people`, so here the engineer is one of them.
fn set_up_lead_and_engineer(name: Str) -> Customer {
  customer = set_up_lead(name)
  Customer { people: customer.staff + customer.people }
}

test "no sequence of requests breaks a rule or panics" (seed: request_search.Seed) with scenarios {
  set_time_limit(5m)
  request_search.run(with_standards, seed, set_up_lead_and_engineer)
}
