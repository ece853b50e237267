// The requests that the server's tests send, as any client. A rollout is version 2's by default.
import json
import server/scenarios { Reply, TestClient, anonymous, as_user, kill, start }

pub fn log_in(name: Str) -> TestClient {
  as_user(name)
    .with_login(anonymous().post("/login", "name={name}&password={name}+password", :form))
}

// Returns the new member's id.
pub fn add_member(eve: TestClient, name: Str, role: Str = "lead") -> Text {
  member = json.object().put("name", name).put("password", "{name} password").put("role", role)
  eve.post("/members", member.finish()).text_at("id")
}

// `renames` and `owned` are what goes between the brackets of those lists.
pub fn submit(
  client: TestClient,
  follows: Int?,
  config: Str,
  renames: Str = "",
  owned: Str = "",
) -> Reply {
  var body = `{`
  if follows is some(version) { body += `"follows":` + "{version}," }
  if renames != "" { body += `"renames":[` + renames + "]," }
  if owned != "" { body += `"client_owned":[` + owned + "]," }
  client.post("/standards", body + `"config":` + config + `}`)
}

pub fn add_site(eve: TestClient, name: Str, lead: Str, version: Int = 1) -> Reply {
  eve.post(
    "/sites",
    json.object().put("name", name).put("lead", lead).put("version", version).finish(),
  )
}

pub fn edit_body(revision: Int, config: Str) -> Text {
  `{"revision":` + "{revision}," + `"config":` + config + `}`
}

pub fn config_of(client: TestClient, site: Str) -> Text {
  client.get("/sites/{site}").json_at("config")
}

// Edits a site by replacing some of its JSON.
pub fn customize(client: TestClient, site: Str, text: Str, replacement: Str) {
  current = client.get("/sites/{site}")
  config = current.json_at("config").replace(text, replacement)
  expect client.put("/sites/{site}/config", edit_body(current.int_at("revision"), config)).status()
    == 200
}

pub fn reassign(eve: TestClient, site: Str, lead: Str) -> Reply {
  eve.put("/sites/{site}/lead", json.object().put("lead", lead).finish())
}

pub fn decisions_body(id: Str, choice: Str) -> Text {
  json.object().object("decisions", json.object().put(id, choice)).finish()
}

pub fn decide(client: TestClient, id: Str, choice: Str, version: Int = 2) -> Reply {
  client.post("/rollouts/{version}/decisions", decisions_body(id, choice))
}

pub fn preview(client: TestClient, site: Str, version: Int = 2) -> Reply {
  client.get("/rollouts/{version}/sites/{site}")
}

pub fn approve_seen(client: TestClient, site: Str, seen: Reply, version: Int = 2) -> Reply {
  body = json.object().put("fingerprint", seen.text_at("fingerprint")).finish()
  client.put("/rollouts/{version}/sites/{site}/approval", body)
}

pub fn approve(lead: TestClient, site: Str, version: Int = 2) {
  expect approve_seen(lead, site, preview(lead, site, version), version).status() == 204
}

pub fn commit(client: TestClient, sites: List<Text>, version: Int = 2) -> Reply {
  client.post("/rollouts/{version}/waves", json.object().put("sites", sites).finish())
}

pub fn reverse_wave(client: TestClient, wave: Int, body: Str = `{}`) -> Reply {
  client.post("/waves/{wave}/reversal", body)
}

// Kills the server and starts it again, so that it only has what it saved.
pub fn restart() {
  kill()
  start([])
}
