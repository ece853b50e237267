// The one fixture of the server's tests: a consultancy, with its people, standards and sites.
import json
import server/scenarios { Reply, TestClient }
import ./requests {
  add_member, add_site, approve, commit, config_of, customize, decide, log_in, preview, restart,
  reverse_wave, submit,
}

// Eve is the engineer, and Ann and Bo are leads. The methods are about the rollout of `version`,
// which is the last standard that was submitted, and about Ann's sites.
pub data Office {
  eve: TestClient,
  ann: TestClient,
  bo: TestClient,
  ann_id: Text,
  bo_id: Text,
  version: Int = 1,
}

// Each of `sites` starts as a plain copy of `standard`.
pub fn Office.new(standard: Str, sites: [Str] = []) -> Office {
  eve = log_in("eve")
  (ann_id, bo_id) = (add_member(eve, "ann"), add_member(eve, "bo"))
  expect submit(eve, none, standard).status() == 201
  for site in sites { expect add_site(eve, site, ann_id).status() == 201 }
  Office { eve, ann: log_in("ann"), bo: log_in("bo"), ann_id, bo_id }
}

// An office with two standards, and no sites yet.
pub fn with_versions(first: Str, second: Str, renames: Str = "", owned: Str = "") -> Office {
  var office = Office(first)
  office.submit(second, renames, owned)
  office
}

pub fn Office.submit(edit self, config: Str, renames: Str = "", owned: Str = "") {
  reply = submit(@eve, @version, config, renames, owned)
  expect reply.status() == 201
  @version = reply.int_at("version")
}

// The same office, for the rollout of another version.
pub fn Office.for_version(self, version: Int) -> Office { Office { ..self, version } }

// Adds a site on version 1, which its client then edits into `config`.
pub fn Office.add(self, site: Str, config: Str) {
  expect add_site(@eve, site, @ann_id).status() == 201
  @set_config(site, config)
}

pub fn Office.set_config(self, site: Str, config: Str) {
  customize(@ann, site, config_of(@ann, site), config)
}

// The site's configuration and its deleted settings.
pub fn Office.content(self, site: Str) -> (Text, Text) {
  shown = @ann.get("/sites/{site}")
  (shown.json_at("config"), shown.json_at("deleted_settings"))
}

// The kind and the path of each conflict in `reply`, as in "item_returns m[a]".
pub fn conflicts_in(reply: Reply) -> Text {
  List
    .filled_by(reply.int_at("conflicts.size"), at => {
      reply.text_at("conflicts.{at}.kind") + " " + reply.text_at("conflicts.{at}.path")
    })
    .join(", ")
}

pub fn Office.conflicts(self, site: Str) -> Text { conflicts_in(preview(@ann, site, @version)) }

// The site's status and its count of open conflicts, as in "needs_decisions 1".
pub fn Office.progress(self, site: Str) -> Text {
  all = @eve.get("/rollouts/{@version}")
  at = List.filled_by(all.int_at("sites.size"), i => all.text_at("sites.{i}.name")).find(site)
    else panic("the site is listed")
  "{all.text_at("sites.{at}.status")} {all.int_at("sites.{at}.open_conflicts")}"
}

// Every site's status, in the order of their names.
pub fn Office.statuses(self) -> Text {
  all = @eve.get("/rollouts/{@version}")
  List.filled_by(all.int_at("sites.size"), at => all.text_at("sites.{at}.status")).join(" ")
}

// Decides the site's first conflict, and returns what the site would become.
pub fn Office.decide_first(self, site: Str, choice: Str) -> Text {
  id = preview(@ann, site, @version).text_at("conflicts.0.id")
  expect decide(@eve, id, choice, @version).status() == 204
  preview(@ann, site, @version).json_at("config")
}

pub fn Office.decide_all(self, choice: Str) {
  groups = @eve.get("/rollouts/{@version}/conflicts")
  for at in 0..groups.int_at("conflicts.size") {
    expect decide(@eve, groups.text_at("conflicts.{at}.id"), choice, @version).status() == 204
  }
}

// Approves the sites, and commits them in one wave.
pub fn Office.roll_out(self, sites: List<Text>) {
  for site in sites { approve(@ann, site, @version) }
  expect commit(@eve, sites, @version).status() == 201
}

// Commits the site in a wave of its own, and returns it.
pub fn Office.committed(self, site: Str) -> Reply {
  @roll_out([site])
  @ann.get("/sites/{site}")
}

// Reverses the wave, with `choice` for any conflict, and restarts. Returns how many there were.
pub fn Office.go_back(self, wave: Int, choice: Str = "keep_site") -> Int {
  var decisions = Map<Text, Text>()
  loop {
    reply = reverse_wave(@eve, wave, `{"decisions":` + json.encode(decisions) + `}`)
    if reply.status() == 200 { break }
    decisions[reply.text_at("conflicts.0.id")] = choice
  }

  restart()
  decisions.size
}

// Most tests of the routes themselves start at some stage of this one rollout.
pub const first_standard = `{"color":"blue","menu":[{"id":"home"},{"id":"blog"}]}`

pub const second_standard =
  `{"brand":{"color":"navy"},"menu":[{"id":"home"},{"id":"blog"},{"id":"help"}]}`

pub const color_to_brand = `{"from":"color","to":"brand.color"}`

// Ann leads acme and apex, and Bo leads bolt. None is customized yet.
pub fn set_up_sites() -> Office {
  office = Office(first_standard, ["acme", "apex"])
  expect add_site(office.eve, "bolt", office.bo_id).status() == 201
  office
}

// Acme and bolt have the same conflict over their color. Apex has no customizations.
pub fn set_up_rollout() -> Office {
  var office = set_up_sites()
  customize(office.ann, "acme", "blue", "red")
  customize(office.bo, "bolt", "blue", "red")
  customize(office.bo, "bolt", `,{"id":"blog"}`, "")
  office.submit(second_standard, color_to_brand)
  office
}

// That conflict has been given `choice`, and all three sites are approved.
pub fn set_up_approved(choice: Str = "keep_site") -> Office {
  office = set_up_rollout()
  office.decide_all(choice)
  for site in ["acme", "apex"] { approve(office.ann, site) }
  approve(office.bo, "bolt")
  office
}
