// These tests run the real server on a simulated network, disk and clock.
import json
import server/access_test { Customer }
import server/request_search
import server/scenarios
import ./scenes/office { color_to_brand, first_standard, Office, second_standard, with_versions }
import ./scenes/requests {
  add_member, add_site, approve, approve_seen, commit, config_of, customize, decide, edit_body,
  log_in, preview, restart, reverse_wave, submit,
}

pub fn with_server(scene: fn()) {
  scenarios.run(main, settings: ["ENGINEER_NAME=eve", "ENGINEER_PASSWORD=eve password"], scene)
}

// The standards are everyone's, so they're submitted once for both customers.
fn with_standards(scene: fn()) {
  with_server(() => {
    eve = log_in("eve")
    expect submit(eve, none, first_standard).status() == 201
    expect submit(eve, 1, second_standard, color_to_brand).status() == 201
    scene()
  })
}

// Here a customer is one lead, whose sites have been through a wave and back.
fn set_up_lead(name: Str) -> Customer {
  eve = log_in("eve")
  id = add_member(eve, name)
  same_password =
    json.object().put("password", "{name} password").put("new_password", "{name} password")
  expect log_in(name).post("/password", same_password.finish()).status() == 200
  (lead, spare) = (log_in(name), log_in(name))

  sites: List<Text> = ["{name.lower_ascii()}-one", "{name.lower_ascii()}-two"]
  config = json.Tree.read_json(first_standard) else panic("the sample is JSON")
  var decisions = Map<Text, Text>()
  for site in sites {
    new = json.object().put("name", site).put("lead", id).put("version", 1)
    expect eve.post("/sites", new.put("config", config).finish()).status() == 201
    for forgets in ["true", "false"] {
      unchanged = edit_body(1, first_standard + `,"forget_deleted":` + forgets)
      expect lead.put("/sites/{site}/config", unchanged).status() == 200
    }

    customize(lead, site, "blue", "{site} blue")
    decisions[preview(lead, site).text_at("conflicts.0.id")] = "keep_site"
  }

  expect eve.post("/rollouts/2/decisions", json.object().put("decisions", decisions).finish())
      .status()
    == 204
  for site in sites { approve(lead, site) }
  expect reverse_wave(eve, commit(eve, sites).int_at("wave")).status() == 200
  for site in sites { approve(lead, site) }

  third = eve.post("/standards", `{"follows":2,"config":{}}`).int_at("version")
  expect eve.delete("/standards/{third}").status() == 204
  Customer {
    people: [lead],
    staff: [eve],
    staff_only: [
      "/members/*",
      "/waves/*",
      "POST DELETE /standards/*",
      "POST /sites",
      "/sites/:name/lead",
      "/rollouts/:version/decisions",
      "/rollouts/:version/waves",
    ],
    leavers: [(spare, spare.new_request("POST", "/logout", ""))],
  }
}

test "each route keeps leads apart" with scenarios {
  set_time_limit(5m)
  access_test.run(with_standards, set_up_lead, [
    :shared("GET /standards"),
    :shared("GET /standards/:version"),
  ])
}

// The search only sends requests as `people`, so here the engineer is one of them.
fn set_up_lead_and_engineer(name: Str) -> Customer {
  customer = set_up_lead(name)
  Customer { people: customer.staff + customer.people }
}

test "no sequence of requests breaks a rule or panics" (seed: request_search.Seed) with scenarios {
  set_time_limit(5m)
  request_search.run(with_standards, seed, set_up_lead_and_engineer)
}

const with_theme =
  `{"menu":[{"id":"home"},{"id":"blog","url":"/b"}],"theme":{"color":"blue","font":"Arial"}}`

const with_brand =
  `{"brand":{"color":"navy","font":"Inter"},"menu":[{"id":"home"},{"id":"blog","url":"/blog"}]}`

const theme_to_brand = `{"from":"theme","to":"brand"}`

test "the clients' own paths have to be in the new standard, and read back as they were sent"
    with scenarios {
  with_server(() => {
    eve = Office(with_theme).eve
    refused: List<(Text, Int)> = [
      (`"theme.color"`, 0),
      (`"brand.col"`, 0),
      (`""`, 0),
      (`"brand","menu[shop]"`, 1),
      (`"menu.blog"`, 0),
      (`"menu[blog].id"`, 0),
    ]

    for (owned, at) in refused {
      reply = submit(eve, 1, with_brand, theme_to_brand, owned)
      expect reply.status() == 400 and reply.text_at("error") == "bad_path"
      expect reply.text_at("field") == "client_owned[{at}]"
    }

    expect eve.get("/standards").int_at("standards.size") == 1
    accepted = each(`"brand","brand.color","menu[blog]"`, `"menu","brand","menu"`)
    expect submit(eve, 1, with_brand, theme_to_brand, accepted).int_at("version") == 2
    restart()
    expect eve.get("/standards/2").json_at("client_owned") == "[{accepted}]"
    expect eve.get("/standards/1").json_at("client_owned") == "[]"
  })
}

// Site a has made its color red and b has made it green, and p is plain.
fn set_up_colors(owned: Str = `"brand.color"`) -> Office {
  var office = Office(with_theme)
  for (site, color) in [("a", "red"), ("b", "green"), ("p", "blue")] {
    office.add(site, with_theme.replace("blue", color))
  }

  office.submit(with_brand, theme_to_brand, owned)
  office
}

test "a conflict over a client's own path is settled, and its lead still approves" with scenarios {
  with_server(() => {
    office = set_up_colors()
    groups = office.eve.get("/rollouts/2/conflicts")
    expect groups.int_at("conflicts.size") == 2 and not groups.contains("decided_by")
    for at in 0..2 {
      expect ["kind", "path", "choice"].map(field => groups.text_at("conflicts.{at}.{field}"))
        == ["both_changed", "brand.color", "keep_site"]
    }

    expect preview(office.ann, "a").text_at("conflicts.0.choice") == "keep_site"
    refused = commit(office.eve, ["a", "b", "p"])
    expect refused.status() == 409 and refused.text_at("error") == "needs_approval"
    for (site, color) in [("a", "red"), ("b", "green"), ("p", "navy")] {
      expect office.progress(site) == "needs_approval 0"
      expect office.committed(site).json_at("config") == with_brand.replace("navy", color)
    }
  })
}

test "a conflict beside a client's own path, or around it, isn't settled" with scenarios {
  with_server(() => {
    office = set_up_colors()
    office.add("c", with_theme.replace("blue", "red").replace("Arial", "Lato"))
    expect office.progress("c") == "needs_decisions 1"
    expect office.conflicts("c") == "both_changed brand.color, both_changed brand.font"
    expect not preview(office.ann, "c").json_at("conflicts.1").contains("choice")

    office.add("d", with_theme.replace(`,"theme":{"color":"blue","font":"Arial"}`, ""))
    expect office.conflicts("d") == "client_deleted brand"
      and office.progress("d") == "needs_decisions 1"
    expect not preview(office.ann, "d").contains("choice")
  })
}

test "an engineer's decision wins over a client's own path" with scenarios {
  with_server(() => {
    office = set_up_colors()
    for site in ["a", "b"] { approve(office.ann, site) }
    expect office.decide_first("a", "take_standard") == with_brand
    expect office.progress("a") == "needs_approval 0" and office.progress("b") == "approved 0"
    groups = office.eve.get("/rollouts/2/conflicts")
    for at in 0..2 {
      expect groups.json_at("conflicts.{at}").contains("decided_by")
        == (groups.text_at("conflicts.{at}.site") == "red")
    }

    expect office.decide_first("b", "keep_site") == with_brand.replace("navy", "green")
    expect office.progress("b") == "approved 0"
    expect office.eve.get("/rollouts/2/conflicts").body.count("decided_by") == 2
  })
}

test "a conflict that turns up after a restart and an edit is settled too" with scenarios {
  with_server(() => {
    office = set_up_colors()
    restart()
    customize(office.ann, "p", "blue", "pink")
    expect office.progress("p") == "needs_approval 0"
    expect preview(office.ann, "p").json_at("config") == with_brand.replace("navy", "pink")
  })
}

test "a conflict inside a client's own path is settled, but not in a reversal" with scenarios {
  with_server(() => {
    office = set_up_colors(`"menu"`)
    _ = office.committed("p")
    customize(office.ann, "p", "/blog", "/x")
    refused = reverse_wave(office.eve, 1)
    expect refused.status() == 409 and refused.text_at("error") == "needs_decisions"
    expect refused.int_at("conflicts.size") == 1
      and refused.text_at("conflicts.0.kind") == "both_changed"
      and refused.text_at("conflicts.0.path") == "menu[blog].url"

    office.add("e", with_theme.replace(`,{"id":"blog","url":"/b"}`, ""))
    expect office.conflicts("e") == "client_deleted menu[blog]"
    site = office.committed("e")
    expect site.json_at("config.menu") == `[{"id":"home"}]`
      and site.json_at("deleted_items") == `["menu[blog]"]`
    expect office.progress("a") == "needs_decisions 1"
  })
}

test "the next standard doesn't inherit the clients' own paths" with scenarios {
  with_server(() => {
    var office = set_up_colors()
    office.submit(with_brand.replace("navy", "black"))
    expect office.progress("a") == "needs_decisions 1"
    expect office.for_version(2).progress("a") == "needs_approval 0"
    expect office.ann.get("/standards/2").json_at("client_owned") == `["brand.color"]`
    expect office.ann.get("/standards/3").json_at("client_owned") == "[]"
  })
}

test "a blocked rename is only settled if that loses no customization" with scenarios {
  with_server(() => {
    office = set_up_colors(`"brand"`)
    own = with_theme.replace(`{"menu"`, `{"brand":"Acme","menu"`)
    office.add("plain", own)
    office.add("red", own.replace("blue", "red"))
    expect office.conflicts("plain") == "rename_blocked brand"
      and office.conflicts("red") == "rename_blocked brand"
    expect office.progress("plain") == "needs_approval 0"
    expect office.progress("red") == "needs_decisions 1"
    expect approve_seen(office.ann, "red", preview(office.ann, "red")).text_at("error")
      == "needs_decisions"

    _ = office.decide_first("red", "keep_site")
    expect office.committed("red").json_at("config") == office.committed("plain").json_at("config")
  })
}

test "a group has no choice while it's open for one of its sites" with scenarios {
  (plain, customized) = each(("a", "b"), ("b", "a"))
  with_server(() => {
    // The value 2 is the client's own on version 1, and the standard's on version 2.
    var office = with_versions(`{"x":1}`, `{"x":2}`)
    office.add(customized, `{"x":2,"y":0}`)
    expect add_site(office.eve, plain, office.ann_id, version: 2).status() == 201
    customize(office.ann, plain, "2", `2,"y":0`)
    office.submit(`{"y":3}`, `{"from":"x","to":"y"}`, owned: `"y"`)

    expect office.progress(plain) == "needs_approval 0"
    expect office.progress(customized) == "needs_decisions 1"
    groups = office.eve.get("/rollouts/3/conflicts")
    expect groups.json_at("conflicts.0.sites") == `["a","b"]` and not groups.contains("choice")
  })
}

test "a conflict that a decision uncovers isn't settled against that decision" with scenarios {
  with_server(() => {
    var office = Office(`{"phone":"111","contact":{"email":"a@x"}}`)
    eve = office.eve
    office.add("a", `{"phone":"111","support":"Call us"}`)
    second = `{"support":{"email":"a@x","phone":"111"}}`
    renames = `{"from":"contact","to":"support"},{"from":"phone","to":"support.phone"}`
    office.submit(second, renames, owned: `"support"`)
    expect office.progress("a") == "needs_approval 0"
    expect preview(eve, "a").json_at("config") == `{"support":"Call us"}`

    _ = office.decide_first("a", "take_standard")
    expect office.progress("a") == "needs_decisions 1"
    expect office.conflicts("a") == "rename_blocked support, rename_blocked support"

    expect decide(eve, preview(eve, "a").text_at("conflicts.1.id"), "take_standard").status() == 204
    expect office.committed("a").json_at("config") == second
  })
}

// Site a has gone from `first` to `second` in a wave, and has then been edited into `edited`.
fn set_up_edited(first: Str, second: Str, renames: Str, edited: Str) -> Office {
  var office = Office(first, ["a"])
  office.submit(second, renames)
  office.roll_out(["a"])
  office.set_config("a", edited)
  office
}

// Commits site a with `keep_site` for any conflict, and returns its configuration.
fn Office.try_again(self) -> Text {
  @decide_all("keep_site")
  @roll_out(["a"])
  config_of(@ann, "a")
}

fn set_up_deleted_popup() -> Office {
  office = set_up_edited(
    `{"title":"T","popup":"Join us"}`,
    `{"title":"T","popup":{"text":"Join us","enabled":true}}`,
    `{"from":"popup","to":"popup.text"}`,
    `{"title":"T"}`,
  )
  expect office.go_back(1) == 0
  office
}

test "a deleted setting whose path is renamed and used again is asked about in a second wave"
    with scenarios {
  with_server(() => {
    office = set_up_deleted_popup()
    for wave in 2..=3 {
      expect office.content("a") == (`{"title":"T"}`, `["popup"]`)
      expect office.conflicts("a") == "setting_returns popup"
      _ = office.try_again()
      expect office.content("a") == (`{"title":"T"}`, `["popup"]`)
      office.set_config("a", `{"title":"U"}`)
      office.set_config("a", `{"title":"T"}`)
      expect office.go_back(wave) == 0
    }
  })
}

const with_old_blog = `{"menu":[{"id":"blog","url":"/b"}]}`
const with_news = `{"menu":[{"id":"news","url":"/b"}]}`
const with_new_blog = `{"menu":[{"id":"news","url":"/b"},{"id":"blog","url":"/new"}]}`
const blog_to_news = `{"from":"menu[blog]","to":"menu[news]"}`

test "a deleted item whose path is renamed and used again is asked about in a second wave"
    with scenarios {
  (edited, choice) = (each(`{"menu":[]}`, with_news), each("keep_site", "take_standard"))
  with_server(() => {
    office = set_up_edited(with_old_blog, with_new_blog, blog_to_news, edited)
    _ = office.go_back(1, choice)
    expect office.conflicts("a") == "item_returns menu[blog]"
    expect office.try_again() == edited
  })
}

test "a client who only deleted the renamed item gets the new one in each wave, unasked"
    with scenarios {
  title = each("", `,"title":"T"`)
  with_server(() => {
    var office = Office(with_old_blog, ["a"])
    office.set_config("a", `{"menu":[]}`)
    office.submit(with_new_blog, blog_to_news)
    office.roll_out(["a"])
    expected = `{"menu":[{"id":"blog","url":"/new"}]`
    expect config_of(office.ann, "a") == expected + `}`

    office.set_config("a", expected + title + `}`)
    expect office.go_back(1) == 0 and config_of(office.ann, "a") == `{"menu":[]` + title + `}`
    expect office.conflicts("a") == "" and office.try_again() == expected + title + `}`
  })
}

test "a deleted group isn't back as an empty one, if it had replaced another setting"
    with scenarios {
  with_server(() => {
    var office = Office(`{"g":1,"h":{"a":2}}`, ["a"])
    office.submit(`{"g":1,"h":{"old":{"a":2}}}`, `{"from":"h","to":"h.old"}`)
    office.submit(`{"g":{"old":{"a":2}}}`, `{"from":"h","to":"g"}`)
    office.roll_out(["a"])
    office.set_config("a", `{}`)
    _ = office.go_back(1)
    expect office.try_again() == `{}`
  })
}

test "such a deletion holds for a standard that replaces its own, unless the site forgets it"
    with scenarios {
  (forgets, asked) = each((false, "setting_returns popup"), (true, ""))
  with_server(() => {
    var office = set_up_deleted_popup()
    expect office.eve.delete("/standards/2").status() == 204
    office.version = 1
    office.submit(`{"title":"T","popup":{"body":"Join us"}}`, `{"from":"popup","to":"popup.body"}`)
    body = edit_body(4, `{"title":"T"},"forget_deleted":` + "{forgets}")
    expect office.ann.put("/sites/a/config", body).status() == 200
    expect office.conflicts("a") == asked
  })
}

fn set_up_phone(edited: Str) -> Office {
  renames = `{"from":"phone","to":"fax"}`
  set_up_edited(`{"phone":"111"}`, `{"fax":"111","phone":"222"}`, renames, edited)
}

test "an edit that a reversal keeps isn't moved to another setting by the next wave"
    with scenarios {
  with_server(() => {
    office = set_up_phone(`{"fax":"111","phone":"999"}`)
    expect office.go_back(1) == 1 and config_of(office.ann, "a") == `{"phone":"999"}`
    expect office.try_again() == `{"fax":"111","phone":"999"}`

    // That holds for a third wave too, and the fax is no longer taken for the phone.
    office.set_config("a", `{"fax":"555","phone":"999"}`)
    _ = office.go_back(2)
    expect office.try_again() == `{"fax":"555","phone":"999"}`
  })
}

test "nor is one in a group, an item or a field, or a client's own setting" with scenarios {
  (first, second, renames, edited) = each(
    (
      `{"ads":{"top":true}}`,
      `{"ads":{"slots":{"top":true},"tracking":true}}`,
      `{"from":"ads","to":"ads.slots"}`,
      `{"ads":{"slots":{"top":true},"tracking":false}}`,
    ),
    (with_old_blog, with_new_blog, blog_to_news, with_new_blog.replace("/new", "/mine")),
    (
      with_old_blog,
      `{"menu":[{"id":"blog","href":"/b","url":"/new"}]}`,
      `{"in":"menu","from":"url","to":"href"}`,
      `{"menu":[{"id":"blog","href":"/b","url":"/mine"}]}`,
    ),
    (`{"a":1}`, `{"b":1}`, `{"from":"a","to":"b"}`, `{"a":2,"b":1}`),
    // The client's value happens to be the one that the old setting had.
    (`{"a":1}`, `{"a":2,"b":1}`, `{"from":"a","to":"b"}`, `{"a":1,"b":1,"own":0}`),
  )
  with_server(() => {
    office = set_up_edited(first, second, renames, edited)
    expect office.go_back(1) == 1 and office.try_again() == edited
  })
}

test "an edit of a kept place, between a reversal and the next wave, stays there too"
    with scenarios {
  (edited, forgets) = (each(`{"phone":"777"}`, `{}`), each(false, true))
  with_server(() => {
    office = set_up_phone(`{"fax":"111","phone":"999"}`)
    _ = office.go_back(1)
    body = edit_body(4, edited + `,"forget_deleted":` + "{forgets}")
    expect office.ann.put("/sites/a/config", body).status() == 200
    expect office.try_again()
      == edited.replace(`{"`, `{"fax":"111","`).replace("\{}", `{"fax":"111"}`)
  })
}

test "the next wave renames no field of an item that a reversal kept from going back"
    with scenarios {
  start_with = each(`"id":"e","v":1`, `"id":"e"`)
  with_server(() => {
    var office = Office(`{"f":[{"id":"e","v":1}],"g":[]}`, ["a"])
    office.set_config("a", `{"f":[{` + start_with + `}],"g":[]}`)
    office.submit(
      `{"f":[{"id":"e","x":0}],"g":[{"id":"b","u":1,"v":2}]}`,
      `{"from":"f[e]","to":"g[b]"},{"in":"f","from":"v","to":"u"}`,
    )
    office.roll_out(["a"])
    edited = `{"f":[{"id":"e","x":9}],"g":[{"id":"b","v":3}]}`
    office.set_config("a", edited)
    _ = office.go_back(1)
    expect office.try_again() == edited
  })
}

test "a kept edit stays if its wave skipped a version, and the site then takes each"
    with scenarios {
  with_server(() => {
    var office = Office(`{"tel":"111"}`, ["a"])
    office.submit(`{"phone":"111"}`, `{"from":"tel","to":"phone"}`)
    office.submit(`{"fax":"111","phone":"222"}`, `{"from":"phone","to":"fax"}`)
    office.roll_out(["a"])
    office.set_config("a", `{"fax":"111","phone":"999"}`)
    _ = office.go_back(1)
    expect office.for_version(2).try_again() == `{"phone":"999"}`
    expect office.try_again() == `{"fax":"111","phone":"999"}`
  })
}

test "an edit of a renamed setting goes back and forward again, unasked" with scenarios {
  with_server(() => {
    office = set_up_phone(`{"fax":"555","phone":"222"}`)
    expect office.go_back(1) == 0 and config_of(office.ann, "a") == `{"phone":"555"}`
    expect office.conflicts("a") == "" and office.try_again() == `{"fax":"555","phone":"222"}`
  })
}
