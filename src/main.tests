// These tests run the real server on a simulated network, disk and clock.
import json
import server/access_test { Customer }
import server/request_search
import server/scenarios
import ./scenes/office {
  color_to_brand, first_standard, Office, second_standard, set_up_sites, with_versions,
}
import ./scenes/requests {
  add_member, add_site, approve, approve_seen, commit, config_of, customize, decide, edit_body,
  log_in, preview, restart, reverse_wave, submit,
}

pub fn with_server(scene: fn()) {
  scenarios.run(main, settings: ["ENGINEER_NAME=eve", "ENGINEER_PASSWORD=eve password"], scene)
}

test "a site only forgets its deleted items when it's told to, and never its standard's"
    with scenarios {
  with_server(() => {
    ann = set_up_sites().ann
    customize(ann, "acme", "blog", "sale")
    customize(ann, "acme", "sale", "news")
    expect ann.get("/sites/acme").json_at("deleted_items") == `["menu[blog]","menu[sale]"]`

    forgetful = edit_body(3, config_of(ann, "acme") + `,"forget_deleted":true`)
    expect ann.put("/sites/acme/config", forgetful).int_at("revision") == 4
    expect ann.get("/sites/acme").json_at("deleted_items") == `["menu[blog]"]`
  })
}

test "a deletion outlasts a standard that drops the item, and a reversal" with scenarios {
  with_server(() => {
    Office { eve, ann, .. } = set_up_sites()
    customize(ann, "acme", `,{"id":"blog"}`, "")
    without = first_standard.replace(`,{"id":"blog"}`, "")
    expect submit(eve, 1, without).status() == 201
    expect submit(eve, 2, first_standard).status() == 201
    approve(ann, "acme")
    expect commit(eve, ["acme"]).status() == 201
    expect preview(ann, "acme", version: 3).text_at("conflicts.0.kind") == "item_returns"

    id = preview(ann, "acme", version: 3).text_at("conflicts.0.id")
    expect decide(eve, id, "take_standard", version: 3).status() == 204
    approve(ann, "acme", version: 3)
    expect commit(eve, ["acme"], version: 3).status() == 201
    expect config_of(ann, "acme") == first_standard
      and ann.get("/sites/acme").json_at("deleted_items") == "[]"

    expect reverse_wave(eve, 2).status() == 200
    expect config_of(ann, "acme") == without
      and ann.get("/sites/acme").json_at("deleted_items") == `["menu[blog]"]`
  })
}

// A wave gave p and q a chat, which they deleted before the wave was reversed.
fn set_up_deleted_chat() -> Office {
  var office = Office(`{"x":1}`, ["p", "q"])
  office.submit(`{"x":1,"chat":true}`)
  office.roll_out(["p", "q"])
  for site in ["p", "q"] { office.set_config(site, `{"x":1}`) }
  expect reverse_wave(office.eve, 1).status() == 200
  restart()
  office
}

test "a deleted setting only comes back by a decision when its wave is tried again" with scenarios {
  without = (`{"x":1}`, `["chat"]`)
  (choice, expected) =
    each(("keep_site", without), ("take_standard", (`{"chat":true,"x":1}`, "[]")))
  with_server(() => {
    office = set_up_deleted_chat()
    groups = office.eve.get("/rollouts/2/conflicts")
    expect groups.int_at("conflicts.size") == 1
    expect groups.json_at("conflicts.0").replace(groups.text_at("conflicts.0.id"), "ID")
      == `{"id":"ID","path":"chat","kind":"setting_returns","standard":true,"sites":["p","q"]}`
    expect office.content("p") == without and office.content("q") == without
    expect office.ann.get("/sites/p").json_at("deleted_items") == "[]"

    office.decide_all(choice)
    office.roll_out(["p", "q"])
    expect office.content("p") == expected and office.content("q") == expected

    expect reverse_wave(office.eve, 2).status() == 200
    expect office.content("p") == without and office.content("q") == without
  })
}

test "a deleted setting is remembered through a rename, unless the site was told to forget it"
    with scenarios {
  with_server(() => {
    var office = set_up_deleted_chat()
    forgetful = edit_body(4, `{"x":1},"forget_deleted":true`)
    expect office.ann.put("/sites/p/config", forgetful).status() == 200
    third = `{"help":{"chat":true,"hours":9},"x":1}`
    office.submit(third, `{"from":"chat","to":"help.chat"}`)
    expect office.conflicts("p") == "" and preview(office.ann, "p", 3).json_at("config") == third
    expect office.conflicts("q") == "setting_returns help.chat"

    office.decide_all("keep_site")
    office.roll_out(["q"])
    expect office.content("q") == (`{"help":{"hours":9},"x":1}`, `["help.chat"]`)
  })
}

test "an edit with nothing to forget leaves a site's revision alone" with scenarios {
  with_server(() => {
    office = Office(`{"a":1,"b":1}`, ["p"])
    for config in [`{"a":1}`, `{}`] { office.set_config("p", config) }
    forgetful = edit_body(3, `{},"forget_deleted":true`)
    expect office.ann.put("/sites/p/config", forgetful).int_at("revision") == 3
    expect office.content("p") == (`{}`, `["a","b"]`)
  })
}

test "a setting that the standard drops and adds again is only asked about where it was deleted"
    with scenarios {
  with_server(() => {
    (full, bare) = (`{"ads":{"slot":1},"m":[{"id":"a","icon":"i"}]}`, `{"m":[{"id":"a"}]}`)
    var office = Office(full, ["p"])
    new = `{"name":"q","version":1,"lead":"` + office.ann_id + `","config":` + bare + `}`
    expect office.eve.post("/sites", new).status() == 201
    expect office.content("q") == (bare, `["ads","m[a].icon"]`)
    office.submit(bare)
    office.roll_out(["p", "q"])

    office.submit(full)
    expect office.conflicts("p") == ""
    expect office.conflicts("q") == "setting_returns ads, setting_returns m[a].icon"
    office.decide_all("keep_site")
    office.roll_out(["p", "q"])
    expect office.content("p") == (full, "[]")

    office.submit(full.replace(`"ads"`, `"y":1,"ads"`))
    office.roll_out(["q"])
    expect office.content("q") == (`{"m":[{"id":"a"}],"y":1}`, `["ads","m[a].icon"]`)
  })
}

test "a deleted setting is asked about once, and its name elsewhere not at all" with scenarios {
  second = `{"a":{"c":2},"b":{"c":1}}`
  (choice, expected) = each(("keep_site", `{"a":{},"b":{"c":1}}`), ("take_standard", second))
  with_server(() => {
    var office = Office(`{"a":{"c":1},"b":{}}`, ["p"])
    office.set_config("p", `{"a":{},"b":{}}`)
    office.submit(second)
    expect office.conflicts("p") == "client_deleted a.c"

    office.decide_all(choice)
    office.roll_out(["p"])
    expect config_of(office.ann, "p") == expected
  })
}

// Each list is written as its items' ids.
fn two_menus(main_menu: Str, footer: Str) -> Text {
  lists = [footer, main_menu].map(ids => ids.words().map(id => `{"id":"` + id + `"}`).join(","))
  `{"footer":[` + lists[0] + `],"main":[` + lists[1] + `]}`
}

test "a deleted item only arrives in another list by a decision" with scenarios {
  (choice, footer) = each(("keep_site", "legal jobs"), ("take_standard", "legal blog jobs"))
  with_server(() => {
    var office = Office(two_menus("home blog", "legal"), ["p"])
    office.set_config("p", two_menus("home", "legal"))
    office.submit(two_menus("home blog", "legal blog jobs"))
    expect office.conflicts("p") == "item_returns footer[blog]"

    office.decide_all(choice)
    office.roll_out(["p"])
    expect config_of(office.ann, "p") == two_menus("home", footer)
  })
}

test "an item that a site has is merged and given back, though one with its id was deleted"
    with scenarios {
  with_server(() => {
    first = `{"footer":[{"id":"blog","url":"/b"}],"main":[{"id":"home"},{"id":"blog"}]}`
    expected = `{"footer":[{"id":"blog","url":"/news"}],"main":[{"id":"home"}]}`
    var office = Office(first, ["p"])
    customize(office.ann, "p", `,{"id":"blog"}`, "")
    office.submit(first.replace("/b", "/news"))
    office.roll_out(["p"])
    expect config_of(office.ann, "p") == expected

    office.submit(two_menus("home blog", ""))
    office.roll_out(["p"])
    expect config_of(office.ann, "p") == two_menus("home", "")
    expect reverse_wave(office.eve, 2).status() == 200 and config_of(office.ann, "p") == expected
  })
}

// The standards are everyone's, so they're submitted once for both customers.
fn with_standards(scene: fn()) {
  with_server(() => {
    eve = log_in("eve")
    expect submit(eve, none, first_standard).status() == 201
    expect submit(eve, 1, second_standard, color_to_brand).status() == 201
    scene()
  })
}

// Here a customer is one lead, whose sites have been through a wave and back.
fn set_up_lead(name: Str) -> Customer {
  eve = log_in("eve")
  id = add_member(eve, name)
  same_password =
    json.object().put("password", "{name} password").put("new_password", "{name} password")
  expect log_in(name).post("/password", same_password.finish()).status() == 200
  (lead, spare) = (log_in(name), log_in(name))

  sites: List<Text> = ["{name.lower_ascii()}-one", "{name.lower_ascii()}-two"]
  config = json.Tree.read_json(first_standard) else panic("the sample is JSON")
  var decisions = Map<Text, Text>()
  for site in sites {
    new = json.object().put("name", site).put("lead", id).put("version", 1)
    expect eve.post("/sites", new.put("config", config).finish()).status() == 201
    for forgets in ["true", "false"] {
      unchanged = edit_body(1, first_standard + `,"forget_deleted":` + forgets)
      expect lead.put("/sites/{site}/config", unchanged).status() == 200
    }

    customize(lead, site, "blue", "{site} blue")
    decisions[preview(lead, site).text_at("conflicts.0.id")] = "keep_site"
  }

  expect eve.post("/rollouts/2/decisions", json.object().put("decisions", decisions).finish())
      .status()
    == 204
  for site in sites { approve(lead, site) }
  expect reverse_wave(eve, commit(eve, sites).int_at("wave")).status() == 200
  for site in sites { approve(lead, site) }

  third = eve.post("/standards", `{"follows":2,"config":{}}`).int_at("version")
  expect eve.delete("/standards/{third}").status() == 204
  Customer {
    people: [lead],
    staff: [eve],
    staff_only: [
      "/members/*",
      "/waves/*",
      "POST DELETE /standards/*",
      "POST /sites",
      "/sites/:name/lead",
      "/rollouts/:version/decisions",
      "/rollouts/:version/waves",
    ],
    leavers: [(spare, spare.new_request("POST", "/logout", ""))],
  }
}

test "each route keeps leads apart" with scenarios {
  set_time_limit(5m)
  access_test.run(with_standards, set_up_lead, [
    :shared("GET /standards"),
    :shared("GET /standards/:version"),
  ])
}

// The search only sends requests as `people`, so here the engineer is one of them.
fn set_up_lead_and_engineer(name: Str) -> Customer {
  customer = set_up_lead(name)
  Customer { people: customer.staff + customer.people }
}

test "no sequence of requests breaks a rule or panics" (seed: request_search.Seed) with scenarios {
  set_time_limit(5m)
  request_search.run(with_standards, seed, set_up_lead_and_engineer)
}

const with_careers =
  `{"footer":[{"id":"legal"}],"main":[{"id":"home"},{"id":"careers","label":"Careers","url":"/c"}]}`

const with_jobs =
  `{"footer":[{"id":"legal"},{"id":"jobs","label":"Careers","url":"/jobs"}],"main":[{"id":"home"}]}`

fn set_up_careers() -> Office {
  with_versions(with_careers, with_jobs, `{"from":"main[careers]","to":"footer[jobs]"}`)
}

test "an item moves to another list with the client's changes, and back" with scenarios {
  with_server(() => {
    office = set_up_careers()
    office.add("plain", with_careers)
    office.add("p", with_careers.replace("Careers", "Join us"))
    office.add("q", with_careers.replace("/c", "/work"))
    expect office.committed("p").json_at("config") == with_jobs.replace("Careers", "Join us")
    expect office.committed("plain").json_at("config") == with_jobs

    expect office.conflicts("q") == "both_changed footer[jobs].url"
    seen = preview(office.ann, "q")
    expect ["base", "site", "standard"].map(side => seen.text_at("conflicts.0.{side}"))
      == ["/c", "/work", "/jobs"]

    customize(office.ann, "p", "Join us", "Hiring")
    expect reverse_wave(office.eve, 1).status() == 200
    expect config_of(office.ann, "p") == with_careers.replace("Careers", "Hiring")
  })
}

test "an item that the client moved, or whose new list they deleted, waits for a decision"
    with scenarios {
  with_server(() => {
    office = set_up_careers()
    reordered = with_careers.replace(`{"id":"home"},`, "").replace(`"/c"}`, `"/c"},{"id":"home"}`)
    office.add("r", reordered)
    expect office.conflicts("r") == "rename_blocked footer[jobs]"
    expect preview(office.ann, "r").json_at("conflicts.0.renamed_from") == `["main[careers]"]`
    expect office.decide_first("r", "take_standard") == with_jobs
    expect office.decide_first("r", "keep_site") == reordered
    expect office.committed("r").json_at("deleted_items") == `["footer[jobs]"]`

    no_footer = with_careers.replace(`"footer":[{"id":"legal"}],`, "")
    office.add("s", no_footer)
    expect office.conflicts("s") == "rename_blocked footer"
    expect office.decide_first("s", "keep_site") == no_footer
  })
}

test "a client who has made the move already isn't asked" with scenarios {
  with_server(() => {
    office = set_up_careers()
    moved = `{"footer":[{"id":"jobs","label":"Join us","url":"/c"},{"id":"legal"}],"main":[{"id":"home"}]}`
    office.add("t", moved)
    expect office.conflicts("t") == ""
    site = office.committed("t")
    expect site.json_at("config") == moved.replace("/c", "/jobs")
      and site.json_at("deleted_items") == "[]"

    customize(office.ann, "t", "Join us", "Hiring")
    restart()
    expect reverse_wave(office.eve, 1).status() == 200
    expect config_of(office.ann, "t") == moved.replace("Join us", "Hiring")
  })
}

const with_blog = `{"m":[{"id":"home"},{"id":"blog","label":"Blog"},{"id":"contact"}]}`

fn set_up_blog() -> Office {
  with_versions(with_blog, with_blog.replace("blog", "news"), `{"from":"m[blog]","to":"m[news]"}`)
}

test "an item with a new id keeps its place, or stays deleted" with scenarios {
  with_server(() => {
    var office = set_up_blog()
    blog_first = `{"m":[{"id":"blog","label":"Blog"},{"id":"home"},{"id":"contact"}]}`
    no_blog = `{"m":[{"id":"home"},{"id":"contact"}]}`
    office.add("first", blog_first)
    office.add("gone", no_blog)
    expect office.conflicts("first") == "" and office.conflicts("gone") == ""
    site = office.committed("gone")
    expect site.json_at("config") == no_blog and site.json_at("deleted_items") == `["m[news]"]`
    expect office.committed("first").json_at("config") == blog_first.replace("blog", "news")

    third = with_blog.replace("blog", "news").replace("Blog", "News")
    office.submit(third)
    expect office.conflicts("gone") == "client_deleted m[news]"
    expect reverse_wave(office.eve, 1).status() == 200
    expect office.ann.get("/sites/gone").json_at("deleted_items") == `["m[blog]"]`
    expect office.conflicts("gone") == "client_deleted m[news]"
  })
}

test "a client's own item with the new id blocks the rename" with scenarios {
  with_server(() => {
    office = set_up_blog()
    journal = with_blog.replace("Blog", "Journal")
    both = journal.replace("}]", `},{"id":"news","label":"Press"}]`)
    office.add("both", both)
    expect office.conflicts("both") == "rename_blocked m[news]"
    expect office.decide_first("both", "keep_site") == both
    expect office.decide_first("both", "take_standard") == journal.replace("blog", "news")
  })
}

const with_urls = `{"menus":{"main":[{"id":"home","url":"/"}]},"social":[{"id":"x","url":"/x"}]}`
const with_hrefs = `{"menus":{"main":[{"id":"home","href":"/"}]},"social":[{"id":"x","url":"/x"}]}`
const url_to_href = `{"in":"menus","from":"url","to":"href"}`

// `config` with more items after home.
fn with_items(config: Str, items: Str) -> Text { config.replace(`"/"}]`, `"/"},` + items + "]") }

test "a field is renamed in a client's own items and lists, and back in later ones" with scenarios {
  with_server(() => {
    office = with_versions(with_urls, with_hrefs, url_to_href)
    shop = `{"id":"shop","sub":[{"id":"sale","url":"/sale"}],"url":"/s"},{"id":"ext","href":"/e"}`
    own = with_items(with_urls, shop + `],"side":[{"id":"faq","url":"/f"}`)
    office.add("a", own)
    expect office.conflicts("a") == ""
    expect office.committed("a").json_at("config") == with_items(
      with_hrefs,
      `{"id":"shop","href":"/s","sub":[{"id":"sale","href":"/sale"}]},{"id":"ext","href":"/e"}],`
        + `"side":[{"id":"faq","href":"/f"}`,
    )

    customize(office.ann, "a", `"/s"`, `"/shop"`)
    customize(office.ann, "a", `"/e"}`, `"/e"},{"id":"new","href":"/n"}`)
    restart()
    expect reverse_wave(office.eve, 1).status() == 200
    expect config_of(office.ann, "a")
      == own.replace(`"/s"`, `"/shop"`).replace(`"/e"}`, `"/e"},{"id":"new","url":"/n"}`)
  })
}

test "a deleted field stays deleted, and a client's own field blocks the rename" with scenarios {
  with_server(() => {
    office = with_versions(with_urls, with_hrefs, url_to_href)
    office.add("b", with_urls.replace(`,"url":"/"`, ""))
    expect office.conflicts("b") == ""
    expect office.committed("b").json_at("deleted_settings") == `["menus.main[home].href"]`

    office.add("c", with_items(with_urls, `{"id":"shop","url":"/s","href":"/t"}`))
    expect office.conflicts("c") == "rename_blocked menus.main[shop].href"
    expect office.decide_first("c", "keep_site")
      == with_items(with_hrefs, `{"id":"shop","href":"/t"}`)
    expect office.decide_first("c", "take_standard")
      == with_items(with_hrefs, `{"id":"shop","href":"/s"}`)
  })
}

test "a site that skips a version follows both forms, which read back as they were sent"
    with scenarios {
  with_server(() => {
    var office = with_versions(with_urls, with_hrefs, url_to_href)
    third = `{"menus":{"main":[]},"social":[{"id":"x","url":"/x"},{"id":"start","link":"/"}]}`
    both = [
      `{"from":"menus.main[home]","to":"social[start]"}`,
      `{"in":"menus","from":"href","to":"link"}`,
    ]
    renames = each(both.join(","), both.reversed().join(","))
    office.submit(third, renames)
    office.add("d", with_urls.replace(`"/"}`, `"/d"},{"id":"shop","url":"/s"}`))
    restart()
    expect office.ann.get("/standards/3").json_at("renames") == "[{renames}]"
    expect office.conflicts("d") == ""
    expect office.committed("d").json_at("config")
      == third.replace(`"/"`, `"/d"`).replace("[]", `[{"id":"shop","link":"/s"}]`)
  })
}

test "a standard with a bad rename of an item or a field isn't stored" with scenarios {
  with_server(() => {
    eve = Office(with_urls).eve
    refused: List<(Text, Text)> = [
      (`{"from":"menus.main[home]","to":"menus.main[home].href"}`, "renames[0].to"),
      (`{"from":"menus.main[shop]","to":"menus.main[home]"}`, "renames[0].from"),
      (url_to_href.replace("url", "link"), "renames[0].from"),
      (url_to_href.replace("href", "herf"), "renames[0].to"),
      (url_to_href.replace("url", "id"), "renames[0].from"),
      (url_to_href.replace("menus", "social"), "renames[0].to"),
      (url_to_href + "," + url_to_href.replace("menus", "menus.main"), "renames[1].from"),
    ]

    for (renames, field) in refused {
      reply = submit(eve, 1, with_hrefs, renames)
      expect reply.status() == 400 and reply.text_at("error") == "bad_rename"
      expect reply.text_at("field") == field
    }

    expect eve.get("/standards").int_at("standards.size") == 1
  })
}

const with_theme =
  `{"menu":[{"id":"home"},{"id":"blog","url":"/b"}],"theme":{"color":"blue","font":"Arial"}}`

const with_brand =
  `{"brand":{"color":"navy","font":"Inter"},"menu":[{"id":"home"},{"id":"blog","url":"/blog"}]}`

const theme_to_brand = `{"from":"theme","to":"brand"}`

test "the clients' own paths have to be in the new standard, and read back as they were sent"
    with scenarios {
  with_server(() => {
    eve = Office(with_theme).eve
    refused: List<(Text, Int)> = [
      (`"theme.color"`, 0),
      (`"brand.col"`, 0),
      (`""`, 0),
      (`"brand","menu[shop]"`, 1),
      (`"menu.blog"`, 0),
      (`"menu[blog].id"`, 0),
    ]

    for (owned, at) in refused {
      reply = submit(eve, 1, with_brand, theme_to_brand, owned)
      expect reply.status() == 400 and reply.text_at("error") == "bad_path"
      expect reply.text_at("field") == "client_owned[{at}]"
    }

    expect eve.get("/standards").int_at("standards.size") == 1
    accepted = each(`"brand","brand.color","menu[blog]"`, `"menu","brand","menu"`)
    expect submit(eve, 1, with_brand, theme_to_brand, accepted).int_at("version") == 2
    restart()
    expect eve.get("/standards/2").json_at("client_owned") == "[{accepted}]"
    expect eve.get("/standards/1").json_at("client_owned") == "[]"
  })
}

// Site a has made its color red and b has made it green, and p is plain.
fn set_up_colors(owned: Str = `"brand.color"`) -> Office {
  var office = Office(with_theme)
  for (site, color) in [("a", "red"), ("b", "green"), ("p", "blue")] {
    office.add(site, with_theme.replace("blue", color))
  }

  office.submit(with_brand, theme_to_brand, owned)
  office
}

test "a conflict over a client's own path is settled, and its lead still approves" with scenarios {
  with_server(() => {
    office = set_up_colors()
    groups = office.eve.get("/rollouts/2/conflicts")
    expect groups.int_at("conflicts.size") == 2 and not groups.contains("decided_by")
    for at in 0..2 {
      expect ["kind", "path", "choice"].map(field => groups.text_at("conflicts.{at}.{field}"))
        == ["both_changed", "brand.color", "keep_site"]
    }

    expect preview(office.ann, "a").text_at("conflicts.0.choice") == "keep_site"
    refused = commit(office.eve, ["a", "b", "p"])
    expect refused.status() == 409 and refused.text_at("error") == "needs_approval"
    for (site, color) in [("a", "red"), ("b", "green"), ("p", "navy")] {
      expect office.progress(site) == "needs_approval 0"
      expect office.committed(site).json_at("config") == with_brand.replace("navy", color)
    }
  })
}

test "a conflict beside a client's own path, or around it, isn't settled" with scenarios {
  with_server(() => {
    office = set_up_colors()
    office.add("c", with_theme.replace("blue", "red").replace("Arial", "Lato"))
    expect office.progress("c") == "needs_decisions 1"
    expect office.conflicts("c") == "both_changed brand.color, both_changed brand.font"
    expect not preview(office.ann, "c").json_at("conflicts.1").contains("choice")

    office.add("d", with_theme.replace(`,"theme":{"color":"blue","font":"Arial"}`, ""))
    expect office.conflicts("d") == "client_deleted brand"
      and office.progress("d") == "needs_decisions 1"
    expect not preview(office.ann, "d").contains("choice")
  })
}

test "an engineer's decision wins over a client's own path" with scenarios {
  with_server(() => {
    office = set_up_colors()
    for site in ["a", "b"] { approve(office.ann, site) }
    expect office.decide_first("a", "take_standard") == with_brand
    expect office.progress("a") == "needs_approval 0" and office.progress("b") == "approved 0"
    groups = office.eve.get("/rollouts/2/conflicts")
    for at in 0..2 {
      expect groups.json_at("conflicts.{at}").contains("decided_by")
        == (groups.text_at("conflicts.{at}.site") == "red")
    }

    expect office.decide_first("b", "keep_site") == with_brand.replace("navy", "green")
    expect office.progress("b") == "approved 0"
    expect office.eve.get("/rollouts/2/conflicts").body.count("decided_by") == 2
  })
}

test "a conflict that turns up after a restart and an edit is settled too" with scenarios {
  with_server(() => {
    office = set_up_colors()
    restart()
    customize(office.ann, "p", "blue", "pink")
    expect office.progress("p") == "needs_approval 0"
    expect preview(office.ann, "p").json_at("config") == with_brand.replace("navy", "pink")
  })
}

test "a conflict inside a client's own path is settled, but not in a reversal" with scenarios {
  with_server(() => {
    office = set_up_colors(`"menu"`)
    _ = office.committed("p")
    customize(office.ann, "p", "/blog", "/x")
    refused = reverse_wave(office.eve, 1)
    expect refused.status() == 409 and refused.text_at("error") == "needs_decisions"
    expect refused.int_at("conflicts.size") == 1
      and refused.text_at("conflicts.0.kind") == "both_changed"
      and refused.text_at("conflicts.0.path") == "menu[blog].url"

    office.add("e", with_theme.replace(`,{"id":"blog","url":"/b"}`, ""))
    expect office.conflicts("e") == "client_deleted menu[blog]"
    site = office.committed("e")
    expect site.json_at("config.menu") == `[{"id":"home"}]`
      and site.json_at("deleted_items") == `["menu[blog]"]`
    expect office.progress("a") == "needs_decisions 1"
  })
}

test "the next standard doesn't inherit the clients' own paths" with scenarios {
  with_server(() => {
    var office = set_up_colors()
    office.submit(with_brand.replace("navy", "black"))
    expect office.progress("a") == "needs_decisions 1"
    expect office.for_version(2).progress("a") == "needs_approval 0"
    expect office.ann.get("/standards/2").json_at("client_owned") == `["brand.color"]`
    expect office.ann.get("/standards/3").json_at("client_owned") == "[]"
  })
}

test "a blocked rename is only settled if that loses no customization" with scenarios {
  with_server(() => {
    office = set_up_colors(`"brand"`)
    own = with_theme.replace(`{"menu"`, `{"brand":"Acme","menu"`)
    office.add("plain", own)
    office.add("red", own.replace("blue", "red"))
    expect office.conflicts("plain") == "rename_blocked brand"
      and office.conflicts("red") == "rename_blocked brand"
    expect office.progress("plain") == "needs_approval 0"
    expect office.progress("red") == "needs_decisions 1"
    expect approve_seen(office.ann, "red", preview(office.ann, "red")).text_at("error")
      == "needs_decisions"

    _ = office.decide_first("red", "keep_site")
    expect office.committed("red").json_at("config") == office.committed("plain").json_at("config")
  })
}

test "a group has no choice while it's open for one of its sites" with scenarios {
  (plain, customized) = each(("a", "b"), ("b", "a"))
  with_server(() => {
    // The value 2 is the client's own on version 1, and the standard's on version 2.
    var office = with_versions(`{"x":1}`, `{"x":2}`)
    office.add(customized, `{"x":2,"y":0}`)
    expect add_site(office.eve, plain, office.ann_id, version: 2).status() == 201
    customize(office.ann, plain, "2", `2,"y":0`)
    office.submit(`{"y":3}`, `{"from":"x","to":"y"}`, owned: `"y"`)

    expect office.progress(plain) == "needs_approval 0"
    expect office.progress(customized) == "needs_decisions 1"
    groups = office.eve.get("/rollouts/3/conflicts")
    expect groups.json_at("conflicts.0.sites") == `["a","b"]` and not groups.contains("choice")
  })
}

test "a conflict that a decision uncovers isn't settled against that decision" with scenarios {
  with_server(() => {
    var office = Office(`{"phone":"111","contact":{"email":"a@x"}}`)
    eve = office.eve
    office.add("a", `{"phone":"111","support":"Call us"}`)
    second = `{"support":{"email":"a@x","phone":"111"}}`
    renames = `{"from":"contact","to":"support"},{"from":"phone","to":"support.phone"}`
    office.submit(second, renames, owned: `"support"`)
    expect office.progress("a") == "needs_approval 0"
    expect preview(eve, "a").json_at("config") == `{"support":"Call us"}`

    _ = office.decide_first("a", "take_standard")
    expect office.progress("a") == "needs_decisions 1"
    expect office.conflicts("a") == "rename_blocked support, rename_blocked support"

    expect decide(eve, preview(eve, "a").text_at("conflicts.1.id"), "take_standard").status() == 204
    expect office.committed("a").json_at("config") == second
  })
}

// Site a has gone from `first` to `second` in a wave, and has then been edited into `edited`.
fn set_up_edited(first: Str, second: Str, renames: Str, edited: Str) -> Office {
  var office = Office(first, ["a"])
  office.submit(second, renames)
  office.roll_out(["a"])
  office.set_config("a", edited)
  office
}

// Commits site a with `keep_site` for any conflict, and returns its configuration.
fn Office.try_again(self) -> Text {
  @decide_all("keep_site")
  @roll_out(["a"])
  config_of(@ann, "a")
}

fn set_up_deleted_popup() -> Office {
  office = set_up_edited(
    `{"title":"T","popup":"Join us"}`,
    `{"title":"T","popup":{"text":"Join us","enabled":true}}`,
    `{"from":"popup","to":"popup.text"}`,
    `{"title":"T"}`,
  )
  expect office.go_back(1) == 0
  office
}

test "a deleted setting whose path is renamed and used again is asked about in a second wave"
    with scenarios {
  with_server(() => {
    office = set_up_deleted_popup()
    for wave in 2..=3 {
      expect office.content("a") == (`{"title":"T"}`, `["popup"]`)
      expect office.conflicts("a") == "setting_returns popup"
      _ = office.try_again()
      expect office.content("a") == (`{"title":"T"}`, `["popup"]`)
      office.set_config("a", `{"title":"U"}`)
      office.set_config("a", `{"title":"T"}`)
      expect office.go_back(wave) == 0
    }
  })
}

const with_old_blog = `{"menu":[{"id":"blog","url":"/b"}]}`
const with_news = `{"menu":[{"id":"news","url":"/b"}]}`
const with_new_blog = `{"menu":[{"id":"news","url":"/b"},{"id":"blog","url":"/new"}]}`
const blog_to_news = `{"from":"menu[blog]","to":"menu[news]"}`

test "a deleted item whose path is renamed and used again is asked about in a second wave"
    with scenarios {
  (edited, choice) = (each(`{"menu":[]}`, with_news), each("keep_site", "take_standard"))
  with_server(() => {
    office = set_up_edited(with_old_blog, with_new_blog, blog_to_news, edited)
    _ = office.go_back(1, choice)
    expect office.conflicts("a") == "item_returns menu[blog]"
    expect office.try_again() == edited
  })
}

test "a client who only deleted the renamed item gets the new one in each wave, unasked"
    with scenarios {
  title = each("", `,"title":"T"`)
  with_server(() => {
    var office = Office(with_old_blog, ["a"])
    office.set_config("a", `{"menu":[]}`)
    office.submit(with_new_blog, blog_to_news)
    office.roll_out(["a"])
    expected = `{"menu":[{"id":"blog","url":"/new"}]`
    expect config_of(office.ann, "a") == expected + `}`

    office.set_config("a", expected + title + `}`)
    expect office.go_back(1) == 0 and config_of(office.ann, "a") == `{"menu":[]` + title + `}`
    expect office.conflicts("a") == "" and office.try_again() == expected + title + `}`
  })
}

test "a deleted group isn't back as an empty one, if it had replaced another setting"
    with scenarios {
  with_server(() => {
    var office = Office(`{"g":1,"h":{"a":2}}`, ["a"])
    office.submit(`{"g":1,"h":{"old":{"a":2}}}`, `{"from":"h","to":"h.old"}`)
    office.submit(`{"g":{"old":{"a":2}}}`, `{"from":"h","to":"g"}`)
    office.roll_out(["a"])
    office.set_config("a", `{}`)
    _ = office.go_back(1)
    expect office.try_again() == `{}`
  })
}

test "such a deletion holds for a standard that replaces its own, unless the site forgets it"
    with scenarios {
  (forgets, asked) = each((false, "setting_returns popup"), (true, ""))
  with_server(() => {
    var office = set_up_deleted_popup()
    expect office.eve.delete("/standards/2").status() == 204
    office.version = 1
    office.submit(`{"title":"T","popup":{"body":"Join us"}}`, `{"from":"popup","to":"popup.body"}`)
    body = edit_body(4, `{"title":"T"},"forget_deleted":` + "{forgets}")
    expect office.ann.put("/sites/a/config", body).status() == 200
    expect office.conflicts("a") == asked
  })
}

fn set_up_phone(edited: Str) -> Office {
  renames = `{"from":"phone","to":"fax"}`
  set_up_edited(`{"phone":"111"}`, `{"fax":"111","phone":"222"}`, renames, edited)
}

test "an edit that a reversal keeps isn't moved to another setting by the next wave"
    with scenarios {
  with_server(() => {
    office = set_up_phone(`{"fax":"111","phone":"999"}`)
    expect office.go_back(1) == 1 and config_of(office.ann, "a") == `{"phone":"999"}`
    expect office.try_again() == `{"fax":"111","phone":"999"}`

    // That holds for a third wave too, and the fax is no longer taken for the phone.
    office.set_config("a", `{"fax":"555","phone":"999"}`)
    _ = office.go_back(2)
    expect office.try_again() == `{"fax":"555","phone":"999"}`
  })
}

test "nor is one in a group, an item or a field, or a client's own setting" with scenarios {
  (first, second, renames, edited) = each(
    (
      `{"ads":{"top":true}}`,
      `{"ads":{"slots":{"top":true},"tracking":true}}`,
      `{"from":"ads","to":"ads.slots"}`,
      `{"ads":{"slots":{"top":true},"tracking":false}}`,
    ),
    (with_old_blog, with_new_blog, blog_to_news, with_new_blog.replace("/new", "/mine")),
    (
      with_old_blog,
      `{"menu":[{"id":"blog","href":"/b","url":"/new"}]}`,
      `{"in":"menu","from":"url","to":"href"}`,
      `{"menu":[{"id":"blog","href":"/b","url":"/mine"}]}`,
    ),
    (`{"a":1}`, `{"b":1}`, `{"from":"a","to":"b"}`, `{"a":2,"b":1}`),
    // The client's value happens to be the one that the old setting had.
    (`{"a":1}`, `{"a":2,"b":1}`, `{"from":"a","to":"b"}`, `{"a":1,"b":1,"own":0}`),
  )
  with_server(() => {
    office = set_up_edited(first, second, renames, edited)
    expect office.go_back(1) == 1 and office.try_again() == edited
  })
}

test "an edit of a kept place, between a reversal and the next wave, stays there too"
    with scenarios {
  (edited, forgets) = (each(`{"phone":"777"}`, `{}`), each(false, true))
  with_server(() => {
    office = set_up_phone(`{"fax":"111","phone":"999"}`)
    _ = office.go_back(1)
    body = edit_body(4, edited + `,"forget_deleted":` + "{forgets}")
    expect office.ann.put("/sites/a/config", body).status() == 200
    expect office.try_again()
      == edited.replace(`{"`, `{"fax":"111","`).replace("\{}", `{"fax":"111"}`)
  })
}

test "the next wave renames no field of an item that a reversal kept from going back"
    with scenarios {
  start_with = each(`"id":"e","v":1`, `"id":"e"`)
  with_server(() => {
    var office = Office(`{"f":[{"id":"e","v":1}],"g":[]}`, ["a"])
    office.set_config("a", `{"f":[{` + start_with + `}],"g":[]}`)
    office.submit(
      `{"f":[{"id":"e","x":0}],"g":[{"id":"b","u":1,"v":2}]}`,
      `{"from":"f[e]","to":"g[b]"},{"in":"f","from":"v","to":"u"}`,
    )
    office.roll_out(["a"])
    edited = `{"f":[{"id":"e","x":9}],"g":[{"id":"b","v":3}]}`
    office.set_config("a", edited)
    _ = office.go_back(1)
    expect office.try_again() == edited
  })
}

test "a kept edit stays if its wave skipped a version, and the site then takes each"
    with scenarios {
  with_server(() => {
    var office = Office(`{"tel":"111"}`, ["a"])
    office.submit(`{"phone":"111"}`, `{"from":"tel","to":"phone"}`)
    office.submit(`{"fax":"111","phone":"222"}`, `{"from":"phone","to":"fax"}`)
    office.roll_out(["a"])
    office.set_config("a", `{"fax":"111","phone":"999"}`)
    _ = office.go_back(1)
    expect office.for_version(2).try_again() == `{"phone":"999"}`
    expect office.try_again() == `{"fax":"111","phone":"999"}`
  })
}

test "an edit of a renamed setting goes back and forward again, unasked" with scenarios {
  with_server(() => {
    office = set_up_phone(`{"fax":"555","phone":"222"}`)
    expect office.go_back(1) == 0 and config_of(office.ann, "a") == `{"phone":"555"}`
    expect office.conflicts("a") == "" and office.try_again() == `{"fax":"555","phone":"222"}`
  })
}
