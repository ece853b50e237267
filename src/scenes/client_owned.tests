// A standard's `client_owned` paths, and the conflicts that they settle.
import server/scenarios
import ../main { with_server }
import ./office { Office, with_versions }
import ./requests {
  add_site, approve, approve_seen, commit, customize, decide, preview, restart, reverse_wave,
  submit,
}

const with_theme =
  `{"menu":[{"id":"home"},{"id":"blog","url":"/b"}],"theme":{"color":"blue","font":"Arial"}}`

const with_brand =
  `{"brand":{"color":"navy","font":"Inter"},"menu":[{"id":"home"},{"id":"blog","url":"/blog"}]}`

const theme_to_brand = `{"from":"theme","to":"brand"}`

test "the clients' own paths have to be in the new standard, and read back as they were sent"
    with scenarios {
  with_server(() => {
    eve = Office(with_theme).eve
    refused: List<(Text, Int)> = [
      (`"theme.color"`, 0),
      (`"brand.col"`, 0),
      (`""`, 0),
      (`"brand","menu[shop]"`, 1),
      (`"menu.blog"`, 0),
      (`"menu[blog].id"`, 0),
    ]

    for (owned, at) in refused {
      reply = submit(eve, 1, with_brand, theme_to_brand, owned)
      expect reply.status() == 400 and reply.text_at("error") == "bad_path"
      expect reply.text_at("field") == "client_owned[{at}]"
    }

    expect eve.get("/standards").int_at("standards.size") == 1
    accepted = each(`"brand","brand.color","menu[blog]"`, `"menu","brand","menu"`)
    expect submit(eve, 1, with_brand, theme_to_brand, accepted).int_at("version") == 2
    restart()
    expect eve.get("/standards/2").json_at("client_owned") == "[{accepted}]"
    expect eve.get("/standards/1").json_at("client_owned") == "[]"
  })
}

// Site a has made its color red and b has made it green, and p is plain.
fn set_up_colors(owned: Str = `"brand.color"`) -> Office {
  var office = Office(with_theme)
  for (site, color) in [("a", "red"), ("b", "green"), ("p", "blue")] {
    office.add(site, with_theme.replace("blue", color))
  }

  office.submit(with_brand, theme_to_brand, owned)
  office
}

test "a conflict over a client's own path is settled, and its lead still approves" with scenarios {
  with_server(() => {
    office = set_up_colors()
    groups = office.eve.get("/rollouts/2/conflicts")
    expect groups.int_at("conflicts.size") == 2 and not groups.contains("decided_by")
    for at in 0..2 {
      expect ["kind", "path", "choice"].map(field => groups.text_at("conflicts.{at}.{field}"))
        == ["both_changed", "brand.color", "keep_site"]
    }

    expect preview(office.ann, "a").text_at("conflicts.0.choice") == "keep_site"
    refused = commit(office.eve, ["a", "b", "p"])
    expect refused.status() == 409 and refused.text_at("error") == "needs_approval"
    for (site, color) in [("a", "red"), ("b", "green"), ("p", "navy")] {
      expect office.progress(site) == "needs_approval 0"
      expect office.committed(site).json_at("config") == with_brand.replace("navy", color)
    }
  })
}

test "a conflict beside a client's own path, or around it, isn't settled" with scenarios {
  with_server(() => {
    office = set_up_colors()
    office.add("c", with_theme.replace("blue", "red").replace("Arial", "Lato"))
    expect office.progress("c") == "needs_decisions 1"
    expect office.conflicts("c") == "both_changed brand.color, both_changed brand.font"
    expect not preview(office.ann, "c").json_at("conflicts.1").contains("choice")

    office.add("d", with_theme.replace(`,"theme":{"color":"blue","font":"Arial"}`, ""))
    expect office.conflicts("d") == "client_deleted brand"
      and office.progress("d") == "needs_decisions 1"
    expect not preview(office.ann, "d").contains("choice")
  })
}

test "an engineer's decision wins over a client's own path" with scenarios {
  with_server(() => {
    office = set_up_colors()
    for site in ["a", "b"] { approve(office.ann, site) }
    expect office.decide_first("a", "take_standard") == with_brand
    expect office.progress("a") == "needs_approval 0" and office.progress("b") == "approved 0"
    groups = office.eve.get("/rollouts/2/conflicts")
    for at in 0..2 {
      expect groups.json_at("conflicts.{at}").contains("decided_by")
        == (groups.text_at("conflicts.{at}.site") == "red")
    }

    expect office.decide_first("b", "keep_site") == with_brand.replace("navy", "green")
    expect office.progress("b") == "approved 0"
    expect office.eve.get("/rollouts/2/conflicts").body.count("decided_by") == 2
  })
}

test "`client_owned` settles a conflict that turns up after a restart and an edit" with scenarios {
  with_server(() => {
    office = set_up_colors()
    restart()
    customize(office.ann, "p", "blue", "pink")
    expect office.progress("p") == "needs_approval 0"
    expect preview(office.ann, "p").json_at("config") == with_brand.replace("navy", "pink")
  })
}

test "a conflict inside a client's own path is settled, but not in a reversal" with scenarios {
  with_server(() => {
    office = set_up_colors(`"menu"`)
    _ = office.committed("p")
    customize(office.ann, "p", "/blog", "/x")
    refused = reverse_wave(office.eve, 1)
    expect refused.status() == 409 and refused.text_at("error") == "needs_decisions"
    expect refused.int_at("conflicts.size") == 1
      and refused.text_at("conflicts.0.kind") == "both_changed"
      and refused.text_at("conflicts.0.path") == "menu[blog].url"

    office.add("e", with_theme.replace(`,{"id":"blog","url":"/b"}`, ""))
    expect office.conflicts("e") == "client_deleted menu[blog]"
    site = office.committed("e")
    expect site.json_at("config.menu") == `[{"id":"home"}]`
      and site.json_at("deleted_items") == `["menu[blog]"]`
    expect office.progress("a") == "needs_decisions 1"
  })
}

test "the next standard doesn't inherit the clients' own paths" with scenarios {
  with_server(() => {
    var office = set_up_colors()
    office.submit(with_brand.replace("navy", "black"))
    expect office.progress("a") == "needs_decisions 1"
    expect office.for_version(2).progress("a") == "needs_approval 0"
    expect office.ann.get("/standards/2").json_at("client_owned") == `["brand.color"]`
    expect office.ann.get("/standards/3").json_at("client_owned") == "[]"
  })
}

test "a blocked rename is only settled if that loses no customization" with scenarios {
  with_server(() => {
    office = set_up_colors(`"brand"`)
    own = with_theme.replace(`{"menu"`, `{"brand":"Acme","menu"`)
    office.add("plain", own)
    office.add("red", own.replace("blue", "red"))
    expect office.conflicts("plain") == "rename_blocked brand"
      and office.conflicts("red") == "rename_blocked brand"
    expect office.progress("plain") == "needs_approval 0"
    expect office.progress("red") == "needs_decisions 1"
    expect approve_seen(office.ann, "red", preview(office.ann, "red")).text_at("error")
      == "needs_decisions"

    _ = office.decide_first("red", "keep_site")
    expect office.committed("red").json_at("config") == office.committed("plain").json_at("config")
  })
}

test "a group has no choice while it's open for one of its sites" with scenarios {
  (plain, customized) = each(("a", "b"), ("b", "a"))
  with_server(() => {
    // The value 2 is the client's own on version 1, and the standard's on version 2.
    var office = with_versions(`{"x":1}`, `{"x":2}`)
    office.add(customized, `{"x":2,"y":0}`)
    expect add_site(office.eve, plain, office.ann_id, version: 2).status() == 201
    customize(office.ann, plain, "2", `2,"y":0`)
    office.submit(`{"y":3}`, `{"from":"x","to":"y"}`, owned: `"y"`)

    expect office.progress(plain) == "needs_approval 0"
    expect office.progress(customized) == "needs_decisions 1"
    groups = office.eve.get("/rollouts/3/conflicts")
    expect groups.json_at("conflicts.0.sites") == `["a","b"]` and not groups.contains("choice")
  })
}

test "a conflict that a decision uncovers isn't settled against that decision" with scenarios {
  with_server(() => {
    var office = Office(`{"phone":"111","contact":{"email":"a@x"}}`)
    eve = office.eve
    office.add("a", `{"phone":"111","support":"Call us"}`)
    second = `{"support":{"email":"a@x","phone":"111"}}`
    renames = `{"from":"contact","to":"support"},{"from":"phone","to":"support.phone"}`
    office.submit(second, renames, owned: `"support"`)
    expect office.progress("a") == "needs_approval 0"
    expect preview(eve, "a").json_at("config") == `{"support":"Call us"}`

    _ = office.decide_first("a", "take_standard")
    expect office.progress("a") == "needs_decisions 1"
    expect office.conflicts("a") == "rename_blocked support, rename_blocked support"

    expect decide(eve, preview(eve, "a").text_at("conflicts.1.id"), "take_standard").status() == 204
    expect office.committed("a").json_at("config") == second
  })
}
