// What a client deleted stays away, for as long as their site remembers it.
import server/scenarios
import ../main { with_server }
import ./office { first_standard, Office, set_up_sites }
import ./requests {
  approve, commit, config_of, customize, decide, edit_body, preview, restart, reverse_wave, submit,
}

test "a site only forgets its deleted items when it's told to, and never its standard's"
    with scenarios {
  with_server(() => {
    ann = set_up_sites().ann
    customize(ann, "acme", "blog", "sale")
    customize(ann, "acme", "sale", "news")
    expect ann.get("/sites/acme").json_at("deleted_items") == `["menu[blog]","menu[sale]"]`

    forgetful = edit_body(3, config_of(ann, "acme") + `,"forget_deleted":true`)
    expect ann.put("/sites/acme/config", forgetful).int_at("revision") == 4
    expect ann.get("/sites/acme").json_at("deleted_items") == `["menu[blog]"]`
  })
}

test "an edit with nothing to forget leaves a site's revision alone" with scenarios {
  with_server(() => {
    office = Office(`{"a":1,"b":1}`, ["p"])
    for config in [`{"a":1}`, `{}`] { office.set_config("p", config) }
    forgetful = edit_body(3, `{},"forget_deleted":true`)
    expect office.ann.put("/sites/p/config", forgetful).int_at("revision") == 3
    expect office.content("p") == (`{}`, `["a","b"]`)
  })
}

test "a deletion outlasts a standard that drops the item, and a reversal" with scenarios {
  with_server(() => {
    Office { eve, ann, .. } = set_up_sites()
    customize(ann, "acme", `,{"id":"blog"}`, "")
    without = first_standard.replace(`,{"id":"blog"}`, "")
    expect submit(eve, 1, without).status() == 201
    expect submit(eve, 2, first_standard).status() == 201
    approve(ann, "acme")
    expect commit(eve, ["acme"]).status() == 201
    expect preview(ann, "acme", version: 3).text_at("conflicts.0.kind") == "item_returns"

    id = preview(ann, "acme", version: 3).text_at("conflicts.0.id")
    expect decide(eve, id, "take_standard", version: 3).status() == 204
    approve(ann, "acme", version: 3)
    expect commit(eve, ["acme"], version: 3).status() == 201
    expect config_of(ann, "acme") == first_standard
      and ann.get("/sites/acme").json_at("deleted_items") == "[]"

    expect reverse_wave(eve, 2).status() == 200
    expect config_of(ann, "acme") == without
      and ann.get("/sites/acme").json_at("deleted_items") == `["menu[blog]"]`
  })
}

// A wave gave p and q a chat, which they deleted before the wave was reversed.
fn set_up_deleted_chat() -> Office {
  var office = Office(`{"x":1}`, ["p", "q"])
  office.submit(`{"x":1,"chat":true}`)
  office.roll_out(["p", "q"])
  for site in ["p", "q"] { office.set_config(site, `{"x":1}`) }
  expect reverse_wave(office.eve, 1).status() == 200
  restart()
  office
}

test "a deleted setting only comes back by a decision when its wave is tried again" with scenarios {
  without = (`{"x":1}`, `["chat"]`)
  (choice, expected) =
    each(("keep_site", without), ("take_standard", (`{"chat":true,"x":1}`, "[]")))
  with_server(() => {
    office = set_up_deleted_chat()
    groups = office.eve.get("/rollouts/2/conflicts")
    expect groups.int_at("conflicts.size") == 1
    expect groups.json_at("conflicts.0").replace(groups.text_at("conflicts.0.id"), "ID")
      == `{"id":"ID","path":"chat","kind":"setting_returns","standard":true,"sites":["p","q"]}`
    expect office.content("p") == without and office.content("q") == without
    expect office.ann.get("/sites/p").json_at("deleted_items") == "[]"

    office.decide_all(choice)
    office.roll_out(["p", "q"])
    expect office.content("p") == expected and office.content("q") == expected

    expect reverse_wave(office.eve, 2).status() == 200
    expect office.content("p") == without and office.content("q") == without
  })
}

test "a deleted setting is remembered through a rename, unless the site was told to forget it"
    with scenarios {
  with_server(() => {
    var office = set_up_deleted_chat()
    forgetful = edit_body(4, `{"x":1},"forget_deleted":true`)
    expect office.ann.put("/sites/p/config", forgetful).status() == 200
    third = `{"help":{"chat":true,"hours":9},"x":1}`
    office.submit(third, `{"from":"chat","to":"help.chat"}`)
    expect office.conflicts("p") == "" and preview(office.ann, "p", 3).json_at("config") == third
    expect office.conflicts("q") == "setting_returns help.chat"

    office.decide_all("keep_site")
    office.roll_out(["q"])
    expect office.content("q") == (`{"help":{"hours":9},"x":1}`, `["help.chat"]`)
  })
}

test "a setting that the standard drops and adds again is only asked about where it was deleted"
    with scenarios {
  with_server(() => {
    (full, bare) = (`{"ads":{"slot":1},"m":[{"id":"a","icon":"i"}]}`, `{"m":[{"id":"a"}]}`)
    var office = Office(full, ["p"])
    new = `{"name":"q","version":1,"lead":"` + office.ann_id + `","config":` + bare + `}`
    expect office.eve.post("/sites", new).status() == 201
    expect office.content("q") == (bare, `["ads","m[a].icon"]`)
    office.submit(bare)
    office.roll_out(["p", "q"])

    office.submit(full)
    expect office.conflicts("p") == ""
    expect office.conflicts("q") == "setting_returns ads, setting_returns m[a].icon"
    office.decide_all("keep_site")
    office.roll_out(["p", "q"])
    expect office.content("p") == (full, "[]")

    office.submit(full.replace(`"ads"`, `"y":1,"ads"`))
    office.roll_out(["q"])
    expect office.content("q") == (`{"m":[{"id":"a"}],"y":1}`, `["ads","m[a].icon"]`)
  })
}

test "a deleted setting is asked about once, and its name elsewhere not at all" with scenarios {
  second = `{"a":{"c":2},"b":{"c":1}}`
  (choice, expected) = each(("keep_site", `{"a":{},"b":{"c":1}}`), ("take_standard", second))
  with_server(() => {
    var office = Office(`{"a":{"c":1},"b":{}}`, ["p"])
    office.set_config("p", `{"a":{},"b":{}}`)
    office.submit(second)
    expect office.conflicts("p") == "client_deleted a.c"

    office.decide_all(choice)
    office.roll_out(["p"])
    expect config_of(office.ann, "p") == expected
  })
}

// Each list is written as its items' ids.
fn two_menus(main_menu: Str, footer: Str) -> Text {
  lists = [footer, main_menu].map(ids => ids.words().map(id => `{"id":"` + id + `"}`).join(","))
  `{"footer":[` + lists[0] + `],"main":[` + lists[1] + `]}`
}

test "a deleted item only arrives in another list by a decision" with scenarios {
  (choice, footer) = each(("keep_site", "legal jobs"), ("take_standard", "legal blog jobs"))
  with_server(() => {
    var office = Office(two_menus("home blog", "legal"), ["p"])
    office.set_config("p", two_menus("home", "legal"))
    office.submit(two_menus("home blog", "legal blog jobs"))
    expect office.conflicts("p") == "item_returns footer[blog]"

    office.decide_all(choice)
    office.roll_out(["p"])
    expect config_of(office.ann, "p") == two_menus("home", footer)
  })
}

test "an item that a site has is merged and given back, though one with its id was deleted"
    with scenarios {
  with_server(() => {
    first = `{"footer":[{"id":"blog","url":"/b"}],"main":[{"id":"home"},{"id":"blog"}]}`
    expected = `{"footer":[{"id":"blog","url":"/news"}],"main":[{"id":"home"}]}`
    var office = Office(first, ["p"])
    customize(office.ann, "p", `,{"id":"blog"}`, "")
    office.submit(first.replace("/b", "/news"))
    office.roll_out(["p"])
    expect config_of(office.ann, "p") == expected

    office.submit(two_menus("home blog", ""))
    office.roll_out(["p"])
    expect config_of(office.ann, "p") == two_menus("home", "")
    expect reverse_wave(office.eve, 2).status() == 200 and config_of(office.ann, "p") == expected
  })
}
