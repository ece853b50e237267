// Adding, editing and reassigning sites.
import tasks
import server/scenarios
import ../main { with_server }
import ./office { first_standard, Office, set_up_sites }
import ./requests { add_member, add_site, config_of, customize, edit_body, reassign }

test "a site starts as its standard, and its lead customizes it" with scenarios {
  with_server(() => {
    Office { eve, ann, ann_id, .. } = set_up_sites()
    expect config_of(ann, "acme") == first_standard
    customize(ann, "acme", `,{"id":"blog"}`, "")
    expect ann.get("/sites/acme").json_at("deleted_items") == `["menu[blog]"]`
    expect ann.get("/sites/acme").json_at("customizations")
      == `[{"path":"menu[blog]","kind":"removed","from":{"id":"blog"}}]`
    expect ann.put("/sites/acme/config", edit_body(1, `{}`)).text_at("error") == "stale"

    expect add_site(eve, "acme", ann_id).text_at("error") == "taken"
    expect add_site(eve, "Not a name", ann_id).text_at("field") == "name"
    expect add_site(eve, "new", ann_id, version: 9).text_at("field") == "version"
    expect add_site(eve, "new", add_member(eve, "ed", "engineer")).text_at("field") == "lead"
  })
}

test "a lead has a site only while it's theirs" with scenarios {
  with_server(() => {
    Office { eve, ann, bo, bo_id, .. } = set_up_sites()
    expect bo.get("/sites").int_at("sites.size") == 1
      and eve.get("/sites").int_at("sites.size") == 3
    expect bo.get("/sites/acme").status() == 404
    expect bo.put("/sites/acme/config", edit_body(1, `{}`)).status() == 404
    expect reassign(bo, "acme", bo_id).status() == 403

    expect reassign(eve, "acme", bo_id).status() == 200
    expect bo.get("/sites/acme").status() == 200 and ann.get("/sites/acme").status() == 404
  })
}

test "of two edits to the same revision, only one is saved" with scenarios {
  with_server(() => {
    ann = set_up_sites().ann
    configs = [`{"a":1}`, `{"a":2}`]
    statuses = simulate(only: [], () => {
      tasks.map_index(2, i => ann.put("/sites/acme/config", edit_body(1, configs[i])).status())
    })

    expect statuses.sorted() == [200, 409]
    expect config_of(ann, "acme") == configs[if statuses[0] == 200 { 0 } else { 1 }]
  })
}

test "a site can't be assigned to a lead who's disabled" with scenarios {
  with_server(() => {
    Office { eve, ann_id, bo_id, .. } = Office(`{}`, ["a"])
    expect eve.delete("/members/{bo_id}").status() == 204
    refused = reassign(eve, "a", bo_id)
    expect refused.status() == 400 and refused.text_at("field") == "lead"
    site = eve.get("/sites/a")
    expect site.text_at("lead") == ann_id and site.int_at("revision") == 1
  })
}
