// Reversing a wave, with and without later edits.
import json
import server/scenarios
import ../main { with_server }
import ./office {
  color_to_brand, first_standard, Office, second_standard, set_up_approved, set_up_sites,
  with_versions,
}
import ./requests {
  approve, commit, config_of, customize, decide, decisions_body, edit_body, preview, restart,
  reverse_wave, submit,
}

test "reversing a wave gives back what its sites had, even what was decided away" with scenarios {
  with_server(() => {
    office = set_up_approved("take_standard")
    Office { eve, ann, .. } = office
    before = ["acme", "bolt"].map(site => config_of(eve, site))
    expect commit(eve, ["acme", "bolt"]).status() == 201 and commit(eve, ["apex"]).status() == 201
    expect config_of(eve, "acme") == second_standard

    expect reverse_wave(ann, 1).status() == 403 and reverse_wave(eve, 3).status() == 404
    expect reverse_wave(eve, 1).status() == 200
    expect ["acme", "bolt"].map(site => config_of(eve, site)) == before
    expect office.statuses() == "needs_approval done needs_approval"

    approve(ann, "acme")
    expect commit(eve, ["acme"]).int_at("wave") == 3
    expect reverse_wave(eve, 1).text_at("error") == "reversed"
  })
}

test "a reversal keeps later edits, and waits for a decision on those that conflict"
    with scenarios {
  (choice, help) = each(("keep_site", `,{"id":"help","url":"/faq"}`), ("take_standard", ""))
  with_server(() => {
    office = set_up_approved()
    Office { eve, ann, .. } = office
    expect commit(eve, ["bolt", "acme", "apex"]).status() == 201
    customize(ann, "apex", "navy", "teal")
    for site in ["acme", "apex"] { customize(ann, site, `"help"`, `"help","url":"/faq"`) }

    refused = reverse_wave(eve, 1)
    expect refused.status() == 409 and refused.text_at("conflicts.1.path") == "menu[help]"
    expect refused.json_at("conflicts.1.sites") == `["acme","apex"]`
    expect refused.text_at("conflicts.0.path") == "color" and refused.int_at("conflicts.size") == 2

    (over_color, over_help) = (refused.text_at("conflicts.0.id"), refused.text_at("conflicts.1.id"))
    expect reverse_wave(eve, 1, decisions_body(over_help, choice)).int_at("conflicts.size") == 1
    expect office.statuses() == "done done done"

    both = json.object().put(over_help, choice).put(over_color, "keep_site")
    reversed = reverse_wave(eve, 1, json.object().object("decisions", both).finish())
    expect reversed.text_at("reversal.decisions.{over_help}") == choice
    expect config_of(ann, "apex")
      == `{"color":"teal","menu":[{"id":"home"},{"id":"blog"}` + help + `]}`
  })
}

test "a site's waves are reversed from the last to the first" with scenarios {
  with_server(() => {
    Office { eve, ann, .. } = set_up_approved()
    expect commit(eve, ["acme", "apex"]).status() == 201
    expect submit(eve, 2, `{}`).status() == 201
    approve(ann, "apex", version: 3)
    expect commit(eve, ["apex"], version: 3).status() == 201

    expect reverse_wave(eve, 1).text_at("error") == "later_wave"
    expect eve.get("/sites/acme").int_at("version") == 2
    expect reverse_wave(eve, 2).status() == 200 and reverse_wave(eve, 1).status() == 200
    expect config_of(ann, "apex") == first_standard
  })
}

test "whatever fails, a reversal is all or nothing" with scenarios {
  with_server(() => {
    office = set_up_approved()
    eve = office.eve
    expect commit(eve, ["acme", "apex", "bolt"]).status() == 201
    reply = simulate(() => reverse_wave(eve, 1))
    after = office.statuses()
    expect after == "needs_approval needs_approval needs_approval"
      or (after == "done done done" and reply.end is not :status(200))
  })
}

test "a reversal only takes back the renames that its wave made" with scenarios {
  (choice, later_choice, expected) = each(
    ("keep_site", "take_standard", `"brand":{"color":"teal"},"color":"blue"`),
    ("take_standard", "keep_site", `"brand":{"color":"own"},"color":"teal"`),
  )
  with_server(() => {
    var office = set_up_sites()
    Office { eve, ann, .. } = copy office
    customize(ann, "acme", `"color"`, `"brand":{"color":"own"},"color"`)
    office.submit(second_standard, color_to_brand)
    id = preview(ann, "acme").text_at("conflicts.0.id")
    expect decide(eve, id, choice).status() == 204
    approve(ann, "acme")
    expect commit(eve, ["acme"]).status() == 201

    // What counts is the decision that the wave was committed under.
    expect decide(eve, id, later_choice).status() == 204
    customize(ann, "acme", ann.get("/sites/acme").text_at("config.brand.color"), "teal")
    restart()
    refused = reverse_wave(eve, 1)
    if choice == "take_standard" {
      body = decisions_body(refused.text_at("conflicts.0.id"), "keep_site")
      expect reverse_wave(eve, 1, body).status() == 200
    }

    expect config_of(ann, "acme") == first_standard.replace(`"color":"blue"`, expected)
  })
}

test "an unrelated edit doesn't make a reversal ask about an item that was deleted" with scenarios {
  with_server(() => {
    office = with_versions(
      `{"menu":[{"id":"shop","items":[{"id":"sale","url":"/s"}]}]}`,
      `{"menu":[{"id":"shop","items":[]},{"id":"sale","url":"/sale"}]}`,
      `{"from":"menu[shop].items[sale]","to":"menu[sale]"}`,
    )
    office.add("a", `{"menu":[]}`)
    _ = office.decide_first("a", "take_standard")
    expect office.committed("a").json_at("config") == `{"menu":[{"id":"sale","url":"/sale"}]}`

    customize(office.ann, "a", `{"menu"`, `{"title":"T","menu"`)
    expect reverse_wave(office.eve, 1).status() == 200
    site = office.ann.get("/sites/a")
    expect site.json_at("config") == `{"menu":[],"title":"T"}`
    expect site.json_at("deleted_items").contains(`"menu[shop]"`)
  })
}

test "a site that has only forgotten its deletions since its wave can be reversed" with scenarios {
  with_server(() => {
    var office = Office(`{"phone":"111"}`, ["a"])
    office.set_config("a", `{"own":1,"phone":"111"}`)
    office.set_config("a", `{"phone":"111"}`)
    office.submit(`{"fax":"111"}`, `{"from":"phone","to":"fax"}`)
    office.roll_out(["a"])
    body = edit_body(4, `{"fax":"111"},"forget_deleted":true`)
    expect office.ann.put("/sites/a/config", body).status() == 200
    expect office.go_back(1) == 0 and config_of(office.ann, "a") == `{"phone":"111"}`
  })
}
