// Listing and deciding a rollout's conflicts.
import server/scenarios
import ../main { with_server }
import ./office {
  color_to_brand, Office, second_standard, set_up_rollout, set_up_sites, with_versions,
}
import ./requests { add_site, config_of, customize, decide, preview }

test "identical conflicts are grouped, and an engineer decides them once" with scenarios {
  with_server(() => {
    office = set_up_rollout()
    Office { eve, ann, .. } = office
    groups = eve.get("/rollouts/2/conflicts")
    id = groups.text_at("conflicts.0.id")
    expect groups.body.replace(id, "ID")
      == `{"conflicts":[{"id":"ID","path":"brand.color",`
        + `"kind":"both_changed","base":"blue","site":"red","standard":"navy","sites":["acme","bolt"]}]}`
    expect ann.get("/rollouts/2/conflicts").json_at("conflicts.0.sites") == `["acme"]`

    expect decide(ann, id, "keep_site").status() == 403
    expect decide(eve, "x", "keep_site").status() == 409
    expect decide(eve, id, "keep_site", version: 3).status() == 404
    office.decide_all("take_standard")
    expect ann.get("/rollouts/2/conflicts").text_at("conflicts.0.choice") == "take_standard"

    // The decision was about red, so it doesn't cover a color that's chosen later.
    customize(ann, "acme", "red", "green")
    expect not ann.get("/rollouts/2/conflicts").contains("take_standard")
  })
}

test "pages of conflicts have every group once, with all of its sites" with scenarios {
  with_server(() => {
    var office = set_up_sites()
    Office { eve, ann_id, .. } = copy office
    for i in 0..10 {
      expect add_site(eve, "s{i}", ann_id).status() == 201
      customize(eve, "s{i}", "blue", "shade {i % 5}")
    }

    office.submit(second_standard, color_to_brand)
    var from = "", shades = List<Text>()
    for size in [2, 2, 1] {
      page = eve.get("/rollouts/2/conflicts?limit=2&from={from}")
      expect page.int_at("conflicts.size") == size and page.contains("next") == (size == 2)
      for i in 0..size {
        expect page.int_at("conflicts.{i}.sites.size") == 2
        shades.push(page.text_at("conflicts.{i}.site"))
      }

      if size == 2 { from = page.text_at("next") }
    }

    expect shades.sorted() == List.filled_by(5, i => "shade {i}")
    expect eve.get("/rollouts/2/conflicts?from=zz").status() == 400
  })
}

test "a blocked rename shows what it would put in the client's place" with scenarios {
  with_server(() => {
    var office = set_up_sites()
    Office { eve, ann, .. } = copy office
    customize(ann, "acme", `"blue"`, `"red","brand":"Acme"`)
    office.submit(second_standard, color_to_brand)
    shown = preview(ann, "acme")
    expect shown.json_at("conflicts").replace(shown.text_at("conflicts.0.id"), "ID")
      == `[{"id":"ID","path":"brand","kind":"rename_blocked","renamed_from":["color"],`
        + `"site":"Acme","standard":{"color":"red"}}]`
  })
}

test "a value is shown before it's dropped with a list that has a renamed item and field"
    with scenarios {
  with_server(() => {
    first = `{"nav":[{"id":"blog","url":"/b"},{"id":"jobs","url":"/j"}]}`
    office = with_versions(
      first,
      `{"menu":[{"id":"blog","href":"/b"},{"id":"careers","href":"/j"}]}`,
      `{"from":"nav","to":"menu"},{"from":"nav[jobs]","to":"menu[careers]"},`
        + `{"in":"nav","from":"url","to":"href"}`,
    )
    site =
      first.replace(`{"nav"`, `{"menu":[{"id":"own"}],"nav"`).replace(`"/b"`, `"/b","href":"/h"`)
    office.add("a", site.replace("/b", "/mine"))
    office.add("b", site)

    groups = office.eve.get("/rollouts/2/conflicts")
    listed = List.filled_by(groups.int_at("conflicts.size"), at => groups.json_at("conflicts.{at}"))
    showing = listed.filter(group => group.contains(`"/mine"`))
    expect showing.size == 1
    expect showing[0].contains(`"sites":["a"]`) and not showing[0].contains("choice")
  })
}

test "a path has a backslash before each reserved character, in a rename and in a conflict"
    with scenarios {
  with_server(() => {
    office = with_versions(
      `{"logo.png":"a","m":[{"id":"x]","n":1}]}`,
      `{"logo":"a","m":[{"id":"x]","n":3}]}`,
      `{"from":"logo\\.png","to":"logo"}`,
    )
    office.add("a", `{"logo.png":"mine","m":[{"id":"x]","n":2}]}`)
    expect office.conflicts("a") == `both_changed m[x\]].n`
    office.decide_all("keep_site")
    expect office.committed("a").json_at("config") == `{"logo":"mine","m":[{"id":"x]","n":2}]}`
  })
}

test "a number is compared and kept as it's written, and a null isn't a deletion" with scenarios {
  with_server(() => {
    office = with_versions(`{"n":1,"x":1}`, `{"n":2,"x":1}`)
    office.add("a", `{"n":1.0,"x":null}`)
    expect office.conflicts("a") == "both_changed n"
    expect preview(office.ann, "a").body.contains(`"site":1.0,`)
    office.decide_all("keep_site")
    expect office.committed("a").body.contains(`"config":{"n":1.0,"x":null}`)
    expect office.content("a").1 == "[]"
  })
}

test "a decision holds for a site that's added later, and changing it leaves a committed site alone"
    with scenarios {
  with_server(() => {
    office = with_versions(`{"color":"blue"}`, `{"color":"navy"}`)
    office.add("a", `{"color":"red"}`)
    office.decide_all("keep_site")
    office.roll_out(["a"])

    office.add("b", `{"color":"red"}`)
    expect office.progress("b") == "needs_approval 0"
    office.decide_all("take_standard")
    expect office.committed("b").json_at("config") == `{"color":"navy"}`
    expect config_of(office.ann, "a") == `{"color":"red"}`
  })
}
