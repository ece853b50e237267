// Committing approved sites in waves.
import tasks
import server/scenarios
import ../main { with_server }
import ./office { first_standard, Office, second_standard, set_up_approved, set_up_rollout }
import ./requests { approve, commit, config_of, customize, edit_body }

test "approved sites are committed in waves" with scenarios {
  with_server(() => {
    office = set_up_approved()
    Office { eve, ann, bo_id, .. } = office
    expect commit(ann, ["acme"]).status() == 403
    expect commit(eve, ["acme", "apex"]).int_at("wave") == 1
    expect office.statuses() == "done done approved"
    expect config_of(ann, "acme") == second_standard.replace("navy", "red")
    expect config_of(ann, "apex") == second_standard
    expect eve.get("/rollouts/2/conflicts").json_at("conflicts.0.sites") == `["bolt"]`

    expect commit(eve, ["bolt"]).text_at("sites.0.approved_by") == bo_id
    expect config_of(eve, "bolt")
      == `{"brand":{"color":"red"},"menu":[{"id":"home"},{"id":"help"}]}`
    expect eve.get("/waves").int_at("waves.size") == 2
  })
}

test "a wave with one site that isn't ready changes none" with scenarios {
  with_server(() => {
    Office { eve, bo, .. } = set_up_approved()
    customize(bo, "bolt", "home", "start")
    refused = commit(eve, ["apex", "bolt"])
    expect refused.text_at("error") == "needs_approval" and refused.text_at("field") == "sites.bolt"
    expect commit(eve, ["apex", "nowhere"]).text_at("error") == "no_site"
    expect commit(eve, ["apex", "apex"]).status() == 400 and commit(eve, []).status() == 400
    expect commit(eve, ["acme"]).status() == 201
    expect commit(eve, ["apex", "acme"]).text_at("error") == "done"
    expect config_of(eve, "apex") == first_standard
  })
}

test "a site that skipped a version follows the renames of both" with scenarios {
  with_server(() => {
    var office = set_up_rollout()
    Office { eve, ann, .. } = copy office
    office.submit(`{"look":{"color":"blue"}}`, `{"from":"brand","to":"look"}`)
    approve(ann, "acme", version: 3)
    expect commit(eve, ["acme"], version: 3).int_at("sites.0.from_version") == 1
    expect config_of(ann, "acme") == `{"look":{"color":"red"}}`
  })
}

test "of an edit and two waves that race for a site, exactly one happens" with scenarios {
  with_server(() => {
    Office { eve, ann, .. } = set_up_approved()
    replies = simulate(only: [], () => tasks.map_index(3, i => {
      if i == 0 { ann.put("/sites/apex/config", edit_body(1, `{}`)) } else { commit(eve, ["apex"]) }
    }))

    expect replies.count(reply => reply.status() == 409) == 2
    expect config_of(ann, "apex") == if replies[0].status() == 200 { `{}` } else { second_standard }
  })
}

test "whatever fails, a wave is all or nothing, and a retry doesn't repeat it" with scenarios {
  with_server(() => {
    office = set_up_approved()
    eve = office.eve.with_header("idempotency-key", "wave")
    reply = simulate(() => commit(eve, ["acme", "apex", "bolt"]))
    after = office.statuses()
    expect after == "done done done"
      or (after == "approved approved approved" and reply.end is not :status(201))

    expect commit(eve, ["acme", "apex", "bolt"]).int_at("wave") == 1
    expect office.statuses() == "done done done" and eve.get("/waves").int_at("waves.size") == 1
  })
}
