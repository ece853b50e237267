// Previews, and the leads' approvals of them.
import server/scenarios
import ../main { with_server }
import ./office { Office, second_standard, set_up_rollout, with_versions }
import ./requests { approve, approve_seen, commit, customize, preview, reassign }

test "only a site's own lead approves it, once its conflicts are decided" with scenarios {
  with_server(() => {
    office = set_up_rollout()
    Office { eve, ann, bo, .. } = office
    expect office.statuses() == "needs_decisions needs_approval needs_decisions"
    expect bo.get("/rollouts/2").int_at("sites.size") == 1 and preview(bo, "acme").status() == 404
    expect approve_seen(ann, "acme", preview(ann, "acme")).text_at("error") == "needs_decisions"

    office.decide_all("keep_site")
    seen = preview(ann, "acme")
    expect seen.json_at("config") == second_standard.replace("navy", "red")
    expect seen.text_at("conflicts.0.choice") == "keep_site" and seen.int_at("changes.size") == 3
    expect approve_seen(eve, "acme", seen).status() == 403
    expect approve_seen(bo, "acme", seen).status() == 404
    expect approve_seen(ann, "acme", seen).status() == 204
    expect office.statuses() == "approved needs_approval needs_approval"
  })
}

type Upset = edited | redecided | reassigned | lead_disabled | withdrawn

test "an approval lapses when what it was given for changes" with scenarios {
  upset = each(Upset.all)
  with_server(() => {
    office = set_up_rollout()
    Office { eve, ann, ann_id, bo_id, .. } = office
    office.decide_all("keep_site")
    seen = preview(ann, "acme")
    approve(ann, "acme")
    customize(ann, "acme", "red", "red")
    expect preview(eve, "acme").text_at("status") == "approved"

    match upset {
      :edited => customize(ann, "acme", "blog", "news")
      :redecided => office.decide_all("take_standard")
      :reassigned => for lead in [bo_id, ann_id] {
        expect reassign(eve, "acme", lead).status() == 200
      }
      :lead_disabled => expect eve.delete("/members/{ann_id}").status() == 204
      :withdrawn => expect ann.delete("/rollouts/2/sites/acme/approval").status() == 204
    }

    expect preview(eve, "acme").text_at("status") == "needs_approval"
    if upset is :edited | :redecided {
      expect approve_seen(ann, "acme", seen).text_at("error") == "stale"
    }
  })
}

test "an approval comes back with the decision that it was given under, and ends with its wave"
    with scenarios {
  with_server(() => {
    office = with_versions(`{"color":"blue"}`, `{"color":"navy"}`)
    office.add("a", `{"color":"red"}`)
    office.decide_all("keep_site")
    expect office.ann.delete("/rollouts/2/sites/a/approval").status() == 404
    approve(office.ann, "a")

    office.decide_all("take_standard")
    expect office.statuses() == "needs_approval"
    office.decide_all("keep_site")
    expect office.statuses() == "approved"

    expect commit(office.eve, ["a"]).status() == 201
    refused = preview(office.ann, "a")
    expect refused.status() == 409 and refused.text_at("error") == "done"
  })
}
