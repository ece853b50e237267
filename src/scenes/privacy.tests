// What a lead is told doesn't depend on another lead's sites. src/main.tests tries every route.
import server/scenarios { Reply, TestClient }
import ../main { with_server }
import ./office { Office, set_up_sites }
import ./requests {
  add_site, approve, approve_seen, commit, customize, decide, edit_body, preview, reverse_wave,
  submit,
}

// Every page of a lead's conflicts, one at a time.
fn conflict_pages(lead: TestClient) -> List<Reply> {
  var pages = List<Reply>(), from = ""
  loop {
    page = lead.get("/rollouts/2/conflicts?limit=1&from={from}")
    pages.push(page)
    if not page.contains("next") { return pages }
    from = page.text_at("next")
  }
}

// All that Bo can read, and each of his writes to a site that isn't his.
fn all_that_bo_is_told(bo: TestClient) -> List<Text> {
  var replies = conflict_pages(bo)
  for route in [
    "/sites", "/standards", "/waves", "/members", "/rollouts/2", "/rollouts/2/conflicts",
  ] {
    replies.push(bo.get(route))
  }

  for site in ["able", "acme", "bolt"] {
    replies += [bo.get("/sites/{site}"), preview(bo, site), preview(bo, site, version: 9)]
    if site == "bolt" { continue }
    for revision in 0..4 {
      replies.push(bo.put("/sites/{site}/config", edit_body(revision, `{}`)))
    }

    replies.push(approve_seen(bo, site, preview(bo, "bolt")))
    replies.push(bo.delete("/rollouts/2/sites/{site}/approval"))
  }

  replies.map(reply => "{reply.status()} {reply.body}")
}

// `two_worlds` would try every word of the scene in all three inputs of the conflicts' route, which
// is over 100,000 requests.
test "nothing that happens to one lead's sites changes what another is told" with scenarios {
  with_server(() => {
    Office { eve, ann, bo, ann_id, .. } = set_up_sites()
    customize(bo, "bolt", "blue", "red")
    customize(bo, "bolt", `"}`, `","n":1}`)
    expect submit(eve, 1, `{"color":"navy","menu":[]}`).status() == 201
    expect conflict_pages(bo).size == 3
    told = all_that_bo_is_told(bo)

    for step in 0..7 {
      match step {
        0 => expect add_site(eve, "able", ann_id).status() == 201
        1 => customize(ann, "able", "blue", "red")             // This is one of Bo's conflicts too.
        2 => customize(ann, "acme", `"blog"`, `"blog","n":2`)  // This falls among his.
        3 => {
          id = preview(ann, "acme").text_at("conflicts.0.id")
          expect decide(eve, id, "keep_site").status() == 204
        }
        4 => approve(ann, "acme")
        5 => expect commit(eve, ["acme"]).status() == 201
        else => expect reverse_wave(eve, 1).status() == 200
      }

      expect all_that_bo_is_told(bo) == told
    }
  })
}
