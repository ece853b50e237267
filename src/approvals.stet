// The routes for reviewing what a rollout would do to each site, and approving that.
import error
import json { Json, RawJson }
import server/http { Request, Response, SignedIn }
import server/verbs { Verbs }
import ./access { Found }
import ./conflicts { ConflictView }
import ./differences { Difference }
import ./plans { Review, Status }
import ./state { Approval, database, State }
import ./tree_json

pub fn add_routes(edit router: http.Router<Text>) {
  router.read("GET /rollouts/:version", show_progress)
  router.read("GET /rollouts/:version/sites/:name", preview)
  router.write("PUT /rollouts/:version/sites/:name/approval", approve)
  router.write("DELETE /rollouts/:version/sites/:name/approval", withdraw)
}

data SiteProgress is Json { name: Text, lead: Text, status: Status, open_conflicts: Int }
data Progress is Json { sites: List<SiteProgress> }

fn show_progress(caller: SignedIn<Text>, request: Request, version: Int) -> Progress {
  database.read(request, state => {
    rollout = plans.rollout(state, version)
    sites = access.sites(state, access.viewer_for(caller)).map(found => {
      (status, open_conflicts) = match rollout.review(state, found) {
        some(review) => (review.status(), review.outcome.open_conflicts())
        none => (Status.done, 0)
      }

      SiteProgress { name: found.name, lead: found.lead, status, open_conflicts }
    })

    Progress { sites }
  })
}

fn pending_review(state: State, version: Int, found: Found) -> Review {
  plans.rollout(state, version).review(state, found)
    else fail error.conflict("The site is on this version or a later one.", code: "done")
}

data Preview is Json {
  status: Status,
  fingerprint: Text,
  conflicts: List<ConflictView>,
  changes: List<Difference>,
  config: RawJson,
}

fn preview(caller: SignedIn<Text>, request: Request, version: Int, name: Str) -> Preview {
  database.read(request, state => {
    found = access.site(state, access.viewer_for(caller), name)
    review = pending_review(state, version, found)
    merged = review.outcome.content.config
    Preview {
      status: review.status(),
      fingerprint: review.fingerprint,
      conflicts: review.outcome.raised.map(raised => raised.view()),
      changes: differences.between(found.site.content.unpack().config, merged),
      config: tree_json.raw(merged),
    }
  })
}

// The fingerprint comes from the preview, so a lead can't approve a result that they haven't seen.
data Seen is Json { fingerprint: Text }

fn approve(
  caller: SignedIn<Text>,
  request: Request,
  version: Int,
  name: Str,
  seen: Seen,
) -> Response {
  database.write(request, caller, (state, tx) => {
    review = pending_review(state, version, access.own_site(state, access.writer_for(tx), name))
    if review.status() is :needs_decisions {
      fail error.conflict("The site has undecided conflicts.", code: "needs_decisions")
    }

    if seen.fingerprint != review.fingerprint {
      fail error.conflict("The result has changed since that preview.", code: "stale")
    }

    state.approvals.put((version, name), Approval {
      fingerprint: seen.fingerprint,
      by: tx.user_id,
      at: tx.now,
    })

    http.empty(204)
  })
}

fn withdraw(caller: SignedIn<Text>, request: Request, version: Int, name: Str) -> Response {
  database.write(request, caller, (state, tx) => {
    _ = access.own_site(state, access.writer_for(tx), name)
    if not state.approvals.has((version, name)) { fail error.not_found() }
    state.approvals.remove((version, name))
    http.empty(204)
  })
}
