// The routes for reviewing what a rollout would do to each site, and approving that.
import error
import json { Json, RawJson }
import server/http { Request, Response, SignedIn }
import server/verbs { Verbs }
import ./access { Found, Viewer }
import ./conflicts { ConflictView }
import ./differences { Difference }
import ./plans { Review, Rollout, Standards, Status }
import ./state { Approval, database, State }
import ./tree_json

pub fn add_routes(edit router: http.Router<Text>) {
  router.read("GET /rollouts/:version", show_progress)
  router.read("GET /rollouts/:version/sites/:name", show_preview)
  router.write("PUT /rollouts/:version/sites/:name/approval", approve)
  router.write("DELETE /rollouts/:version/sites/:name/approval", withdraw)
}

pub data SiteProgress is Json { name: Text, lead: Text, status: Status, open_conflicts: Int }
pub data Progress is Json { sites: List<SiteProgress> }

fn show_progress(caller: SignedIn<Text>, request: Request, version: Int) -> Progress {
  database.read(request, state => progress(state, access.viewer_for(caller), version))
}

pub fn progress(state: State, viewer: Viewer, version: Int) -> Progress {
  rollout = plans.rollout(state.standards, state.decisions, version)
  sites = access.sites(state, viewer)
  progress_of(rollout, state.standards, sites, approvals_of(state, version, sites))
}

fn approvals_of(state: State, version: Int, sites: [Found]) -> List<Approval?> {
  sites.map(found => state.approvals.get((version, found.name)))
}

fn progress_of(
  rollout: Rollout,
  standards: Standards,
  sites: [Found],
  approvals: [Approval?],
) -> Progress {
  Progress {
    sites: List.filled_by(sites.size, at => {
      found = sites[at]
      (status, open_conflicts) = match rollout.review(standards, found, approvals[at]) {
        some(review) => (review.status(), review.outcome.open_conflicts())
        none => (Status.done, 0)
      }

      SiteProgress { name: found.name, lead: found.lead, status, open_conflicts }
    }),
  }
}

fn pending_review(state: State, version: Int, found: Found) -> Review {
  rollout = plans.rollout(state.standards, state.decisions, version)
  rollout.review(state.standards, found, state.approvals.get((version, found.name)))
    else fail error.conflict("The site is on this version or a later one.", code: "done")
}

pub data Preview is Json {
  status: Status,
  fingerprint: Text,
  conflicts: List<ConflictView>,
  changes: List<Difference>,
  config: RawJson,
}

fn show_preview(caller: SignedIn<Text>, request: Request, version: Int, name: Str) -> Preview {
  database.read(request, state => preview(state, access.viewer_for(caller), version, name))
}

pub fn preview(state: State, viewer: Viewer, version: Int, name: Str) -> Preview {
  found = access.site(state, viewer, name)
  preview_of(found, pending_review(state, version, found))
}

fn preview_of(found: Found, review: Review) -> Preview {
  merged = review.outcome.content.config
  Preview {
    status: review.status(),
    fingerprint: review.fingerprint,
    conflicts: review.outcome.raised.map(raised => raised.view()),
    changes: differences.between(found.site.content.tree(), merged),
    config: tree_json.raw(merged),
  }
}

// The fingerprint comes from the preview, so a lead can't approve a result that they haven't seen.
data Seen is Json { fingerprint: Text }

fn approve(
  caller: SignedIn<Text>,
  request: Request,
  version: Int,
  name: Str,
  seen: Seen,
) -> Response {
  database.write(request, caller, (state, tx) => {
    check_approval(state, access.writer_for(tx), version, name, seen.fingerprint)
    state.approvals.put((version, name), Approval {
      fingerprint: seen.fingerprint,
      by: tx.user_id,
      at: tx.now,
    })

    http.empty(204)
  })
}

pub fn check_approval(state: State, viewer: Viewer, version: Int, name: Str, fingerprint: Str) {
  review = pending_review(state, version, access.own_site(state, viewer, name))
  if review.status() is :needs_decisions {
    fail error.conflict("The site has undecided conflicts.", code: "needs_decisions")
  }

  if fingerprint != review.fingerprint {
    fail error.conflict("The result has changed since that preview.", code: "stale")
  }
}

fn withdraw(caller: SignedIn<Text>, request: Request, version: Int, name: Str) -> Response {
  database.write(request, caller, (state, tx) => {
    check_withdrawal(state, access.writer_for(tx), version, name)
    state.approvals.remove((version, name))
    http.empty(204)
  })
}

pub fn check_withdrawal(state: State, viewer: Viewer, version: Int, name: Str) {
  _ = access.own_site(state, viewer, name)
  if not state.approvals.has((version, name)) { fail error.not_found() }
}
