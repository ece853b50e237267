// The routes for a rollout's conflicts: listing them in groups, and deciding them.
import codec
import error
import json { Json }
import server/http { Request, Response, SignedIn, Staff }
import server/verbs { Verbs }
import ./access { Found, Viewer }
import ./conflicts { Decisions, Group, Page }
import ./plans { DecisionRows, Rollout, Standards }
import ./state { database, Decision, State }

pub fn add_routes(edit router: http.Router<Text>) {
  router.read("GET /rollouts/:version/conflicts", list_conflicts)
  router.write("POST /rollouts/:version/decisions", decide)
}

pub data Groups is Json { conflicts: List<Group>, next: Text? }

data Wanted is http.Query { from: Text = "", limit: conflicts.PageSize = 200 }

fn list_conflicts(
  caller: SignedIn<Text>,
  request: Request,
  version: Int,
  wanted: Wanted,
) -> Groups {
  from = error.check_field("from", codec.from_hex(wanted.from)?.into_text(), "isn't a cursor")
  database.read(
    request,
    state => conflicts_page(state, access.viewer_for(caller), version, from, wanted.limit),
  )
}

pub fn conflicts_page(
  state: State,
  viewer: Viewer,
  version: Int,
  from: Str,
  limit: conflicts.PageSize,
) -> Groups {
  rollout = plans.rollout(state.standards, state.decisions, version)
  group_conflicts(
    rollout,
    state.standards,
    state.decisions,
    access.sites(state, viewer),
    from,
    limit,
  )
}

fn group_conflicts(
  rollout: Rollout,
  standards: Standards,
  decided: DecisionRows,
  sites: [Found],
  from: Str,
  limit: conflicts.PageSize,
) -> Groups {
  var page = Page(limit, from)
  for found in sites {
    outcome = rollout.plan(standards, found.site) else continue
    for raised in outcome.raised { page.add(raised, found.name) }
  }

  var groups = page.groups()
  for edit group in groups {
    group.decided_by = decided.get((rollout.version, group.conflict.value.id))?.by
  }

  Groups { conflicts: groups, next: page.next.map(key => codec.hex(key)) }
}

data NewDecisions is Json { decisions: Decisions }

fn decide(caller: Staff<Text>, request: Request, version: Int, new: NewDecisions) -> Response {
  // This merges every site, so it's done before the change, which other writers wait for. It's only
  // to catch a wrong id. If a conflict goes away meanwhile, its decision applies to nothing.
  database.read(
    request,
    state => check_known(state, access.engineer(caller), version, new.decisions),
  )
  database.write(request, caller, (state, tx) => {
    if not state.standards.has(version) { fail error.not_found() }
    for id, choice in new.decisions {
      state.decisions.put((version, id), Decision { choice, by: tx.user_id, at: tx.now })
    }

    http.empty(204)
  })
}

fn check_known(state: State, viewer: Viewer, version: Int, decisions: Decisions) {
  rollout = plans.rollout(state.standards, state.decisions, version)
  var unknown = Set.of(decisions.keys().filter(id => not rollout.decisions.has(id)))
  for found in access.sites(state, viewer) {
    if unknown.is_empty() { return }
    outcome = rollout.plan(state.standards, found.site) else continue
    for raised in outcome.raised { _ = unknown.swap_remove(raised.id) }
  }

  if unknown.keys().first() is some(id) { fail conflicts.unknown(id) }
}
