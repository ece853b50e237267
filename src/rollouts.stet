// The routes for a rollout's conflicts: listing them in groups, and deciding them.
import codec
import error
import json { Json }
import sorted { SortedMap }
import server/http { Request, Response, SignedIn, Staff }
import server/verbs { Verbs }
import ./access { Found, Viewer }
import ./conflicts { Decisions, Group }
import ./paths
import ./plans { DecisionRows, Rollout, Standards }
import ./state { database, Decision, State }

pub fn add_routes(edit router: http.Router<Text>) {
  router.read("GET /rollouts/:version/conflicts", list_conflicts)
  router.write("POST /rollouts/:version/decisions", decide)
}

pub data Groups is Json { conflicts: List<Group>, next: Text? }

pub type PageSize = Int where 1 <= it <= 1_000
data Wanted is http.Query { from: Text = "", limit: PageSize = 200 }

fn list_conflicts(
  caller: SignedIn<Text>,
  request: Request,
  version: Int,
  wanted: Wanted,
) -> Groups {
  from = error.check_field("from", codec.from_hex(wanted.from)?.into_text(), "isn't a cursor")
  database.read(
    request,
    state => conflicts_page(state, access.viewer_for(caller), version, from, wanted.limit),
  )
}

pub fn conflicts_page(
  state: State,
  viewer: Viewer,
  version: Int,
  from: Str,
  limit: PageSize,
) -> Groups {
  rollout = plans.rollout(state.standards, state.decisions, version)
  group_conflicts(
    rollout,
    state.standards,
    state.decisions,
    access.sites(state, viewer),
    from,
    limit,
  )
}

// Groups are in the order of their paths. Only one more than a page of them is held at a time.
fn group_conflicts(
  rollout: Rollout,
  standards: Standards,
  decided: DecisionRows,
  sites: [Found],
  from: Str,
  limit: PageSize,
) -> Groups {
  var groups = SortedMap<Text, Group>()
  for found in sites {
    outcome = rollout.plan(standards, found.site) else continue
    for raised in outcome.raised {
      key = "{paths.format(raised.conflict.path)} {raised.id}"
      if key < from or (groups.size > limit and groups.last() is some(last) and key > last.key) {
        continue
      }

      if not groups.has(key) {
        decided_by = decided.get((rollout.version, raised.id))?.by
        _ = groups.put(key, Group { ..Group.of(raised), decided_by })
      }

      edit group = groups.get(key) else panic("the group was just added")
      group.add_site(found.name)
      if groups.size > limit + 1 { _ = groups.pop_last() }
    }
  }

  next = if groups.size > limit { groups.pop_last().map(last => codec.hex(last.key)) } else { none }
  Groups { conflicts: groups.values(), next }
}

data NewDecisions is Json { decisions: Decisions }

fn decide(caller: Staff<Text>, request: Request, version: Int, new: NewDecisions) -> Response {
  // This merges every site, so it's done before the change, which other writers wait for. It's only
  // to catch a wrong id. If a conflict goes away meanwhile, its decision applies to nothing.
  database.read(
    request,
    state => check_known(state, access.engineer(caller), version, new.decisions),
  )
  database.write(request, caller, (state, tx) => {
    if not state.standards.has(version) { fail error.not_found() }
    for id, choice in new.decisions {
      state.decisions.put((version, id), Decision { choice, by: tx.user_id, at: tx.now })
    }

    http.empty(204)
  })
}

fn check_known(state: State, viewer: Viewer, version: Int, decisions: Decisions) {
  rollout = plans.rollout(state.standards, state.decisions, version)
  var unknown = Set.of(decisions.keys().filter(id => not rollout.decisions.has(id)))
  for found in access.sites(state, viewer) {
    if unknown.is_empty() { return }
    outcome = rollout.plan(state.standards, found.site) else continue
    for raised in outcome.raised { _ = unknown.swap_remove(raised.id) }
  }

  if unknown.keys().first() is some(id) { fail conflicts.unknown(id) }
}
