// Proves that what a lead is told doesn't depend on any other lead's sites. Nothing calls this
// code.
//
// Each `pub fn` asks one route's question of two states that look alike to a lead, and compares the
// answers or the refusals. Add one for each new route that a lead may call. It trusts the handlers
// to pass the real caller, and to send what they're given.
import ./access { Found, Viewer }
import ./approvals
import ./rollouts
import ./sites
import ./state { State }
import ./conflicts

// The viewer is `lead`. The states have the same standards and decisions, and agree on that lead's
// sites and their approvals. All the other sites, their approvals and the waves may differ.
pub spec fn look_alike(a: State, b: State, viewer: Viewer, lead: Text) -> Bool {
  access.is_lead(viewer, lead)
    and identical(a.standards, b.standards)
    and identical(a.decisions, b.decisions)
    and every name: Text { agree_on_site(a, b, lead, name) }
}

pub spec fn agree_on_site(a: State, b: State, lead: Text, name: Text) -> Bool {
  if a.sites.row(name)?.owner != lead and b.sites.row(name)?.owner != lead { return true }
  identical(a.sites.row(name), b.sites.row(name)) and every version: Int {
    identical(a.approvals.row((version, name)), b.approvals.row((version, name)))
  }
}

type Told<T, E> = answer(T) | refusal(E)

fn told<T, E>(ask: fn() -> T fails E) -> Told<T, E> {
  :answer(ask() catch failure { return :refusal(failure) })
}

pub fn same_list(a: State, b: State, viewer: Viewer, lead: Text) -> ProofOnly<Bool> fails nothing {
  claim result

  (in_a, in_b) = (access.sites(a, viewer), access.sites(b, viewer))
  prove if look_alike(a, b, viewer, lead) { identical(in_a, in_b) } by {
    same_sites(a, b, viewer, lead, in_a, in_b)
  }

  from_a = sites.summaries(a, viewer)
  from_b = sites.summaries(b, viewer)
  proof_only(not look_alike(a, b, viewer, lead) or identical(from_a, from_b))
}

// This covers the groups, the sites in each, and the cursor.
pub fn same_conflicts(
  a: State,
  b: State,
  viewer: Viewer,
  lead: Text,
  version: Int,
  from: Str,
  limit: conflicts.PageSize,
) -> ProofOnly<Bool> fails nothing {
  claim result

  (in_a, in_b) = (access.sites(a, viewer), access.sites(b, viewer))
  prove if look_alike(a, b, viewer, lead) { identical(in_a, in_b) } by {
    same_sites(a, b, viewer, lead, in_a, in_b)
  }

  from_a = told(() => rollouts.conflicts_page(a, viewer, version, from, limit))
  from_b = told(() => rollouts.conflicts_page(b, viewer, version, from, limit))
  proof_only(not look_alike(a, b, viewer, lead) or identical(from_a, from_b))
}

pub fn same_progress(
  a: State,
  b: State,
  viewer: Viewer,
  lead: Text,
  version: Int,
) -> ProofOnly<Bool> fails nothing {
  claim result

  (in_a, in_b) = (access.sites(a, viewer), access.sites(b, viewer))
  prove if look_alike(a, b, viewer, lead) { identical(in_a, in_b) } by {
    same_sites(a, b, viewer, lead, in_a, in_b)
  }

  from_a = told(() => approvals.progress(a, viewer, version))
  from_b = told(() => approvals.progress(b, viewer, version))
  proof_only(not look_alike(a, b, viewer, lead) or identical(from_a, from_b))
}

pub fn same_site(a: State, b: State, viewer: Viewer, lead: Text, name: Text) -> ProofOnly<Bool>
    fails nothing {
  claim result

  from_a = told(() => sites.view(a, viewer, name))
  from_b = told(() => sites.view(b, viewer, name))
  proof_only(not look_alike(a, b, viewer, lead) or identical(from_a, from_b))
}

pub fn same_edit(
  a: State,
  b: State,
  viewer: Viewer,
  lead: Text,
  name: Text,
  revision: Int,
) -> ProofOnly<Bool> fails nothing {
  claim result

  from_a = told(() => sites.site_to_edit(a, viewer, name, revision))
  from_b = told(() => sites.site_to_edit(b, viewer, name, revision))
  proof_only(not look_alike(a, b, viewer, lead) or identical(from_a, from_b))
}

pub fn same_preview(
  a: State,
  b: State,
  viewer: Viewer,
  lead: Text,
  version: Int,
  name: Text,
) -> ProofOnly<Bool> fails nothing {
  claim result

  prove if look_alike(a, b, viewer, lead) { agree_on_site(a, b, lead, name) }
  from_a = told(() => approvals.preview(a, viewer, version, name))
  from_b = told(() => approvals.preview(b, viewer, version, name))
  proof_only(not look_alike(a, b, viewer, lead) or identical(from_a, from_b))
}

pub fn same_approval(
  a: State,
  b: State,
  viewer: Viewer,
  lead: Text,
  version: Int,
  name: Text,
  fingerprint: Str,
) -> ProofOnly<Bool> fails nothing {
  claim result

  prove if look_alike(a, b, viewer, lead) { agree_on_site(a, b, lead, name) }
  from_a = told(() => approvals.check_approval(a, viewer, version, name, fingerprint))
  from_b = told(() => approvals.check_approval(b, viewer, version, name, fingerprint))
  proof_only(not look_alike(a, b, viewer, lead) or identical(from_a, from_b))
}

pub fn same_withdrawal(
  a: State,
  b: State,
  viewer: Viewer,
  lead: Text,
  version: Int,
  name: Text,
) -> ProofOnly<Bool> fails nothing {
  claim result

  from_a = told(() => approvals.check_withdrawal(a, viewer, version, name))
  from_b = told(() => approvals.check_withdrawal(b, viewer, version, name))
  proof_only(not look_alike(a, b, viewer, lead) or identical(from_a, from_b))
}

proof fn same_sites(a: State, b: State, viewer: Viewer, lead: Text, in_a: [Found], in_b: [Found]) {
  require look_alike(a, b, viewer, lead)
  require access.lists_visible(a, viewer, in_a) and access.lists_visible(b, viewer, in_b)
  claim identical(in_a, in_b)

  same_members_sorted(in_a, in_b, (x, y) => x.name < y.name)
}
