// What rolling a standard out would do to each site. A plan is never stored. It's worked out from
// the site and the decisions as they are now, so it can't be out of date.
import error
import ./access { Found }
import ./conflicts { Decisions }
import ./renames { Rename }
import ./state { Approval, fingerprint, pack, Packed, Site, State }
import ./tree { Node }
import ./upgrades { Outcome }

// A standard, and what has been decided about rolling it out.
pub data Rollout { version: Int, standard: Frozen<Node>, decisions: Decisions }

// Fails with 404 if there's no such standard.
pub fn rollout(state: State, version: Int) -> Rollout {
  standard = error.found(state.standards.read(version, found => found.config))
  var decisions = Decisions()
  for row in state.decisions.all().under(version) { decisions[row.key().1] = row.value().choice }
  Rollout { version, standard, decisions }
}

// The renames of each version after `from`, up to and including `to`.
pub fn renamings(state: State, from: Int, to: Int) -> List<List<Rename>> {
  state.standards.all().after(from).through(to).map(row => row.value().renames)
}

// Returns none if the site is on this version already, or a later one.
pub fn Rollout.plan(self, state: State, site: Site) -> Outcome? {
  if site.version >= @version { return none }
  upgrades.upgrade(
    state.config_of(site.version).value,
    site.content.unpack(),
    renamings(state, site.version, @version),
    @standard.value,
    @decisions,
  )
}

// `:done` means that the site is on this version, or a later one.
pub type Status = needs_decisions | needs_approval | approved | done

// A plan as its lead reviews it. `approval` is only there if it's for this very result.
pub data Review { outcome: Outcome, packed: Packed, fingerprint: Text, approval: Approval? }

pub fn Rollout.review(self, state: State, found: Found) -> Review? {
  outcome = try @plan(state, found.site)
  packed = pack(outcome.content)
  current = fingerprint(found.name, found.site.revision, @version, packed)
  given = state.approvals.get((@version, found.name))
  Review {
    outcome,
    packed,
    approval: if given?.fingerprint == current { given } else { none },
    fingerprint: current,
  }
}

pub fn Review.status(self) -> Status {
  claim (result is :approved)
    == (@approval is not none and every raised in @outcome.raised { raised.choice is not none })

  if @outcome.open_conflicts() > 0 { return :needs_decisions }
  if @approval is none { :needs_approval } else { :approved }
}
