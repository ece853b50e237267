// What rolling a standard out would do to each site. A plan is never stored. It's worked out from
// the site and the decisions as they are now, so it can't be out of date.
import error
import server/store
import ./access { Found }
import ./client_owned
import ./conflicts { Decisions }
import ./paths { Path }
import ./renames { Renaming }
import ./state { Approval, Decision, fingerprint, pack, Packed, Site, Standard }
import ./tree { Node }
import ./upgrades { Outcome }

// These functions take single tables, and not the State, so that they can't look at any other site.
pub type Standards = store.Table<Int, Standard>
pub type DecisionRows = store.Table<(Int, Text), Decision>

// A standard, and what has been decided about rolling it out.
pub data Rollout {
  version: Int,
  standard: Frozen<Node>,
  client_owned: Set<Path>,
  decisions: Decisions,
}

// Fails with 404 if there's no such standard.
pub fn rollout(standards: Standards, decided: DecisionRows, version: Int) -> Rollout {
  (standard, owned) =
    error.found(standards.read(version, found => (found.config, Set.of(found.client_owned))))
  var decisions = Decisions()
  for row in decided.all().under(version) { decisions[row.key().1] = row.value().choice }
  Rollout { version, standard, client_owned: owned, decisions }
}

// The renames of each version after `from`, up to and including `to`.
pub fn renamings(standards: Standards, from: Int, to: Int) -> List<Renaming> {
  standards.all().after(from).through(to).map(row => row.value().renaming())
}

// Returns none if the site is on this version already, or a later one.
pub fn Rollout.plan(self, standards: Standards, site: Site) -> Outcome? {
  if site.version >= @version { return none }
  base = standards.read(site.version, found => found.config) else panic("a site's standard exists")
  content = site.content.unpack(base.value)
  since = content.renamings(renamings(standards, site.version, @version))
  var outcome = upgrades.upgrade(base.value, content, since, @standard.value, @decisions)
  client_owned.settle(edit outcome, @client_owned)
  outcome
}

// `:done` means that the site is on this version, or a later one.
pub type Status = needs_decisions | needs_approval | approved | done

// A plan as its lead reviews it. `approval` is only there if it's for this very result.
pub data Review { outcome: Outcome, packed: Packed, fingerprint: Text, approval: Approval? }

pub fn Rollout.review(self, standards: Standards, found: Found, given: Approval?) -> Review? {
  outcome = try @plan(standards, found.site)
  packed = pack(outcome.content)
  current = fingerprint(found.name, found.site.revision, @version, packed)
  Review {
    outcome,
    packed,
    approval: if given?.fingerprint == current { given } else { none },
    fingerprint: current,
  }
}

pub fn Review.status(self) -> Status {
  claim (result is :approved)
    == (@approval is not none and every raised in @outcome.raised { raised.choice is not none })

  if @outcome.open_conflicts() > 0 { return :needs_decisions }
  if @approval is none { :needs_approval } else { :approved }
}
