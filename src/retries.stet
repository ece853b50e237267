// What a reversed site has to remember for when its wave is tried again. A version can rename a
// path and also use the old one, and then the version before it has no name for what's there. Taken
// back and forward again, that path would follow the rename to another setting.
//
// A reversal works that out by stopped_renames.stet and awaited_deletions.stet. This file has what
// the site keeps, and how its next wave uses it.
import ./field_renames { Exemptions }
import ./pairs { loses_nothing, Pair }
import ./paths { Path, Step }
import ./renames { Renaming }
import ./tree { Node }

// For one of the versions after the site's. They go by position, so that they also hold for a
// standard that replaces a withdrawn one.
pub data Retry {
  deleted: List<Path> = [],            // The deletions that only this version has a path for.
  unmade: Set<Path> = Set(),           // The old paths of renames that aren't to be made.
  vacated: Set<Path> = Set(),          // Those of items that the client has moved already.
  fields: Exemptions = Exemptions {},  // The fields that aren't to be renamed.
}

// Leaves out the renames that are stopped.
pub fn Retry.apply_to(self, renaming: Renaming) -> Renaming {
  Renaming {
    paths: renaming.paths.filter(rename => not @unmade.has(rename.from)),
    fields: renaming.fields.exempting(@fields),
  }
}

// All the deletions that wait for a version.
pub fn deleted(retries: [Retry]) -> List<Path> { retries.flat_map(retry => retry.deleted) }

// An item's id counts in any list, so these matter in the versions before theirs too.
pub fn deleted_items(retries: [Retry]) -> List<Path> {
  deleted(retries).filter(place => paths.is_item(place))
}

pub fn of_version(retries: [Retry], at: Int) -> Retry { retries.get(at) else Retry {} }

// Those that are left once a site has taken so many `versions`.
pub fn after(retries: [Retry], versions: Size) -> List<Retry> {
  retries[min(versions, retries.size)..]
}

// Retries in which `places` wait for the version after so many `versions`. They go by position, so
// each of those needs an empty one.
pub fn waiting_past(versions: Size, places: [Path]) -> List<Retry> {
  List.filled(versions, Retry {}) + [Retry { deleted: places }]
}

pub fn without_deleted(retries: [Retry]) -> List<Retry> {
  trimmed(retries.map(retry => Retry { ..retry, deleted: [] }))
}

// What a reversed site keeps. It had `earlier` before its wave, the reversal `found` more for each
// of the wave's versions, and it had `later` for the versions after those.
pub fn after_reversal(earlier: [Retry], found: [Retry], later: [Retry]) -> List<Retry> {
  // The deletions that had waited for the wave's versions have been traced again with the others.
  in_wave = joined(without_deleted(earlier.first_items(found.size)), found)
  trimmed(in_wave + joined(after(earlier, found.size), later))
}

fn trimmed(take retries: List<Retry>) -> List<Retry> {
  while retries.last() == Retry {} { _ = retries.pop() }
  retries
}

fn joined(first: [Retry], second: [Retry]) -> List<Retry> {
  List.filled_by(max(first.size, second.size), at => {
    (one, other) = (of_version(first, at), of_version(second, at))
    Retry {
      deleted: Set.of(one.deleted + other.deleted).keys(),
      unmade: one.unmade.union(other.unmade),
      vacated: one.vacated.union(other.vacated),
      fields: one.fields.union(other.fields),
    }
  })
}

// Where a rename isn't made, the starting version has another setting than the `standard` does. So
// a value there is the client's even if it equals that one's. `renamings` start with this
// version's.
pub fn Retry.disown(self, edit pair: Pair, renamings: [Renaming], standard: Node) {
  claim loses_nothing(old pair, pair)
  claim if @unmade.is_empty() { identical(pair, old pair) }

  if @unmade.is_empty() { return }

  var reused = List<Path>()
  firsts = @unmade.keys()
  for nth, last in renames.follow_in_turn(renamings, firsts) {
    first = firsts[nth]
    reused += reused_values(pair.base.at(first), pair.site.at(first), standard.at(last), first)
  }

  for place in reused { _ = pair.base.detach(place) }
}

// Once the renames are made, takes out what the site has at a deleted path only because an older
// standard had it. The merge then adds the new standard's, and that's asked about.
pub fn Retry.clear_deleted(self, edit pair: Pair) {
  claim loses_nothing(old pair, pair)
  claim if @deleted.is_empty() { identical(pair, old pair) }

  for place in @deleted { pair.drop_plain(place) }
}

// The paths of `base`'s values where the other two also have something. Each is at `place`.
fn reused_values(
  base: read Node?,
  site: read Node?,
  standard: read Node?,
  place: [Step],
) -> List<Path> {
  (some(was), some(own), some(theirs)) = (base, site, standard) else return []
  if was is :value(_) { return [place] }

  var found = List<Path>()
  for step in was.steps() {
    // allow(may-not-terminate): each call is one level further down.
    found += reused_values(was.child(step), own.child(step), theirs.child(step), place + [step])
  }

  found
}
