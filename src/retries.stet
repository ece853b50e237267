// What a reversed site has to remember for when its wave is tried again. A version can rename a
// path and also use the old one, and then the version before it has no name for what's there. Taken
// back and forward again, that path would follow the rename to another setting.
import ./paths { Path }
import ./renames { Renaming }

// For one of the versions after the site's. `deleted` has the deletions that only it has a path
// for. They go by position, so that they also hold for a standard that replaces a withdrawn one.
pub data Retry { deleted: List<Path> = [] }

pub fn deleted(retries: [Retry]) -> List<Path> { retries.flat_map(retry => retry.deleted) }

// An item's id counts in any list, so these matter in the versions before theirs too.
pub fn deleted_items(retries: [Retry]) -> List<Path> {
  deleted(retries).filter(place => paths.is_item(place))
}

pub fn of_version(retries: [Retry], at: Int) -> Retry { retries.get(at) else Retry {} }

// Those that are left once a site has taken so many `versions`.
pub fn after(retries: [Retry], versions: Size) -> List<Retry> {
  retries[min(versions, retries.size)..]
}

// The deletions of a reversed site. `deleted` has those with a path in its own version. `misnamed`
// has where the reversal took the others, which is some other setting's path.
pub data Sorted { retries: List<Retry>, deleted: List<Path>, misnamed: Set<Path> }

// `gone` was deleted since a wave that `made` some of `all` its renames, in a site that had
// `earlier` retries before it, and has `later` ones now.
pub fn sort_out(
  gone: [Path],
  earlier: [Retry],
  later: [Retry],
  made: [Renaming],
  all: [Renaming],
) -> Sorted {
  var retries = List.filled(made.size, Retry {}) + later
  for at, retry in earlier {
    if at >= retries.size { retries.push(Retry {}) }
    edit joined = retries[at]
    if at >= made.size { joined.deleted = once_each(retry.deleted + joined.deleted) }
  }

  var named = copy gone, misnamed = List<Path>()
  for at, renaming in reverse made {
    places = once_each(of_version(earlier, at).deleted + named)
    older = renaming.inverse().follow(places)
    (by_made, by_all) = (renaming.follow(older), all[at].follow(older))
    named = []
    misnamed = renaming.inverse().follow(misnamed)
    for nth, place in places {
      if by_all[nth] != place { retries[at].deleted.push(place) }
      if by_made[nth] == place { named.push(older[nth]) } else { misnamed.push(older[nth]) }
    }
  }

  while retries.last() == Retry {} { _ = retries.pop() }
  Sorted { retries, misnamed: Set.of(misnamed), deleted: named }
}

fn once_each(places: [Path]) -> List<Path> { Set.of(places).keys() }
