// The settings and items that a client has deleted. A three-way merge only knows of a deletion
// while it's of something in the site's starting version, so it would bring back what the standard
// drops and later adds again, or puts in another list. Each site therefore remembers their paths.
// That includes all that was inside them, since a rename can take a setting out of its group.
import error
import ./conflicts { Conflict, Decisions, is_overruled, raise, Raised }
import ./paths { is_item, is_within, Path, Step }
import ./tree { found_at, Node, value_at }

// `place` is inside `node`, which is at `path`, and not inside `other`.
spec fn is_extra(node: Node?, other: Node?, path: [Step], place: [Step]) -> Bool {
  path.size < place.size
    and path.is_prefix_of(place)
    and found_at(node, place[path.size..]) is not none
    and found_at(other, place[path.size..]) is none
}

// The wanted paths that `root` has and `other` lacks, with each ahead of the ones inside it.
fn extra_paths(root: Node, other: read Node?, is_wanted: fn([Step]) -> Bool) -> List<Path> {
  claim every place: Path {
    result.has(place) == (is_extra(root, other, [], place) and is_wanted(place))
  }

  var found = List<Path>(), path = Path()
  add_extra_paths(root, other, edit path, is_wanted, edit found)
  found
}

fn add_extra_paths(
  node: Node,
  other: read Node?,
  edit path: Path,
  is_wanted: fn([Step]) -> Bool,
  edit found: List<Path>,
) {
  claim path == old path
  claim every place: Path {
    found.has(place)
      == ((old found).has(place) or (is_extra(node, other, path, place) and is_wanted(place)))
  }

  (:group(children) | :list(children, _)) = node else return
  for step, child in children {
    invariant every place: Path {
      found.has(place)
        == ((old found).has(place)
          or (is_extra(node, other, path, place)
            and is_wanted(place)
            and not _rest.has(place[path.size])))
    }

    path.push(step)
    counterpart = other?.child(step)
    if counterpart is none and is_wanted(path) { found.push(path) }
    add_extra_paths(child, counterpart, edit path, is_wanted, edit found)
    _ = path.pop()
  }
}

pub fn settings_lacked(config: Node, standard: Node) -> List<Path> {
  extra_paths(standard, config, path => not is_item(path))
}

// Those of `deleted` that `config` doesn't have, once each.
pub fn still_absent(deleted: [Path], config: Node) -> List<Path> {
  Set.of(deleted).keys().filter(path => config.at(path) is none)
}

// The `deleted` settings that aren't inside another deleted setting or item.
pub fn outermost_settings(deleted: [Path]) -> List<Path> {
  all = Set.of(deleted)
  deleted.filter(path => not is_item(path) and not is_within(path[..path.size - 1], all))
}

// The ids of the `deleted` items.
pub fn ids(deleted: [Path]) -> Set<Step> {
  Set.of(deleted.filter_map(path => if is_item(path) { path.last() } else { none }))
}

// Those of the `wanted` ids that no list in `config` has.
pub fn missing_from(wanted: Set<Step>, config: Node) -> Set<Step> {
  if wanted.is_empty() { return Set() }
  wanted.difference(ids(extra_paths(config, none, path => wanted.has(path[path.size - 1]))))
}

// This is for the deleted settings and items together.
const max_bytes = 8 << 20

// About how much memory a path takes.
fn bytes_of(path: [Step]) -> Int { path.sum(step => 32 + step.label().size) }

fn bytes_in(deleted: [Path]) -> Int { deleted.sum(path => bytes_of(path)) }

// What a site remembers once its client has edited it. It forgets whatever they put back.
pub fn after_edit(deleted: [Path], before: Node, after: Node) -> List<Path> {
  claim if succeeds { bytes_in(result) <= max(max_bytes, bytes_in(deleted)) }
  claim if succeeds {
    every place: Path {
      result.has(place)
        == (is_extra(before, after, [], place)
          or (deleted.has(place) and found_at(after, place) is none))
    }
  }

  // A rename may have taken the site over the limit already, and it can still be edited.
  limit = max(max_bytes, bytes_in(deleted))

  // The new paths are measured before any is kept, since they may not even fit in memory.
  var new_bytes = 0
  _ = extra_paths(before, after, path => {
    new_bytes += bytes_of(path)
    false
  })

  if new_bytes > limit { fail too_many() }
  remembered = still_absent(deleted + extra_paths(before, after, _ => true), after)
  if bytes_in(remembered) > limit { fail too_many() }
  remembered
}

fn too_many() -> error.Error {
  error.conflict(
    "The site can't remember so many deletions. Send `forget_deleted` with the edit.",
    code: "too_many_deleted",
  )
}

// The places of the conflicts that show all that's there.
pub fn disputed(raised: [Raised]) -> List<Path> {
  raised.filter_map(one => if one.conflict.kind is :both_reordered {
    none
  } else {
    one.conflict.path
  })
}

// The deleted settings that renames have put back, each with the old names of what moved there.
pub type Revived = Map<Path, List<Path>>

// A conflict names the renames that revived a setting around `place`, and nobody has chosen them.
pub spec fn is_refused(
  place: [Step],
  revived: Revived,
  raised: [Raised],
  decisions: Decisions,
) -> Bool {
  any one in raised {
    decisions.get(one.id) is not some(:take_standard)
      and one.conflict.path.is_prefix_of(place)
      and revived.get(one.conflict.path) == one.conflict.renamed_from
  }
}

// If `site` has a value at `place`, then `after` has the same there as `before`.
pub spec fn spares(site: Node, before: Node, after: Node, place: [Step]) -> Bool {
  value_at(site, place) is none or value_at(after, place) == value_at(before, place)
}

// `place` is that of one of `deleted`, or of an item with the same id as one.
pub spec fn is_deleted(place: [Step], deleted: [Path]) -> Bool {
  place.size > 0 and any path in deleted {
    path == place or (place.last() is some(:item(_)) and path.last() == place.last())
  }
}

// If the site has deleted what's at `place`, `after` has nothing there, or that was overruled.
pub spec fn keeps_out(
  site: Node,
  deleted: [Path],
  after: Node,
  place: [Step],
  raised: [Raised],
  decisions: Decisions,
) -> Bool {
  if not is_deleted(place, deleted) or found_at(site, place) is not none { return true }
  found_at(after, place) is none or is_overruled(place, raised, decisions)
}

// Raises a conflict for each deleted setting that's back in `merged`, and for each new item that
// has a deleted one's id, and takes it out again unless it's decided otherwise. One that came by a
// decision on one of the merge's `earlier` conflicts is left alone, since that showed it.
pub fn ask_about_returns(
  edit merged: Node,
  site: Node,
  deleted: [Path],
  earlier: [Raised],
  decisions: Decisions,
  revived: Revived = Map(),
) -> List<Raised> {
  claim every place: Path {
    spares(site, old merged, merged, place) or is_refused(place, revived, result, decisions)
  }

  claim every place: Path {
    if found_at(old merged, place) is none { found_at(merged, place) is none }
  }

  claim every place: Path {
    keeps_out(site, deleted, merged, place, earlier + result, decisions)
  }

  if deleted.is_empty() { return [] }

  (deleted_ids, deleted_paths) = (ids(deleted), Set.of(deleted))
  added = extra_paths(merged, site, path => {
    deleted_ids.has(path[path.size - 1]) or deleted_paths.has(path)
  })

  var chosen =
    Set.of(disputed(earlier.filter(one => decisions.get(one.id) is some(:take_standard))))
  var all_raised = List<Raised>()
  suspects = revived.keys().sorted_by(place => place.size) + added
  prove every path in suspects { revived.has(path) or found_at(site, path) is none }
  prove every place: Path {
    if is_deleted(place, deleted) and is_extra(merged, site, [], place) { suspects.has(place) }
  }

  for at, path in suspects {
    invariant every place: Path {
      spares(site, old merged, merged, place) or is_refused(place, revived, all_raised, decisions)
    }

    invariant every place: Path {
      if found_at(old merged, place) is none { found_at(merged, place) is none }
    }

    invariant every place: Path {
      if chosen.has(place) { is_overruled(place, earlier + all_raised, decisions) }
    }

    invariant every done in suspects[..at] {
      found_at(merged, done) is none or is_overruled(done, earlier + all_raised, decisions)
    }

    if merged.at(path) is none or is_within(path, chosen) { continue }
    conflict = Conflict {
      path,
      kind: if is_item(path) { :item_returns } else { :setting_returns },
      base: none,
      site: none,
      standard: merged.at(path),
      renamed_from: revived.get(path) else [],
    }

    raised = raise(conflict, decisions)
    if raised.takes_standard() { chosen.add(path) } else { _ = merged.detach(path) }
    spec so_far = all_raised
    all_raised.push(raised)
    prove every place: Path {
      if is_overruled(place, earlier + so_far, decisions) {
        is_overruled(place, earlier + all_raised, decisions)
      }
    }

    prove found_at(merged, path) is none or is_overruled(path, earlier + all_raised, decisions)
    prove every place: Path {
      spares(site, old merged, merged, place) or is_refused(place, revived, all_raised, decisions)
    } by {
      if path.is_prefix_of(place) { tree.found_in_parts(site, path, place) }
    }
  }

  all_raised
}
