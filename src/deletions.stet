// The items that a client has deleted. A three-way merge only knows of a deletion while the item is
// in the site's starting version, so it would bring back one that the standard drops and later adds
// again, or moves to another list. Each site therefore remembers their paths.
import error
import ./conflicts { Conflict, Decisions, Raised, raise }
import ./paths { Path, Step }
import ./tree { found_at, Node, value_at }

// The paths of the items that are wanted, with an item ahead of the ones inside it.
fn item_paths(root: Node, is_wanted: fn([Step]) -> Bool) -> List<Path> {
  var found = List<Path>(), path = Path()
  add_item_paths(root, edit path, is_wanted, edit found)
  found
}

fn add_item_paths(
  node: Node,
  edit path: Path,
  is_wanted: fn([Step]) -> Bool,
  edit found: List<Path>,
) {
  (:group(children) | :list(children, _)) = node else return
  for step, child in children {
    path.push(step)
    if step is :item(_) and is_wanted(path) { found.push(path) }
    add_item_paths(child, edit path, is_wanted, edit found)
    _ = path.pop()
  }
}

// Those of `deleted` that `config` doesn't have, once each.
pub fn still_absent(deleted: [Path], config: Node) -> List<Path> {
  Set.of(deleted).keys().filter(path => config.at(path) is none)
}

// The ids of the `deleted` items.
pub fn ids(deleted: [Path]) -> Set<Step> { Set.of(deleted.filter_map(path => path.last())) }

// Those of the `wanted` ids that no list in `config` has.
pub fn missing_from(wanted: Set<Step>, config: Node) -> Set<Step> {
  if wanted.is_empty() { return Set() }
  wanted.difference(ids(item_paths(config, path => wanted.has(path[path.size - 1]))))
}

// This is room for every item of the largest site, if their names are short.
const max_bytes = 8 << 20

// About how much memory the paths take.
fn bytes_in(deleted: [Path]) -> Int {
  deleted.sum(path => path.sum(step => 32 + step.label().size))
}

// What a site remembers once its client has edited it. Putting an item back forgets its deletion.
pub fn after_edit(deleted: [Path], before: Node, after: Node) -> List<Path> {
  claim if succeeds { bytes_in(result) <= max(max_bytes, bytes_in(deleted)) }

  remembered = still_absent(deleted + item_paths(before, path => after.at(path) is none), after)

  // A rename may have taken the site over the limit already, and it can still be edited.
  if bytes_in(remembered) > max(max_bytes, bytes_in(deleted)) {
    fail error.conflict(
      "The site can't remember so many deleted items. Send `forget_deleted` with the edit.",
      code: "too_many_deleted",
    )
  }

  remembered
}

// If `site` has a value at `place`, then `after` has the same there as `before`. It adds nothing.
pub spec fn spares(site: Node, before: Node, after: Node, place: [Step]) -> Bool {
  if found_at(before, place) is none { return found_at(after, place) is none }
  value_at(site, place) is none or value_at(after, place) == value_at(before, place)
}

// Raises a conflict for each item in `merged` that has a deleted one's id, and takes it out again
// unless it's decided otherwise. An item within one of the `disputed` places is left to the
// conflict that's there already, which shows it. One that `site` has isn't coming back, even if a
// rename has put it where a deleted one was.
pub fn hold_back(
  edit merged: Node,
  site: Node,
  deleted: [Path],
  disputed: [Path],
  decisions: Decisions,
) -> List<Raised> {
  claim every place: Path { spares(site, old merged, merged, place) }

  if deleted.is_empty() { return [] }

  deleted_ids = ids(deleted)
  suspects =
    item_paths(merged, path => deleted_ids.has(path[path.size - 1]) and site.at(path) is none)

  var covered = Set.of(disputed), all_raised = List<Raised>()
  for path in suspects {
    if site.at(path) is not none { continue }  // It's no suspect, but the proof can't tell.
    if paths.first_around(path, place => covered.has(place)) is not none { continue }
    conflict = Conflict {
      path,
      kind: :item_returns,
      base: none,
      site: none,
      standard: merged.at(path),
    }

    raised = raise(conflict, decisions)
    if not raised.takes_standard() { _ = merged.detach(path) }
    prove every place: Path { spares(site, old merged, merged, place) } by {
      if path.is_prefix_of(place) { tree.found_in_parts(site, path, place) }
    }

    covered.add(path)
    all_raised.push(raised)
  }

  all_raised
}
