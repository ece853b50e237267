// The items that a client has deleted. A three-way merge only knows of a deletion while the item is
// in the site's starting version, so it would bring back one that the standard drops and later adds
// again, or moves to another list. Each site therefore remembers their paths.
import ./conflicts { Conflict, Decisions, Raised, raise }
import ./paths { Path, Step }
import ./tree { Node }

// Every item's path, with an item ahead of the ones inside it.
fn item_paths(root: Node) -> List<Path> {
  var found = List<Path>(), path = Path()
  add_item_paths(root, edit path, edit found)
  found
}

fn add_item_paths(node: Node, edit path: Path, edit found: List<Path>) {
  (:group(children) | :list(children, _)) = node else return
  for step, child in children {
    path.push(step)
    if step is :item(_) { found.push(path) }
    add_item_paths(child, edit path, edit found)
    _ = path.pop()
  }
}

// Those of `deleted` that `config` doesn't have, once each.
pub fn still_absent(deleted: [Path], config: Node) -> List<Path> {
  Set.of(deleted).keys().filter(path => config.at(path) is none)
}

// What a site remembers once its client has edited it. Putting an item back forgets its deletion.
pub fn after_edit(deleted: [Path], before: Node, after: Node) -> List<Path> {
  still_absent(deleted + item_paths(before), after)
}

// Raises a conflict for each deleted item that has come back in `merged`, and takes it out again
// unless it's decided otherwise. An item within one of the `disputed` places is left to the
// conflict that's there already, which shows it.
pub fn hold_back(
  edit merged: Node,
  site: Node,
  standard: Node,
  deleted: [Path],
  disputed: [Path],
  decisions: Decisions,
) -> List<Raised> {
  if deleted.is_empty() { return [] }

  // An id is only an identity within its list, unless the standard has taken it out of that list.
  displaced =
    Set.of(deleted.filter(path => standard.at(path) is none).filter_map(path => id_at(path)))
  deleted_paths = Set.of(deleted)
  var covered = Set.of(disputed), all_raised = List<Raised>()
  for path in item_paths(merged) {
    has_moved = id_at(path) is some(id) and displaced.has(id) and site.at(path) is none
    if not (deleted_paths.has(path) or has_moved)
        or paths.first_around(path, place => covered.has(place)) is not none {
      continue
    }

    conflict = Conflict {
      path,
      kind: :item_returns,
      base: none,
      site: none,
      standard: merged.at(path),
    }

    raised = raise(conflict, decisions)
    if not raised.takes_standard() { _ = merged.detach(path) }
    covered.add(path)
    all_raised.push(raised)
  }

  all_raised
}

fn id_at(path: [Step]) -> Step? { path.last() }
