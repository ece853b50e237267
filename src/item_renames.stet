// Renamed items. An item moves as a setting does, but it also has a place in its list.
import ./conflicts { Decisions }
import ./ordering
import ./paths { Path, Step }
import ./renames { Pair, Rename }
import ./tree { Node }

// Makes one version's renames.
pub fn make(edit pair: Pair, all: [Rename], deleted_ids: Set<Step>, decisions: Decisions) {
  if not all.any(rename => rename.is_item()) { return pair.rename(all, deleted_ids, decisions) }

  before = copy pair
  pair.rename(all, deleted_ids, decisions)
  for (list, new_list), new_ids in within_lists(all, pair.skipped) {
    keep_places(order_at(before.base, list), new_ids, edit pair.base, new_list)
    keep_places(order_at(before.site, list), new_ids, edit pair.site, new_list)
  }
}

fn list_of(item: [Step]) -> Path { item[..item.size - 1] }

fn id_of(item: [Step]) -> Step { item[item.size - 1] }

fn order_at(root: Node, list: [Step]) -> List<Step> {
  if root.at(list) is some(:list(_, order)) { order } else { [] }
}

// The new ids of the items that were renamed within one list, by its old path and its new one.
fn within_lists(all: [Rename], skipped: [Rename]) -> Map<(Path, Path), Map<Step, Step>> {
  unmade = Set.of(skipped)
  items = all.filter(rename => rename.is_item() and not unmade.has(rename))
  var found = Map<(Path, Path), Map<Step, Step>>()
  for at, list in renames.follow(all, items.map(rename => list_of(rename.from))) {
    Rename { from, to } = items[at]
    if list == list_of(to) {
      found.get_or_insert((list_of(from), list), Map())[id_of(from)] = id_of(to)
    }
  }

  found
}

// Gives each of the renamed items in `list` the place that it had in `old_order`.
fn keep_places(old_order: [Step], new_ids: Map<Step, Step>, edit root: Node, list: [Step]) {
  some(:list(items, order)) = root.at(list) else return
  renamed = Set.of(old_order.filter_map(id => new_ids.get(id)))
  others = order.filter(id => not renamed.has(id))
  placed = Set.of(others)
  wanted = old_order
    .filter(id => new_ids.has(id) or placed.has(id))
    .map(id => new_ids.get(id) else id)
    .filter(id => items.has(id))
  root.reorder(list, ordering.weave(others, wanted, []))
}
