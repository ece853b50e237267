// Renamed items. An item moves as a setting does, but it also has a place in its list, and it stays
// there if its rename isn't made.
import ./conflicts { Decisions, Raised }
import ./deletions
import ./ordering
import ./pairs { Doubts, loses_nothing, Pair, stays }
import ./paths { Path, Step }
import ./renames { is_ahead, Rename, Renaming }
import ./tracked_deletions { Tracked }
import ./tree { is_reordered, Node }

// Every other value of the client's is still theirs.
pub spec fn is_caught_up(before: Pair, after: Pair, ahead: [Rename]) -> Bool {
  identical(after.raised, before.raised)
    and every place: Path { stays(before, after, place) or is_ahead(ahead, place) }
}

// Finds the items that the client has moved already, and moves them in the starting version too, so
// that they're merged as the same items. Returns each one's old path and the path that it's at. The
// site has other items at the `vacated` paths.
pub fn catch_up(
  edit pair: Pair,
  all: Renaming,
  edit deleted: Tracked,
  vacated: Set<Path>,
) -> List<Rename> {
  claim is_caught_up(old pair, pair, result)
  claim if not all.moves_items() {
    result.is_empty() and identical(pair, old pair) and deleted.paths == (old deleted).paths
  }

  var ahead = List<Rename>()
  if not all.moves_items() { return ahead }

  // One that was inside another is only looked for once that one has been found.
  loop {
    invariant is_caught_up(old pair, pair, ahead)

    found = moved_ahead(pair, all.starting_from(ahead), vacated)
    if found.is_empty() { return ahead }

    for at, Rename { from, to } in found {
      pair.base.put(to, pair.base.detach(from), places_items: false)
      ahead.push(Rename { from: all.paths[at].from, to })
    }

    moves = found.values()
    sources = Set.of(moves.map(move => move.from))
    pair.marks.retain(mark => not paths.is_within(mark.place, sources))
    deleted.follow_client(moves, pair.site)
  }
}

// The outermost moves that the client has made, by the positions of their renames.
fn moved_ahead(pair: Pair, all: Renaming, vacated: Set<Path>) -> Map<Int, Rename> {
  lacked = List.filled_by(all.paths.size, at => at).filter(at => {
    all.paths[at].is_item()
      and (pair.site.at(all.paths[at].from) is none or vacated.has(all.paths[at].from))
      and pair.base.at(all.paths[at].from) is not none
  })

  var found = Map<Int, Rename>()
  if lacked.is_empty() { return found }
  for nth, origin in origins(all, lacked.map(at => all.paths[at])) {
    place = origin else continue
    if pair.site.at(place) is not none and pair.base.at(place[..pair.base.room(place)]) is none {
      found[lacked[nth]] = Rename { from: all.paths[lacked[nth]].from, to: place }
    }
  }

  sources = Set.of(found.values().map(move => move.from))
  found.retain((_, move) => not paths.is_within(list_of(move.from), sources))
  found
}

// Gives the items that were renamed within a list the places that they had at the `start`.
pub fn restore_places(edit pair: Pair, start: Pair, made: Renaming) {
  claim loses_nothing(old pair, pair)

  for (list, new_list), new_ids in within_lists(made, pair.skipped) {
    keep_places(order_at(start.base, list), new_ids, edit pair.base, new_list)
    keep_places(order_at(start.site, list), new_ids, edit pair.site, new_list)
  }
}

// Counts the `kept` items as deleted at their new paths. A later version may move the standard's
// item again, or something in it, and that mustn't double it.
pub fn keep_out(edit pair: Pair, start: Pair, all: Renaming, kept: [Rename]) {
  claim loses_nothing(old pair, pair)

  if kept.is_empty() { return }

  var plain = Pair { base: start.base, site: start.base }
  plain.rename(all, Doubts {}, Map())
  for Rename { from, to } in kept {
    item = plain.base.at(to) else start.site.at(from) else panic("the site has the item")
    _ = pair.base.detach(to)
    count_as_deleted(edit pair, to, item)
  }
}

// Gives the starting version the lists and items of `node` that the site lacks at `place`.
fn count_as_deleted(edit pair: Pair, place: [Step], node: Node) {
  claim loses_nothing(old pair, pair)

  (:group(children) | :list(children, _)) = node else return
  if pair.site.at(place) is none {
    pair.base.put(place, node, places_items: false)
    prove every other: Path { stays(old pair, pair, other) } by {
      if place.is_prefix_of(other) { tree.found_in_parts(pair.site, place, other) }
    }

    return
  }

  for step, child in children {
    // allow(may-not-terminate): each call is one level further down.
    count_as_deleted(edit pair, place + [step], child)
  }
}

// An item's rename is asked about if it would undo a deletion or a reordering. A deleted item
// that's renamed too counts under its new name.
pub fn doubts_of(pair: Pair, all: Renaming, deleted: [Path], given: Doubts) -> Doubts {
  items = all.paths.filter(rename => rename.is_item())
  old_lists = items.map(item => list_of(item.from))
  (new_lists, replaced) = (all.follow(old_lists), origins(all, items))
  moved = moved_items(pair, old_lists + replaced.filter_map(place => place.map(at => list_of(at))))
  gone = all.follow(deleted) + given.deleted.keys()
  (gone_ids, gone_paths) = (deletions.ids(gone), Set.of(gone))
  var asked = Set<Path>()
  for at, Rename { from, to } in items {
    has_deleted_name = gone_paths.has(to) or (id_of(from) != id_of(to) and gone_ids.has(id_of(to)))
    cannot_leave =
      new_lists[at] != list_of(to) and (moved.has(from) or paths.is_within(to, gone_paths))
    replaces_moved = replaced[at] is some(other) and moved.has(other)
    if replaces_moved or (pair.site.at(from) is not none and (has_deleted_name or cannot_leave)) {
      asked.add(from)
    }
  }

  Doubts {
    deleted_ids: gone_ids.union(given.deleted_ids),
    items: asked,
    deleted: gone_paths,
    needless: given.needless.difference(moved),
  }
}

// For each of `items`, the old path of any other item that its list would bring to its new path.
fn origins(all: Renaming, items: [Rename]) -> List<Path?> {
  lists = all.inverse().follow(items.map(item => list_of(item.to)))
  places = List.filled_by(items.size, at => lists[at] + [id_of(items[at].to)])
  followed = all.follow(places)
  List.filled_by(items.size, at => {
    if followed[at] == items[at].to and places[at] != items[at].from {
      some(places[at])
    } else {
      none
    }
  })
}

// The items that the client has moved within any of `lists`.
fn moved_items(pair: Pair, lists: [Path]) -> Set<Path> {
  var moved = Set<Path>()
  for list in Set.of(lists) {
    for id in ordering.moved_items(order_at(pair.base, list), order_at(pair.site, list)) {
      moved.add(list + [id])
    }
  }

  moved
}

// Those of `raised` that keep one of `site`'s items from its rename, and those renames.
pub fn refused_items(
  raised: [Raised],
  all: Renaming,
  site: Node,
  decisions: Decisions,
) -> (List<Raised>, List<Rename>) {
  claim every one in result.0 { decisions.get(one.id) is not some(:take_standard) }

  items = all.paths.filter(rename => rename.is_item() and site.at(rename.from) is not none)
  sources = Set.of(items.map(item => item.from))
  refusals = raised.filter(one => {
    decisions.get(one.id) is not some(:take_standard)
      and one.conflict.renamed_from.any(from => sources.has(from))
  })

  named = pairs.named_by(refusals)
  (refusals, items.filter(item => named.has(item.from)))
}

// The old paths of `items`, and of what's renamed from inside one to inside its new path.
pub fn moving_with(all: [Rename], items: [Rename]) -> List<Path> {
  targets = Map.of(items, item => (item.from, item.to))
  all.filter_map(rename => {
    _ = try paths.first_around(
      rename.from,
      item => targets.get(item) is some(to) and rename.to.starts_with(to),
    )
    rename.from
  })
}

fn list_of(item: [Step]) -> Path { item[..item.size - 1] }

fn id_of(item: [Step]) -> Step { item[item.size - 1] }

fn order_at(root: Node, list: [Step]) -> List<Step> {
  if root.at(list) is some(:list(_, order)) { order } else { [] }
}

// The new ids of the items that were renamed within one list, by its old path and its new one.
fn within_lists(all: Renaming, skipped: [Rename]) -> Map<(Path, Path), Map<Step, Step>> {
  unmade = Set.of(skipped)
  items = all.paths.filter(rename => rename.is_item() and not unmade.has(rename))
  var found = Map<(Path, Path), Map<Step, Step>>()
  for at, list in all.follow(items.map(rename => list_of(rename.from))) {
    Rename { from, to } = items[at]
    if list == list_of(to) {
      found.get_or_insert((list_of(from), list), Map())[id_of(from)] = id_of(to)
    }
  }

  found
}

// Gives each of the renamed items in `list` the place that it had in `old_order`.
fn keep_places(old_order: [Step], new_ids: Map<Step, Step>, edit root: Node, list: [Step]) {
  claim every steps: Path { is_reordered(old root, root, steps) }

  some(:list(items, order)) = root.at(list) else return
  renamed = Set.of(old_order.filter_map(id => new_ids.get(id)))
  others = order.filter(id => not renamed.has(id))
  placed = Set.of(others)
  wanted = old_order
    .filter(id => new_ids.has(id) or placed.has(id))
    .map(id => new_ids.get(id) else id)
    .filter(id => items.has(id))
  root.reorder(list, ordering.weave(others, wanted, []))
}
