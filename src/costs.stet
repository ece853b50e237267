// What `keep_site` can cost a client. It mostly leaves the site as it is, but it also drops the
// settings of a rename that isn't made, and keeps those of one that is.
import ./conflicts { Raised }
import ./deletions
import ./ordering
import ./paths { Path }
import ./renames { Renaming }
import ./tree { Node }

// Whether dropping `site` loses a value, an addition or an order of the client's. It doesn't if
// they've made the same change to `kept`, which started as `kept_base`. What they deleted stays so.
pub fn loses_own(
  base: read Node?,
  site: read Node?,
  kept_base: read Node? = none,
  kept: read Node? = none,
) -> Bool {
  node = site else return false
  if adds_to(base, node) and (adds_to(kept, node) or not adds_to(kept_base, node)) { return true }

  (:group(children) | :list(children, _)) = node else return false
  for step, child in children {
    // allow(may-not-terminate): each call is one level further down.
    if loses_own(base?.child(step), child, kept_base?.child(step), kept?.child(step)) {
      return true
    }
  }

  false
}

// Whether `node` is of another kind than `other`, or has a value or an order that `other` hasn't.
fn adds_to(other: read Node?, node: Node) -> Bool {
  match (other, node) {
    (some(:value(was)), :value(text)) => was != text
    (some(:group(_)), :group(_)) => false
    (some(:list(_, was)), :list(_, order)) => ordering.common(was, order) != order
    else => true
  }
}

// The items that any of `renamings` renames, by their paths before the first.
pub fn renamed_items(renamings: [Renaming]) -> List<Path> {
  var items = List<Path>()
  for renaming in reverse renamings {
    if not items.is_empty() { items = renaming.inverse().follow(items) }
    for rename in renaming.paths {
      if rename.is_item() { items.push(rename.from) }
    }
  }

  items
}

// The ids of those of `raised` that block the rename of a setting which any of `items` moves with.
pub fn dropping(raised: [Raised], renaming: Renaming, items: [Path]) -> List<Text> {
  if raised.is_empty() or items.is_empty() { return [] }

  sources = renames.named_by(raised).union(Set.of(renaming.paths.map(rename => rename.from)))
  var settings = Set<Path>()
  for item in items {
    var size = item.size
    while size > 0 and not sources.has(item[..size]) { size -= 1 }
    if not paths.is_item(item[..size]) { settings.add(copy item[..size]) }
  }

  naming(raised, settings)
}

// The ids of those of `raised` that block a rename from any of `sources`.
pub fn naming(raised: [Raised], sources: Set<Path>) -> List<Text> {
  raised.filter_map(one => {
    if one.conflict.renamed_from.any(from => sources.has(from)) { one.id } else { none }
  })
}

// The places of those of `raised` that were decided for the standard.
pub fn chosen_places(raised: [Raised]) -> List<Path> {
  raised.filter_map(one => if one.takes_standard() { one.conflict.path } else { none })
}

// The ids of those of `raised` that show any of `places`, by being at it or around it.
pub fn showing(raised: [Raised], places: [Path]) -> List<Text> {
  if places.is_empty() { return [] }

  disputed = Set.of(deletions.disputed(raised))
  var found = Set<Path>()
  for place in places {
    for size in 1..=place.size {
      if disputed.has(place[..size]) { found.add(copy place[..size]) }
    }
  }

  raised.filter_map(one => if found.has(one.conflict.path) { one.id } else { none })
}
