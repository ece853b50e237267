// What `keep_site` can cost a client, or another decision. It mostly leaves the site as it is, but
// it also drops the settings of a rename that isn't made, and keeps those of one that is.
import ./conflicts { Raised }
import ./deletions
import ./ordering
import ./pairs
import ./paths { Path }
import ./renames { Renaming }
import ./tree { Node }

// Whether dropping `site` loses a value, an addition or an order of the client's. It doesn't if
// they've made the same change to `kept`, which started as `kept_base`. What they deleted stays so.
pub fn loses_own(
  base: read Node?,
  site: read Node?,
  kept_base: read Node? = none,
  kept: read Node? = none,
) -> Bool {
  node = site else return false
  if adds_to(base, node) and (adds_to(kept, node) or not adds_to(kept_base, node)) { return true }

  (:group(children) | :list(children, _)) = node else return false
  for step, child in children {
    // allow(may-not-terminate): each call is one level further down.
    if loses_own(base?.child(step), child, kept_base?.child(step), kept?.child(step)) {
      return true
    }
  }

  false
}

// Whether `node` is of another kind than `other`, or has a value or an order that `other` hasn't.
fn adds_to(other: read Node?, node: Node) -> Bool {
  match (other, node) {
    (some(:value(was)), :value(text)) => was != text
    (some(:group(_)), :group(_)) => false
    (some(:list(_, was)), :list(_, order)) => ordering.common(was, order) != order
    else => true
  }
}

// The items that any of `renamings` renames, by their paths before the first.
pub fn renamed_items(renamings: [Renaming]) -> List<Path> {
  var items = List<Path>()
  for renaming in reverse renamings {
    if not items.is_empty() { items = renaming.inverse().follow(items) }
    for rename in renaming.paths {
      if rename.is_item() { items.push(rename.from) }
    }
  }

  items
}

// The ids of those of `raised` that drop a setting with any of `items` in it, or that keep one of
// them in a setting that's dropped.
pub fn dropping(raised: [Raised], renaming: Renaming, items: [Path]) -> List<Text> {
  if raised.is_empty() or items.is_empty() { return [] }

  var blocked = Set<Path>(), lost = Set<Path>()
  for one in raised {
    if not one.takes_standard() { blocked.extend(one.conflict.renamed_from) }
  }

  sources = Set.of(renaming.paths.map(rename => rename.from))
  for item in items {
    var unmoved = List<Path>()
    for size in reverse 1..=item.size {
      around = item[..size]
      if blocked.has(around) {
        unmoved.push(around)
        if not paths.is_item(around) { lost.extend(unmoved) }
      } else if sources.has(around) {
        break
      }
    }
  }

  naming(raised, lost)
}

// The ids of those of `raised` that block a rename from any of `sources`.
pub fn naming(raised: [Raised], sources: Set<Path>) -> List<Text> {
  raised.filter_map(one => {
    if one.conflict.renamed_from.any(from => sources.has(from)) { one.id } else { none }
  })
}

// The places of those of `raised` that were decided for the standard, or for something of the
// site's.
pub fn chosen_places(raised: [Raised]) -> List<Path> {
  raised.filter_map(one => {
    keeps = one.choice is not none and one.conflict.site is not none
    if one.takes_standard() or keeps { one.conflict.path } else { none }
  })
}

// The old paths of what was decided to move.
pub fn taken_sources(raised: [Raised]) -> List<Path> {
  raised.flat_map(one => if one.takes_standard() { one.conflict.renamed_from } else { [] })
}

// The ids of the undecided among `raised` that stop or drop any of the `taken` sources.
pub fn stopping(raised: [Raised], renaming: Renaming, taken: [Path]) -> List<Text> {
  if taken.is_empty() { return [] }
  naming(raised.filter(one => one.choice is none), Set.of(taken))
    + dropping(raised, renaming, taken)
}

// The ids of those of `raised` that drop any of what earlier versions' decisions have `chosen`.
pub fn unchoosing(raised: [Raised], renaming: Renaming, chosen: [Path]) -> List<Text> {
  if chosen.is_empty() { return [] }

  places = Set.of(chosen)
  parts = pairs.named_by(raised).keys().filter(from => paths.is_within(from, places))
  dropping(raised, renaming, chosen + parts)
}

// The ids of those of `held_back` that leave out any of what `site` has within the `chosen` places.
pub fn leaving_out(held_back: [Raised], site: Node, chosen: [Path]) -> List<Text> {
  places = Set.of(chosen)
  parts = held_back
    .map(one => one.conflict.path)
    .filter(place => site.at(place) is not none and paths.is_within(place, places))
  showing(held_back, chosen + parts)
}

// The ids of those of `raised` that show any of `places`, by being at it or around it.
pub fn showing(raised: [Raised], places: [Path]) -> List<Text> {
  if places.is_empty() { return [] }

  disputed = Set.of(deletions.disputed(raised))
  var found = Set<Path>()
  for place in places {
    for size in 1..=place.size {
      if disputed.has(place[..size]) { found.add(copy place[..size]) }
    }
  }

  raised.filter_map(one => if found.has(one.conflict.path) { one.id } else { none })
}
