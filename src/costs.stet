// What `keep_site` can cost a client. It mostly leaves the site as it is, but it also drops the
// settings of a rename that isn't made, and keeps those of one that is.
import ./conflicts { Raised }
import ./deletions
import ./ordering
import ./paths { Path }
import ./renames { Renaming }
import ./tree { Node }

// Whether dropping `site` loses a value, an addition or an order of the client's. It doesn't if
// they've made the same change to `kept`, which started as `kept_base`. What they deleted stays so.
pub fn loses_own(
  base: read Node?,
  site: read Node?,
  kept_base: read Node? = none,
  kept: read Node? = none,
) -> Bool {
  node = site else return false
  if adds_to(base, node) and (adds_to(kept, node) or not adds_to(kept_base, node)) { return true }

  (:group(children) | :list(children, _)) = node else return false
  for step, child in children {
    // allow(may-not-terminate): each call is one level further down.
    if loses_own(base?.child(step), child, kept_base?.child(step), kept?.child(step)) {
      return true
    }
  }

  false
}

// Whether `node` is of another kind than `other`, or has a value or an order that `other` hasn't.
fn adds_to(other: read Node?, node: Node) -> Bool {
  match (other, node) {
    (some(:value(was)), :value(text)) => was != text
    (some(:group(_)), :group(_)) => false
    (some(:list(_, was)), :list(_, order)) => ordering.common(was, order) != order
    else => true
  }
}

// Takes the paths of the `items` that earlier versions renamed through `renaming`, and adds those
// that it renames. Any that the `renamed` site lacks are left out.
pub fn renamed_items(items: [Path], renaming: Renaming, renamed: Node) -> List<Path> {
  newer: List<Path> =
    renaming.paths.filter_map(rename => if rename.is_item() { rename.to } else { none })
  (renaming.follow(items) + newer).filter(item => renamed.at(item) is not none)
}

// The ids of those of `raised` that block the rename of a setting with any of `items` in it.
pub fn dropping(raised: [Raised], items: [Path]) -> List<Text> {
  if items.is_empty() { return [] }

  settings = renames.named_by(raised).filter(from => not paths.is_item(from))
  naming(raised, those_around(settings, items))
}

// The ids of those of `raised` that block a rename from any of `sources`.
pub fn naming(raised: [Raised], sources: Set<Path>) -> List<Text> {
  raised.filter_map(one => {
    if one.conflict.renamed_from.any(from => sources.has(from)) { one.id } else { none }
  })
}

// The places of those of `raised` that were decided for the standard.
pub fn chosen_places(raised: [Raised]) -> List<Path> {
  raised.filter_map(one => if one.takes_standard() { one.conflict.path } else { none })
}

// The ids of those of `raised` that show any of `places`, by being at it or around it.
pub fn showing(raised: [Raised], places: [Path]) -> List<Text> {
  if places.is_empty() { return [] }

  found = those_around(Set.of(deletions.disputed(raised)), places)
  raised.filter_map(one => if found.has(one.conflict.path) { one.id } else { none })
}

// Those of `starts` that are at or around any of `places`.
fn those_around(starts: Set<Path>, places: [Path]) -> Set<Path> {
  var found = Set<Path>()
  for place in places {
    for size in 1..=place.size {
      if starts.has(place[..size]) { found.add(copy place[..size]) }
    }
  }

  found
}
