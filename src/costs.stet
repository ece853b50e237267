// What `keep_site` can cost a client. It mostly leaves the site as it is, but it also drops the
// settings of a rename that isn't made, and keeps those of one that is.
import ./conflicts { Raised }
import ./deletions
import ./ordering
import ./paths { Path }
import ./renames { Pair, Renaming }
import ./tree { Node }

// Whether dropping `site` loses a value, an addition or an order of the client's. It doesn't if
// they've made the same change to `kept`, which started as `kept_base`. What they deleted stays so.
pub fn loses_own(
  base: read Node?,
  site: read Node?,
  kept_base: read Node? = none,
  kept: read Node? = none,
) -> Bool {
  node = site else return false
  if adds_to(base, node) and (adds_to(kept, node) or not adds_to(kept_base, node)) { return true }

  (:group(children) | :list(children, _)) = node else return false
  for step, child in children {
    // allow(may-not-terminate): each call is one level further down.
    if loses_own(base?.child(step), child, kept_base?.child(step), kept?.child(step)) {
      return true
    }
  }

  false
}

// Whether `node` is of another kind than `other`, or has a value or an order that `other` hasn't.
fn adds_to(other: read Node?, node: Node) -> Bool {
  match (other, node) {
    (some(:value(was)), :value(text)) => was != text
    (some(:group(_)), :group(_)) => false
    (some(:list(_, was)), :list(_, order)) => ordering.common(was, order) != order
    else => true
  }
}

// The ids of those of `held_back` that would leave out a `customized` place, a renamed item, or
// what was chosen in one of the pair's conflicts or the `merge`'s.
pub fn among_held_back(
  held_back: [Raised],
  customized: [Path],
  pair: Pair,
  merge: [Raised],
  renamings: [Renaming],
) -> List<Text> {
  if held_back.is_empty() { return [] }

  items = renamings
    .flat_map(renaming => renaming.paths.map(rename => rename.to))
    .filter(to => paths.is_item(to) and pair.site.at(to) is not none)
  showing(held_back, customized + items + chosen_places(pair.raised) + chosen_places(merge))
}

fn chosen_places(raised: [Raised]) -> List<Path> {
  raised.filter_map(one => if one.takes_standard() { one.conflict.path } else { none })
}

// The ids of those of `raised` that show any of `places`, by being at it or around it.
pub fn showing(raised: [Raised], places: [Path]) -> List<Text> {
  if places.is_empty() { return [] }

  disputed = Set.of(deletions.disputed(raised))
  var found = Set<Path>()
  for place in places {
    for size in 1..=place.size {
      if disputed.has(place[..size]) { found.add(copy place[..size]) }
    }
  }

  raised.filter_map(one => if found.has(one.conflict.path) { one.id } else { none })
}
