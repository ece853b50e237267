// The order of a merged list's items.
import ./paths { Step }

// The items of `order` that `other` has too.
pub fn common(order: [Step], other: [Step]) -> List<Step> {
  others = Set.of(other)
  order.filter(step => others.has(step))
}

// The items that have changed sides with some other item.
pub fn moved_items(before: [Step], after: [Step]) -> Set<Step> {
  var ranks = Map<Step, Int>()
  for rank, step in common(before, after) { ranks[step] = rank }

  var moved = Set<Step>(), highest = 0
  for at, step in common(after, before) {
    rank = ranks.get(step) else panic("both lists have the item")
    highest = max(highest, rank)
    if rank != at or highest != at { moved.add(step) }
  }

  moved
}

// Adds the items that only one side places to the `shared` ones, whose order is settled. Each stays
// behind the shared item that it followed, and the site's go ahead of the standard's.
pub fn weave(shared: [Step], site: [Step], standard: [Step]) -> List<Step> {
  anchors = Set.of(shared)
  var followers = Map<Step?, List<Step>>(), placed = Set<Step>()
  for order in [site, standard] {
    var anchor: Step? = none
    for step in order {
      if anchors.has(step) {
        anchor = step
      } else if not placed.has(step) {
        placed.add(step)
        followers.get_or_insert(anchor, []).push(step)
      }
    }
  }

  var woven = followers.swap_remove(none) else []
  for anchor in shared {
    woven.push(anchor)
    woven.append(followers.swap_remove(anchor) else [])
  }

  woven
}
