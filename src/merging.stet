// The three-way merge of a site with a new standard, given the standard that it started from.
import ./tree_json
import ./conflicts { Conflict, Decisions, is_overruled, Kind, Raised, raise }
import ./ordering
import ./paths { Path, Step }
import ./tree { Children, found_at, Node, value_at }

part merging_proofs

pub data Merged { node: Node?, raised: List<Raised> = [] }

// The client has set a value there, deleted whatever was there, or made it another kind of thing.
pub spec fn is_customized(base: Node?, site: Node?, steps: [Step]) -> Bool {
  match found_at(site, steps) {
    some(:value(text)) => not (found_at(base, steps) is some(:value(was)) and was == text)
    some(:group(_)) => found_at(base, steps) is some(:value(_)) | some(:list(_, _))
    some(:list(_, _)) => found_at(base, steps) is some(:value(_)) | some(:group(_))
    none => found_at(base, steps) is not none
  }
}

// If the client customized what's at `steps`, then `merged` has the same there, or it was
// overruled.
pub spec fn keeps(
  base: Node?,
  site: Node?,
  merged: Node?,
  path: [Step],
  steps: [Step],
  raised: [Raised],
  decisions: Decisions,
) -> Bool {
  if is_customized(base, site, steps) and not is_overruled(path + steps, raised, decisions) {
    found_at(merged, steps) == found_at(site, steps)
  } else {
    true
  }
}

// If the site and the standard have the same value at `steps`, so does `merged`.
pub spec fn agrees(site: Node?, standard: Node?, merged: Node?, steps: [Step]) -> Bool {
  value = value_at(site, steps)
  value is none or value != value_at(standard, steps) or value == value_at(merged, steps)
}

// Merges what the three versions have at `path`. `was_moved` says that this is an item whose place
// the client changed, which is a customization even if its fields are untouched.
pub fn merge(
  base: read Node?,
  site: read Node?,
  standard: read Node?,
  path: [Step],
  decisions: Decisions,
  was_moved: Bool = false,
) -> Merged {
  claim if site == base and not was_moved {
    identical(result.node, standard) and result.raised.is_empty()
  }

  // Nothing that the client set or deleted is lost without a decision, at any depth.
  claim every steps: List<Step> {
    keeps(base, site, result.node, path, steps, result.raised, decisions)
  }

  claim every steps: List<Step> { agrees(site, standard, result.node, steps) }

  prove every steps: List<Step> {
    if site == base { not is_customized(base, site, steps) }
  } by {
    equal_is_plain(base, site, steps)
  }

  if site == base and not (was_moved and standard is none) { return Merged { node: standard } }
  if standard == base or standard == site { return Merged { node: site } }

  // If it started as another kind of thing, there's no telling what the client took out of it.
  match (base, site, standard) {
    (none | some(:group(_)), some(:group(ours)), some(:group(theirs))) => {
      // allow(may-not-terminate): each call is one level further down the site and the standard.
      (settings, raised) = merge_children(base, ours, theirs, Set(), path, decisions)

      // This step and the one below keep the proof quick.
      prove every steps: List<Step> {
        keeps(base, site, some(:group(settings)), path, steps, raised, decisions)
      } by {
        lift(base, site, some(:group(settings)), ours, settings, path, steps, raised, [], decisions)
      }

      prove every steps: List<Step> { agrees(site, standard, some(:group(settings)), steps) } by {
        lift_agreement(site, standard, some(:group(settings)), ours, theirs, settings, steps)
      }

      Merged { node: :group(settings), raised }
    }
    (none | some(:list(_, _)), some(:list(ours, site_order)), some(:list(theirs, their_order))) => {
      // An unplaced item goes where the standard has it, as it would without its rename.
      base_order: [Step] = if base is some(:list(_, placed)) { placed } else { [] }
      our_order = site_order + tree.unplaced(ours, site_order).filter(step => not theirs.has(step))
      moved = ordering.moved_items(base_order, our_order)
      (items, raised) = merge_children(base, ours, theirs, moved, path, decisions)
      (order, reordered) = merge_order(base_order, our_order, their_order, path, decisions)
      spec merged_items = items
      node = Node.list(items, order.filter(step => items.has(step)))

      // As above.
      prove every steps: List<Step> {
        keeps(base, site, node, path, steps, raised + reordered, decisions)
      } by {
        lift(base, site, node, ours, merged_items, path, steps, raised, reordered, decisions)
      }

      prove every steps: List<Step> { agrees(site, standard, node, steps) } by {
        lift_agreement(site, standard, node, ours, theirs, merged_items, steps)
      }

      Merged { node, raised: raised + reordered }
    }
    else => {
      // As above, if all that the standard did was make items for its renames.
      if standard == base.map(node => all_placed(node)) { return Merged { node: site } }

      kind = kind_of(base is not none, site is not none, standard is not none)
      raised = raise(Conflict { path, kind, base, site, standard }, decisions)
      Merged { node: if raised.takes_standard() { standard } else { site }, raised: [raised] }
    }
  }
}

fn all_placed(take node: Node) -> Node {
  node.place_all()
  node
}

table kind_of(in_base: Bool, in_site: Bool, in_standard: Bool) -> Kind {
  false | _     | _     => :both_added
  true  | false | _     => :client_deleted
  true  | true  | false => :standard_removed
  true  | true  | true  => :both_changed
}

fn merge_children(
  base: read Node?,
  site: Children,
  standard: Children,
  moved: Set<Step>,
  path: [Step],
  decisions: Decisions,
) -> (Children, List<Raised>) {
  claim every step: Step {
    keeps_child(base, site, result.0, step, path, result.1, decisions)
  }

  claim every step: Step { child_agrees(site, standard, result.0, step) }

  var children = Children(), raised = List<Raised>()
  steps = site.keys() + standard.keys().filter(step => not site.has(step))
  for at, step in steps {
    invariant every done in steps[..at] {
      keeps_child(base, site, children, done, path, raised, decisions)
    }

    invariant every done in steps[..at] { child_agrees(site, standard, children, done) }
    invariant every other: Step {
      if children.has(other) { steps[..at].has(other) }
    }

    merged = merge(
      base?.child(step),
      site.get(step),
      standard.get(step),
      path + [step],
      decisions,
      moved.has(step),
    )
    if merged.node is some(node) { children[step] = node }
    raised.append(merged.raised)
  }

  (children, raised)
}

// Orders every item that the site or the standard has. The conflict leaves out the items that
// either side added, so that sites with different additions still share it.
fn merge_order(
  base: [Step],
  site: [Step],
  standard: [Step],
  path: [Step],
  decisions: Decisions,
) -> (List<Step>, List<Raised>) {
  // What the client moved includes the items that the standard removes, since it may keep those.
  (original, customized) = (ordering.common(base, site), ordering.common(site, base))
  shared = ordering.common(original, standard)
  (ours, theirs) = (ordering.common(site, shared), ordering.common(standard, shared))
  if customized == original { return (ordering.weave(theirs, site, standard), []) }
  if theirs == shared or theirs == ours { return (ordering.weave(ours, site, standard), []) }

  conflict = Conflict {
    path,
    kind: :both_reordered,
    base: tree_json.ids(original),
    site: tree_json.ids(customized),
    standard: tree_json.ids(theirs),
  }

  raised = raise(conflict, decisions)
  (ordering.weave(if raised.takes_standard() { theirs } else { ours }, site, standard), [raised])
}
