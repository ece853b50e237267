// The three-way merge of a site with a new standard, given the standard that it started from.
import ./tree_json
import ./conflicts { Conflict, Decisions, Kind, Raised, raise }
import ./ordering
import ./paths { Step }
import ./tree { Children, Node }

pub data Merged { node: Node?, raised: List<Raised> = [] }

// Merges what the three versions have at `path`. `was_moved` says that this is an item whose place
// the client changed, which is a customization even if its fields are untouched.
pub fn merge(
  base: read Node?,
  site: read Node?,
  standard: read Node?,
  path: [Step],
  decisions: Decisions,
  was_moved: Bool = false,
) -> Merged {
  if site == base and not (was_moved and standard is none) { return Merged { node: standard } }
  if standard == base or standard == site { return Merged { node: site } }

  match (site, standard) {
    (some(:group(ours)), some(:group(theirs))) => {
      // allow(may-not-terminate): each call is one level further down the site and the standard.
      (settings, raised) = merge_children(base, ours, theirs, Set(), path, decisions)
      Merged { node: :group(settings), raised }
    }
    (some(:list(ours, our_order)), some(:list(theirs, their_order))) => {
      base_order = if base is some(:list(_, order)) { order[..] } else { [] }
      moved = ordering.moved_items(base_order, our_order)
      (items, raised) = merge_children(base, ours, theirs, moved, path, decisions)
      (order, reordered) = merge_order(base_order, our_order, their_order, path, decisions)
      Merged {
        node: :list(items, order.filter(step => items.has(step))),
        raised: raised + reordered,
      }
    }
    else => {
      kind = kind_of(base is not none, site is not none, standard is not none)
      raised = raise(Conflict { path, kind, base, site, standard }, decisions)
      Merged { node: if raised.takes_standard() { standard } else { site }, raised: [raised] }
    }
  }
}

table kind_of(in_base: Bool, in_site: Bool, in_standard: Bool) -> Kind {
  false | _     | _     => :both_added
  true  | false | _     => :client_deleted
  true  | true  | false => :standard_removed
  true  | true  | true  => :both_changed
}

fn merge_children(
  base: read Node?,
  site: Children,
  standard: Children,
  moved: Set<Step>,
  path: [Step],
  decisions: Decisions,
) -> (Children, List<Raised>) {
  var children = Children(), raised = List<Raised>()
  for step in site.keys() + standard.keys().filter(step => not site.has(step)) {
    merged = merge(
      base?.child(step),
      site.get(step),
      standard.get(step),
      path + [step],
      decisions,
      moved.has(step),
    )
    if merged.node is some(node) { children[step] = node }
    raised.append(merged.raised)
  }

  (children, raised)
}

// Orders every item that the site or the standard has. The conflict leaves out the items that
// either side added or removed, so that sites with different additions still share it.
fn merge_order(
  base: [Step],
  site: [Step],
  standard: [Step],
  path: [Step],
  decisions: Decisions,
) -> (List<Step>, List<Raised>) {
  shared = ordering.common(ordering.common(base, site), standard)
  (ours, theirs) = (ordering.common(site, shared), ordering.common(standard, shared))
  if ours == shared { return (ordering.weave(theirs, site, standard), []) }
  if theirs == shared or theirs == ours { return (ordering.weave(ours, site, standard), []) }

  conflict = Conflict {
    path,
    kind: :both_reordered,
    base: tree_json.ids(shared),
    site: tree_json.ids(ours),
    standard: tree_json.ids(theirs),
  }

  raised = raise(conflict, decisions)
  (ordering.weave(if raised.takes_standard() { theirs } else { ours }, site, standard), [raised])
}
