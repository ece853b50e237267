// The differences between two configurations, for people to read.
import json { Json, RawJson }
import ./ordering
import ./paths { Step }
import ./tree { Node }
import ./tree_json

pub type Kind = added | removed | changed | reordered

// For `:reordered`, `from` and `to` are the ids of the items that both lists have.
pub data Difference is Json { path: Text, kind: Kind, from: RawJson?, to: RawJson? }

pub fn between(before: Node, after: Node) -> List<Difference> {
  var found = List<Difference>()
  compare(before, after, [], edit found)
  found
}

fn compare(before: Node, after: Node, path: [Step], edit found: List<Difference>) {
  if before == after { return }
  match (before, after) {
    (:group(_), :group(_)) => {}
    (:list(_, old_order), :list(_, new_order)) => {
      (from, to) = (ordering.common(old_order, new_order), ordering.common(new_order, old_order))
      if from != to {
        found.push(difference(path, :reordered, tree_json.ids(from), tree_json.ids(to)))
      }
    }
    else => return found.push(difference(path, :changed, before, after))
  }

  for step in before.steps() {
    if after.child(step) is none {
      found.push(difference(path + [step], :removed, before.child(step), none))
    }
  }

  for step in after.steps() {
    new = after.child(step) else panic("a node has its own steps")
    match before.child(step) {
      some(existing) => compare(existing, new, path + [step], edit found)
      none => found.push(difference(path + [step], :added, none, new))
    }
  }
}

fn difference(path: [Step], kind: Kind, from: read Node?, to: read Node?) -> Difference {
  Difference {
    path: paths.format(path),
    kind,
    from: from.map(node => tree_json.raw(node, path)),
    to: to.map(node => tree_json.raw(node, path)),
  }
}
