// A configuration, as a tree of settings and list items.
import ./paths { Path, Step }

pub type Children = Map<Step, Node>

pub type Node =
  | value(Text)                               // canonical JSON, which is only ever compared whole
  | group(Children)                           // settings, or an item's fields other than its id
  | list(items: Children, order: List<Step>)  // `order` has each key of `items` once

pub fn Node.child(self, step: Step) -> edit Node? {
  match edit self {
    :value(_) => none
    :group(children) | :list(children, _) => children.get(step)
  }
}

pub fn Node.at(self, path: [Step]) -> read Node? {
  [step, ..] = path else return self
  (try @child(step)).at(path[1..])
}

// A list's items in their order, or a group's settings by name.
pub fn Node.steps(self) -> List<Step> {
  match self {
    :value(_) => []
    :group(settings) => settings.keys().sorted_by(step => step.label())
    :list(_, order) => order
  }
}

// Whether this is the kind of node that `step` leads into.
pub fn Node.can_hold(self, step: Step) -> Bool {
  (self, step) is (:group(_), :setting(_)) | (:list(_, _), :item(_))
}

// Removes and returns what's at `path`.
pub fn Node.detach(edit self, path: [Step]) -> Node? {
  require not path.is_empty()

  step = path[0]
  if path.size > 1 {
    edit child = @child(step) else return none
    return child.detach(path[1..])
  }

  match edit self {
    :value(_) => none
    :group(settings) => settings.swap_remove(step)
    :list(items, order) => {
      order.retain(other => other != step)
      items.swap_remove(step)
    }
  }
}

// Makes `node` what's at `path`, or leaves that place empty if it's none. A parent that's missing
// or of the wrong kind starts out empty, and a new item goes at the end of its list.
pub fn Node.put(edit self, path: [Step], take node: Node?) {
  require not path.is_empty()

  step = path[0]
  if not @can_hold(step) {
    self = if step is :item(_) { :list(Map(), []) } else { :group(Map()) }
  }

  if @child(step) is none { @add_empty_child(step) }
  edit child = @child(step) else panic("the child was just added")

  // allow(may-not-terminate): each call takes one step off a path, which is in a standard.
  if path.size > 1 { return child.put(path[1..], node) }
  match take node {
    some(new) => child = new
    none => _ = @detach(path)
  }
}

fn Node.add_empty_child(edit self, step: Step) {
  match edit self {
    :value(_) => panic("a value has no children")
    :group(settings) => settings[step] = :group(Map())
    :list(items, order) => {
      items[step] = :group(Map())
      order.push(step)
    }
  }
}
