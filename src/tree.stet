// A configuration, as a tree of settings and list items.
import ./ordering
import ./paths { Path, Step }

part tree_proofs

pub type Children = Map<Step, Node>

// A list's `order` has each key of `items` once. During an upgrade it leaves out the items that a
// rename has added, since nobody chose their place. Those are called unplaced.
pub type Node =
  | value(Text)      // canonical JSON, which is only ever compared whole
  | group(Children)  // settings, or an item's fields other than its id
  | list(items: Children, order: List<Step>)

// What's found by following `steps` down from `node`.
pub spec fn found_at(node: Node?, steps: [Step]) -> Node? {
  if steps.size == 0 { return node }
  match node {
    some(:group(children)) | some(:list(children, _)) =>
      found_at(children.get(steps[0]), steps[1..])
    else => none
  }
}

pub spec fn value_at(node: Node?, steps: [Step]) -> Text? {
  if found_at(node, steps) is some(:value(text)) { text } else { none }
}

// How many steps of `path` start from a node of the right kind.
pub spec fn room_for(node: Node?, path: [Step]) -> Int {
  claim 0 <= result <= path.size

  if path.size == 0 { return 0 }
  match (node, path[0]) {
    (some(:group(children)), :setting(_)) | (some(:list(children, _)), :item(_)) =>
      1 + room_for(children.get(path[0]), path[1..])
    else => 0
  }
}

pub fn Node.child(self, step: Step) -> edit Node? {
  match edit self {
    :value(_) => none
    :group(children) | :list(children, _) => children.get(step)
  }
}

pub fn Node.at(self, path: [Step]) -> read Node? {
  claim identical(result, found_at(self, path))

  [step, ..] = path else return self
  (try @child(step)).at(path[1..])
}

// A list's items in their order, with any unplaced ones last, or a group's settings by name.
pub fn Node.steps(self) -> List<Step> {
  match self {
    :value(_) => []
    :group(settings) => settings.keys().sorted_by(step => step.label())
    :list(items, order) => order + unplaced(items, order)
  }
}

pub fn unplaced(items: Children, order: [Step]) -> List<Step> {
  if order.size == items.size { return [] }
  placed = Set.of(order)
  items.keys().filter(step => not placed.has(step))
}

// Nothing at `steps` was added, removed or given another value.
pub spec fn is_reordered(before: Node?, after: Node?, steps: [Step]) -> Bool {
  (found_at(after, steps) is none) == (found_at(before, steps) is none)
    and value_at(after, steps) == value_at(before, steps)
}

// If there's an item at `path`, makes it unplaced.
pub fn Node.unplace(edit self, path: [Step]) {
  claim every steps: Path { is_reordered(old self, self, steps) }

  [step, ..] = path else return
  if path.size > 1 {
    if edit @child(step) is some(child) { child.unplace(path[1..]) }
  } else if edit self is :list(_, order) {
    order.retain(other => other != step)
  }
}

// If there's a list at `path`, gives it `new_order`.
pub fn Node.reorder(edit self, path: [Step], new_order: [Step]) {
  claim every steps: Path { is_reordered(old self, self, steps) }

  if path.size > 0 {
    if edit @child(path[0]) is some(child) { child.reorder(path[1..], new_order) }
  } else if edit self is :list(_, order) {
    order = copy new_order
  }
}

// In each list that `site` lacks, puts the unplaced items where `standard` has them.
pub fn Node.place_deleted(edit self, site: read Node?, standard: Node) {
  claim every steps: Path { is_reordered(old self, self, steps) }

  if site is not some(:list(_, _)) and edit self is :list(items, order) {
    order = ordering.weave(order, standard.steps().filter(step => items.has(step)), [])
  }

  if edit self is :group(children) | :list(children, _) {
    for step, edit child in children {
      // allow(may-not-terminate): each call is one level further down.
      if standard.child(step) is some(theirs) { child.place_deleted(site?.child(step), theirs) }
    }
  }
}

// Puts each unplaced item at the end of its list, at any depth.
pub fn Node.place_all(edit self) {
  claim every steps: Path { is_reordered(old self, self, steps) }

  if edit self is :list(items, order) { order.append(unplaced(items, order)) }
  if edit self is :group(children) | :list(children, _) {
    // allow(may-not-terminate): each call is one level further down.
    for _, edit child in children { child.place_all() }
  }
}

// Whether this is the kind of node that `step` leads into.
pub fn Node.can_hold(self, step: Step) -> Bool {
  (self, step) is (:group(_), :setting(_)) | (:list(_, _), :item(_))
}

// How many steps `put` can take along `path` before it has to make a parent.
pub fn Node.room(self, path: [Step]) -> Size {
  claim result == room_for(self, path)

  [step, ..] = path else return 0
  if not @can_hold(step) { return 0 }
  1 + if @child(step) is some(child) { child.room(path[1..]) } else { 0 }
}

// What `detach` does at `steps`.
pub spec fn is_detached(before: Node?, after: Node?, path: [Step], steps: [Step]) -> Bool {
  if found_at(before, steps) is none { return found_at(after, steps) is none }
  value_at(after, steps) == if path.is_prefix_of(steps) { none } else { value_at(before, steps) }
}

// Removes and returns what's at `path`.
pub fn Node.detach(edit self, path: [Step]) -> Node? {
  require not path.is_empty()
  claim identical(result, found_at(old self, path)) and found_at(self, path) is none
  claim every steps: Path { is_detached(old self, self, path, steps) }

  step = path[0]
  detached = if path.size == 1 {
    @remove_child(step)
  } else if edit @child(step) is some(child) {
    child.detach(path[1..])
  } else {
    none
  }

  prove every steps: Path { is_detached(old self, self, path, steps) } by {
    detached_in_child(old self, self, path, steps)
  }

  detached
}

fn Node.remove_child(edit self, step: Step) -> Node? {
  match edit self {
    :value(_) => none
    :group(settings) => settings.swap_remove(step)
    :list(items, order) => {
      order.retain(other => other != step)
      items.swap_remove(step)
    }
  }
}

// What `put` does to the value at `steps`. It only loses one that's in a parent that it replaces.
pub spec fn is_put(before: Node?, after: Node?, path: [Step], node: Node?, steps: [Step]) -> Bool {
  if path.is_prefix_of(steps) {
    return value_at(after, steps) == value_at(node, steps[path.size..])
  }

  value_at(after, steps) == value_at(before, steps)
    or (value_at(after, steps) is none and path[..room_for(before, path)].is_prefix_of(steps))
}

// Makes `node` what's at `path`, or leaves that place empty if it's none. A parent that's missing
// or of the wrong kind starts out empty, and a new item goes at the end of its list or is unplaced.
pub fn Node.put(edit self, path: [Step], take node: Node?, places_items: Bool = true) {
  require not path.is_empty()
  claim every steps: Path { is_put(old self, self, path, old node, steps) }

  step = path[0]
  if not @can_hold(step) {
    self = if step is :item(_) { :list(Map(), []) } else { :group(Map()) }
  }

  if path.size == 1 and node is none {
    _ = @remove_child(step)
  } else {
    if @child(step) is none { @add_empty_child(step, places_items) }
    edit child = @child(step) else panic("the child was just added")
    if path.size > 1 {
      // allow(may-not-terminate): each call takes one step off a path, which is in a standard.
      child.put(path[1..], node, places_items)
      prove every rest: Path {
        is_put(child_to_edit(old self, step), child, path[1..], old node, rest)
      } by {
        empty_is_none(child, path[1..], old node, rest)
      }
    } else {
      child = node else panic("none was dealt with above")
    }
  }

  prove every steps: Path { is_put(old self, self, path, old node, steps) } by {
    put_in_child(old self, self, path, old node, steps)
  }
}

fn Node.add_empty_child(edit self, step: Step, is_placed: Bool) {
  match edit self {
    :value(_) => panic("a value has no children")
    :group(settings) => settings[step] = :group(Map())
    :list(items, order) => {
      items[step] = :group(Map())
      if is_placed { order.push(step) }
    }
  }
}
