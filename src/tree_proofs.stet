// The lemmas behind the claims about trees.
part of tree

// A path can be followed in two parts.
pub proof fn found_in_parts(node: Node?, path: [Step], steps: [Step]) {
  require path.is_prefix_of(steps)
  claim identical(found_at(node, steps), found_at(found_at(node, path), steps[path.size..]))

  if path.size > 0 {
    found_in_parts(found_at(node, [path[0]]), path[1..], steps[1..])
  }
}

pub proof fn equal_values(a: Node?, b: Node?, steps: [Step]) {
  claim if a == b { value_at(a, steps) == value_at(b, steps) }

  if steps.size > 0 {
    equal_values(found_at(a, [steps[0]]), found_at(b, [steps[0]]), steps[1..])
  }
}

pub spec fn child_of(node: Node?, step: Step) -> Node? {
  if node is some(:group(children)) | some(:list(children, _)) { children.get(step) } else { none }
}

// The child that `put` starts from, which is none if it has to replace `node`.
spec fn child_to_edit(node: Node?, step: Step) -> Node? {
  if (node, step) is (some(:group(_)), :setting(_)) | (some(:list(_, _)), :item(_)) {
    child_of(node, step)
  } else {
    none
  }
}

proof fn detached_in_child(before: Node?, after: Node?, path: [Step], steps: Path) {
  require path.size > 0
  require before is not none and value_at(after, []) == value_at(before, [])
  require every other: Step {
    other == path[0] or identical(child_of(after, other), child_of(before, other))
  }

  require child_of(after, path[0]) is none or path.size > 1
  require path.size == 1 or every rest: Path {
    is_detached(child_of(before, path[0]), child_of(after, path[0]), path[1..], rest)
  }

  claim is_detached(before, after, path, steps)

  if steps.size > 0 { first_step(before, steps) }
}

proof fn first_step(node: Node?, steps: [Step]) {
  require steps.size > 0
  claim identical(found_at(node, steps), found_at(child_of(node, steps[0]), steps[1..]))
}

proof fn empty_is_none(after: Node?, path: [Step], node: Node?, steps: [Step]) {
  claim every empty: Children {
    if empty.is_empty() and is_put(some(:group(empty)), after, path, node, steps) {
      is_put(none, after, path, node, steps)
    }
  }
}

proof fn put_in_child(before: Node?, after: Node?, path: [Step], node: Node?, steps: Path) {
  require path.size > 0
  require after is some(:group(_)) | some(:list(_, _))
  require every other: Step {
    other == path[0]
      or identical(
        child_of(after, other),
        if room_for(before, path) > 0 { child_of(before, other) } else { none },
      )
  }

  require path.size > 1 or identical(child_of(after, path[0]), node)
  require path.size == 1 or every rest: Path {
    is_put(child_to_edit(before, path[0]), child_of(after, path[0]), path[1..], node, rest)
  }

  claim is_put(before, after, path, node, steps)

  if steps.size > 0 { first_step(after, steps) }
}

// A path has room for all of its start that it has room for.
pub proof fn room_for_start(node: Node?, path: [Step]) {
  claim room_for(node, path[..room_for(node, path)]) == room_for(node, path)

  room = room_for(node, path)
  if room > 0 { room_for_start(child_of(node, path[0]), path[1..]) }
}
