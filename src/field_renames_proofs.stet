// The terms and lemmas behind `Fields.rename`'s claims.
part of field_renames

pub spec fn is_undisturbed(fields: Fields, before: Node?, after: Node?, steps: [Step]) -> Bool {
  not is_apart(fields, steps) or value_at(after, steps) == value_at(before, steps)
}

spec fn keeps_unnamed(fields: Fields, before: Children, after: Children) -> Bool {
  every name: Step {
    is_named(fields, name) or identical(after.get(name), before.get(name))
  }
}

proof fn undisturbed_in_child(fields: Fields, before: Node, after: Node, step: Step, steps: Path) {
  require value_at(after, []) == value_at(before, [])
  require every other: Step {
    other == step or identical(tree.child_of(after, other), tree.child_of(before, other))
  }

  require every rest: Path {
    is_undisturbed(fields, tree.child_of(before, step), tree.child_of(after, step), rest)
  }

  claim is_undisturbed(fields, before, after, steps)
}
