// The lemmas behind `merge`'s claims.
part of merging

spec fn keeps_child(
  base: Node?,
  site: Children,
  merged: Children,
  step: Step,
  path: [Step],
  raised: [Raised],
  decisions: Decisions,
) -> Bool {
  every steps: List<Step> {
    keeps(
      found_at(base, [step]),
      site.get(step),
      merged.get(step),
      path + [step],
      steps,
      raised,
      decisions,
    )
  }
}

// A node keeps its customizations if each of its children does.
proof fn lift(
  base: Node?,
  site: Node?,
  merged: Node?,
  ours: Children,
  children: Children,
  path: [Step],
  steps: List<Step>,
  raised: [Raised],
  more: [Raised],
  decisions: Decisions,
) {
  require site is some(:group(held)) | some(:list(held, _)) and identical(held, ours)
  require merged is some(:group(held)) | some(:list(held, _)) and identical(held, children)
  require not is_customized(base, site, [])
  require every step: Step {
    keeps_child(base, ours, children, step, path, raised, decisions)
  }

  claim keeps(base, site, merged, path, steps, raised + more, decisions)

  if steps.size > 0 {
    (step, rest) = (steps[0], steps[1..])
    prove keeps(
      found_at(base, [step]),
      ours.get(step),
      children.get(step),
      path + [step],
      rest,
      raised,
      decisions,
    )
    prove path + [step] + rest == path + steps
  }
}

pub proof fn equal_is_plain(base: Node?, site: Node?, steps: [Step]) {
  claim if site == base { not is_customized(base, site, steps) }

  if steps.size > 0 {
    equal_is_plain(found_at(base, [steps[0]]), found_at(site, [steps[0]]), steps[1..])
  }
}

spec fn child_agrees(site: Children, standard: Children, merged: Children, step: Step) -> Bool {
  every steps: List<Step> {
    agrees(site.get(step), standard.get(step), merged.get(step), steps)
  }
}

proof fn lift_agreement(
  site: Node?,
  standard: Node?,
  merged: Node?,
  ours: Children,
  theirs: Children,
  children: Children,
  steps: List<Step>,
) {
  require site is some(:group(held)) | some(:list(held, _)) and identical(held, ours)
  require standard is some(:group(held)) | some(:list(held, _)) and identical(held, theirs)
  require merged is some(:group(held)) | some(:list(held, _)) and identical(held, children)
  require every step: Step { child_agrees(ours, theirs, children, step) }
  claim agrees(site, standard, merged, steps)
}
