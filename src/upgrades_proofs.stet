// The terms and lemmas behind `upgrade`'s claims.
part of upgrades

// `keeps_value`, for the renames of the versions that have `legs`.
spec fn has_come(
  base: Node,
  site: Node,
  pair: Pair,
  renamings: [Renaming],
  legs: [Leg],
  names: [Path],
  decisions: Decisions,
) -> Bool {
  if not (is_one_setting(names, renamings) and legs.size < names.size) { return true }
  value = own_value(base, site, names[0]) else return true
  own_value(pair.base, pair.site, names[legs.size]) == value
    or is_given_up(names, pair.raised, decisions)
    or is_left_to_tests(names, renamings, legs)
}

proof fn comes_further(
  base: Node,
  site: Node,
  before: Pair,
  caught_up: Pair,
  after: Pair,
  renamings: [Renaming],
  own: Renaming,
  legs: [Leg],
  leg: Leg,
  names: [Path],
  decisions: Decisions,
) {
  require legs.size < renamings.size
    and has_come(base, site, before, renamings, legs, names, decisions)
  require item_renames.is_caught_up(before, caught_up, leg.ahead)
  require renamings[legs.size].moves_items() or leg.ahead.is_empty()
  require renames.starts_from(own, renamings[legs.size], leg.ahead)
  require caught_up.raised.is_prefix_of(after.raised)
  require every place: Path {
    every new_place: Path {
      pairs.has_followed(caught_up, after, own, place, new_place, decisions)
    }
  }

  claim has_come(base, site, after, renamings, legs + [leg], names, decisions)

  at = legs.size
  if is_one_setting(names, renamings) {
    renames.leads_alike(own, renamings[at], leg.ahead, names[at], names[at + 1])
  }
}

// A value that's still the client's after the renames outlasts the merge and what's held back.
proof fn through_merge(
  renamed: Pair,
  settled: Node,
  standard: Node,
  merged: Node?,
  config: Node,
  place: Path,
  raised: [Raised],
  held_back: [Raised],
  decisions: Decisions,
) {
  require pairs.is_old_or_standard(renamed.base, settled, standard, place)
  require merging.keeps(settled, renamed.site, merged, [], place, raised, decisions)
  require merging.agrees(renamed.site, standard, merged, place)
  require merged is some(root) and deletions.spares(renamed.site, root, config, place)
  claim if own_value(renamed.base, renamed.site, place) is some(value) {
    value_at(config, place) == value
      or is_overruled(place, renamed.raised + raised + held_back, decisions)
  }
}

// Either none of the first `versions` renames a setting, or its name starts with one's new name.
proof fn last_rename(names: [Path], renamings: [Renaming], versions: Int) {
  require is_one_setting(names, renamings) and 0 <= versions <= renamings.size
  claim (names[versions] == names[0]
      and every i in 0..versions { renames.is_untouched(renamings[i].paths, names[0]) })
    or any i in 0..versions {
      any rename in renamings[i].paths {
        rename.from.is_prefix_of(names[i]) and rename.to.is_prefix_of(names[versions])
      }
    }

  if versions > 0 { last_rename(names, renamings, versions - 1) }
}

// A setting that's held back with a revived one came by a rename that the conflict names.
proof fn refusal_names_it(
  base: Node,
  site: Node,
  renamings: [Renaming],
  names: [Path],
  revived: Revived,
  raised: [Raised],
  decisions: Decisions,
) {
  require is_one_setting(names, renamings)
  require every renaming in renamings { is_apart(renaming.fields, names[0]) }
  require every place, sources in revived {
    tracked_deletions.is_revived(place, sources, base, site, renamings)
  }

  require deletions.is_refused(names[renamings.size], revived, raised, decisions)
  claim own_value(base, site, names[0]) is none or is_given_up(names, raised, decisions)

  last_rename(names, renamings, renamings.size)
  prove every place: Path {
    if place.is_prefix_of(names[0])
        and (found_at(site, place) is none or found_at(site, place) == found_at(base, place)) {
      own_value(base, site, names[0]) is none
    }
  } by {
    tree.found_in_parts(site, place, names[0])
    tree.found_in_parts(base, place, names[0])
    tree.equal_values(found_at(site, place), found_at(base, place), names[0][place.size..])
  }
}
