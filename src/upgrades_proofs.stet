// The terms and lemmas behind `upgrade`'s claims.
part of upgrades

// `keeps_value`, for the renames of the first `versions` alone.
spec fn has_come(
  base: Node,
  site: Node,
  pair: Pair,
  renamings: [List<Rename>],
  versions: Int,
  names: [Path],
  decisions: Decisions,
) -> Bool {
  if not (is_one_setting(names, renamings) and 0 <= versions < names.size) { return true }
  value = own_value(base, site, names[0]) else return true
  own_value(pair.base, pair.site, names[versions]) == value
    or is_given_up(names, pair.raised, decisions)
}

proof fn still_given_up(names: [Path], earlier: [Raised], later: [Raised], decisions: Decisions) {
  require earlier.is_prefix_of(later)
  claim if is_given_up(names, earlier, decisions) { is_given_up(names, later, decisions) }

  prove every name in names {
    if is_overruled(name, earlier, decisions) or is_left_behind(name, earlier, decisions) {
      is_given_up(names, later, decisions)
    }
  } by {
    renames.still_raised(name, earlier, later, decisions)
  }
}

proof fn one_version(
  base: Node,
  site: Node,
  before: Pair,
  after: Pair,
  renamings: [List<Rename>],
  at: Int,
  names: List<Path>,
  decisions: Decisions,
) {
  require 0 <= at < renamings.size and before.raised.is_prefix_of(after.raised)
  require has_come(base, site, before, renamings, at, names, decisions)
  require not is_one_setting(names, renamings)
    or renames.has_followed(before, after, renamings[at], names[at], names[at + 1], decisions)
  claim has_come(base, site, after, renamings, at + 1, names, decisions)

  still_given_up(names, before.raised, after.raised, decisions)
  if is_one_setting(names, renamings) { prove leads(renamings[at], names[at], names[at + 1]) }
}

// A value that's still the client's after the renames outlasts the merge and what's held back.
proof fn through_merge(
  renamed: Pair,
  settled: Node,
  standard: Node,
  merged: Node?,
  config: Node,
  place: Path,
  raised: [Raised],
  held_back: [Raised],
  decisions: Decisions,
) {
  require renames.is_old_or_standard(renamed.base, settled, standard, place)
  require merging.keeps(settled, renamed.site, merged, [], place, raised, decisions)
  require merging.agrees(renamed.site, standard, merged, place)
  require merged is some(root) and deletions.spares(renamed.site, root, config, place)
  claim if own_value(renamed.base, renamed.site, place) is some(value) {
    value_at(config, place) == value
      or is_overruled(place, renamed.raised + raised + held_back, decisions)
  }

  prove if is_overruled(place, raised, decisions) {
    is_overruled(place, renamed.raised + raised + held_back, decisions)
  }
}

proof fn deletion_through_merge(
  base: Node,
  site: Node,
  merged: Node?,
  config: Node,
  place: Path,
  earlier: [Raised],
  raised: [Raised],
  held_back: [Raised],
  decisions: Decisions,
) {
  require merging.keeps(base, site, merged, [], place, raised, decisions)
  require merged is some(root) and deletions.spares(site, root, config, place)
  claim keeps_deletion(base, site, config, place, earlier + raised + held_back, decisions)

  prove if is_overruled(place, raised, decisions) {
    is_overruled(place, earlier + raised + held_back, decisions)
  }
}
