// The terms and lemmas behind `upgrade`'s claims.
part of upgrades

// `keeps_value`, for the renames of the first `versions` alone.
spec fn has_come(
  base: Node,
  site: Node,
  pair: Pair,
  renamings: [List<Rename>],
  versions: Int,
  names: [Path],
  decisions: Decisions,
) -> Bool {
  if not (is_one_setting(names, renamings) and 0 <= versions < names.size) { return true }
  value = own_value(base, site, names[0]) else return true
  own_value(pair.base, pair.site, names[versions]) == value
    or is_given_up(names, pair.raised, decisions)
}

// A value that's still the client's after the renames outlasts the merge and what's held back.
proof fn through_merge(
  renamed: Pair,
  settled: Node,
  standard: Node,
  merged: Node?,
  config: Node,
  place: Path,
  raised: [Raised],
  held_back: [Raised],
  decisions: Decisions,
) {
  require renames.is_old_or_standard(renamed.base, settled, standard, place)
  require merging.keeps(settled, renamed.site, merged, [], place, raised, decisions)
  require merging.agrees(renamed.site, standard, merged, place)
  require merged is some(root) and deletions.spares(renamed.site, root, config, place)
  claim if own_value(renamed.base, renamed.site, place) is some(value) {
    value_at(config, place) == value
      or is_overruled(place, renamed.raised + raised + held_back, decisions)
  }
}
