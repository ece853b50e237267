// The terms and lemmas behind `carry`'s claims.
part of carrying

// `keeps_value`, for the renames of the versions that have `legs`.
pub spec fn has_come(
  base: Node,
  site: Node,
  pair: Pair,
  renamings: [Renaming],
  legs: [Leg],
  names: [Path],
  decisions: Decisions,
) -> Bool {
  if not (is_one_setting(names, renamings) and legs.size < names.size) { return true }
  value = own_value(base, site, names[0]) else return true
  own_value(pair.base, pair.site, names[legs.size]) == value
    or is_given_up(names, pair.raised, decisions)
    or is_left_to_tests(names, renamings, legs)
}

proof fn comes_further(
  base: Node,
  site: Node,
  before: Pair,
  caught_up: Pair,
  after: Pair,
  renamings: [Renaming],
  own: Renaming,
  legs: [Leg],
  leg: Leg,
  names: [Path],
  decisions: Decisions,
) {
  require legs.size < renamings.size
    and has_come(base, site, before, renamings, legs, names, decisions)
  require item_renames.is_caught_up(before, caught_up, leg.ahead)
  require renamings[legs.size].moves_items() or leg.ahead.is_empty()
  require renames.starts_from(own, renamings[legs.size], leg.ahead)
  require caught_up.raised.is_prefix_of(after.raised)
  require every place: Path {
    every new_place: Path {
      pairs.has_followed(caught_up, after, own, place, new_place, decisions)
    }
  }

  claim has_come(base, site, after, renamings, legs + [leg], names, decisions)

  at = legs.size
  if is_one_setting(names, renamings) {
    renames.leads_alike(own, renamings[at], leg.ahead, names[at], names[at + 1])
  }
}
