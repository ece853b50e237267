// The terms and lemmas behind `Pair.rename`'s claims.
part of renames

// A value of the client's at `place` is still there.
spec fn stays(before: Pair, after: Pair, place: [Step]) -> Bool {
  if own_value(before.base, before.site, place) is some(value) {
    own_value(after.base, after.site, place) == value
  } else {
    true
  }
}

spec fn is_still_settled(before: Pair, after: Pair, place: [Step], decisions: Decisions) -> Bool {
  stays(before, after, place) or is_overruled(place, after.raised, decisions)
}

// No conflict is forgotten, and no value of the client's goes without a decision.
spec fn goes_on(before: Pair, after: Pair, decisions: Decisions) -> Bool {
  before.raised.is_prefix_of(after.raised)
    and every place: Path { is_still_settled(before, after, place, decisions) }
}

spec fn has_brought(pair: Pair, moving: Moving, place: [Step], decisions: Decisions) -> Bool {
  if not moving.rename.to.is_prefix_of(place) { return true }
  value = own_value(moving.base, moving.site, place[moving.rename.to.size..]) else return true
  is_settled(pair, place, value, decisions)
}

spec fn has_landed(pair: Pair, moving: Moving, decisions: Decisions) -> Bool {
  is_left_behind(moving.rename.from, pair.raised, decisions)
    or every place: Path { has_brought(pair, moving, place, decisions) }
}

spec fn is_waiting(blocked: SpecMap<Path, List<Moving>>, moving: Moving) -> Bool {
  any _, waiting in blocked {
    any other in waiting { identical(other, moving) }
  }
}

// The site has no customization in the way of a setting that moves to `to`.
spec fn is_clear(pair: Pair, to: [Step]) -> Bool {
  place = to[..room_for(pair.site, to)]
  found_at(pair.site, place) == found_at(pair.base, place)
}

// A value of the client's at `place` has left with the first rename around it, if there is one.
spec fn is_lifted(
  before: Pair,
  after: Pair,
  renames: [Rename],
  lifted: [Moving],
  place: [Step],
) -> Bool {
  value = own_value(before.base, before.site, place) else return true
  first = renames.find_where(rename => rename.from.is_prefix_of(place))
    else return stays(before, after, place)
  first < lifted.size
    and own_value(lifted[first].base, lifted[first].site, place[renames[first].from.size..])
      == value
}

proof fn lift_one(
  start: Pair,
  before: Pair,
  after: Pair,
  renames: [Rename],
  lifted: [Moving],
  moving: Moving,
  place: Path,
) {
  require lifted.size == renames.size and is_lifted(start, before, renames, lifted, place)
  require identical(moving.base, found_at(before.base, moving.rename.from))
  require identical(moving.site, found_at(before.site, moving.rename.from))
  require tree.is_detached(before.base, after.base, moving.rename.from, place)
  require tree.is_detached(before.site, after.site, moving.rename.from, place)
  claim is_lifted(start, after, renames + [moving.rename], lifted + [moving], place)

  if moving.rename.from.is_prefix_of(place) {
    tree.found_in_parts(before.base, moving.rename.from, place)
  }
}

proof fn attached_elsewhere(
  before: Pair,
  after: Pair,
  to: [Step],
  base: Node?,
  site: Node?,
  place: Path,
) {
  require is_put(before.base, after.base, to, base, place)
  require if is_clear(before, to) {
    is_put(before.site, after.site, to, site, place)
  } else {
    identical(after.site, before.site)
  }

  claim if is_clear(before, to) or found_at(before.site, to) is none { stays(before, after, place) }

  landing = to[..room_for(before.site, to)]
  if to.is_prefix_of(place) { tree.found_in_parts(before.site, to, place) }

  if landing.is_prefix_of(place) {
    tree.equal_values(
      found_at(before.site, landing),
      found_at(before.base, landing),
      place[landing.size..],
    )
  }
}

proof fn goes_on_twice(first: Pair, second: Pair, third: Pair, decisions: Decisions) {
  require goes_on(first, second, decisions) and goes_on(second, third, decisions)
  claim goes_on(first, third, decisions)
}

proof fn stays_landed(before: Pair, after: Pair, moving: Moving, decisions: Decisions) {
  require goes_on(before, after, decisions)
  claim if has_landed(before, moving, decisions) { has_landed(after, moving, decisions) }
}

// A value that's lifted and then lands has followed the innermost rename around it.
proof fn followed(
  start: Pair,
  emptied: Pair,
  end: Pair,
  renames: [Rename],
  sorted: [Rename],
  lifted: [Moving],
  place: Path,
  new_place: Path,
  decisions: Decisions,
) {
  require every rename in renames { sorted.has(rename) }
  require every rename in sorted { renames.has(rename) }
  require every j in 0..sorted.size {
    every i in 0..j { sorted[i].from.size >= sorted[j].from.size }
  }

  require lifted.size == sorted.size and every i in 0..sorted.size { lifted[i].rename == sorted[i] }
  require is_lifted(start, emptied, sorted, lifted, place) and goes_on(emptied, end, decisions)
  require every moving in lifted {
    (moving.base is none and moving.site is none) or has_landed(end, moving, decisions)
  }

  claim has_followed(start, end, renames, place, new_place, decisions)

  if own_value(start.base, start.site, place) is some(value) and leads(renames, place, new_place) {
    if sorted.find_where(rename => rename.from.is_prefix_of(place)) is some(first) {
      rename = sorted[first]
      prove renames.has(rename) and rename.from.is_prefix_of(place)
    }
  }
}

// `new_place` comes from the longest start of `place` that `targets` has.
spec fn is_looked_up(targets: Map<Path, Path>, place: [Step], new_place: [Step]) -> Bool {
  (new_place == place and every size in 0..place.size + 1 { not targets.has(place[..size]) })
    or any size in 0..place.size + 1 {
      targets.get(place[..size]) is some(target)
        and new_place == target + place[size..]
        and every longer in size + 1..place.size + 1 { not targets.has(place[..longer]) }
    }
}

proof fn found_innermost(
  renames: [Rename],
  targets: Map<Path, Path>,
  place: [Step],
  new_place: [Step],
) {
  require is_looked_up(targets, place, new_place)
  require every rename in renames { targets.has(rename.from) }
  require every from, to in targets {
    any rename in renames { rename.from == from and rename.to == to }
  }

  claim if is_one_to_one(renames) { leads(renames, place, new_place) }

  prove every size in 0..place.size + 1 {
    if is_one_to_one(renames)
        and targets.get(place[..size]) is some(target)
        and new_place == target + place[size..]
        and every longer in size + 1..place.size + 1 { not targets.has(place[..longer]) } {
      leads(renames, place, new_place)
    }
  } by {
    if renames.find_where(
      rename => rename.from == place[..size] and rename.to == targets[place[..size]]
    ) is some(at) {
      prove is_innermost(renames[at], renames, place)
    }
  }
}
