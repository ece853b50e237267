// The terms and lemmas behind `Pair.rename`'s claims.
part of pairs

// A value of the client's at `place` is still there.
pub spec fn stays(before: Pair, after: Pair, place: [Step]) -> Bool {
  if own_value(before.base, before.site, place) is some(value) {
    own_value(after.base, after.site, place) == value
  } else {
    true
  }
}

pub spec fn loses_nothing(before: Pair, after: Pair) -> Bool {
  identical(after.raised, before.raised) and every place: Path { stays(before, after, place) }
}

spec fn is_still_settled(before: Pair, after: Pair, place: [Step], decisions: Decisions) -> Bool {
  stays(before, after, place) or is_overruled(place, after.raised, decisions)
}

// No conflict is forgotten, and no value of the client's goes without a decision.
spec fn goes_on(before: Pair, after: Pair, decisions: Decisions) -> Bool {
  before.raised.is_prefix_of(after.raised)
    and every place: Path { is_still_settled(before, after, place, decisions) }
}

spec fn has_brought(pair: Pair, moving: Moving, place: [Step], decisions: Decisions) -> Bool {
  if not moving.rename.to.is_prefix_of(place) { return true }
  value = own_value(moving.base, moving.site, place[moving.rename.to.size..]) else return true
  is_settled(pair, place, value, decisions)
}

spec fn has_landed(pair: Pair, moving: Moving, decisions: Decisions) -> Bool {
  is_left_behind(moving.rename.from, pair.raised, decisions)
    or every place: Path { has_brought(pair, moving, place, decisions) }
}

spec fn is_waiting(blocked: SpecMap<Path, List<Moving>>, moving: Moving) -> Bool {
  any _, waiting in blocked {
    any other in waiting { identical(other, moving) }
  }
}

// The site has no customization in the way of a setting that moves to `to`.
spec fn is_clear(pair: Pair, to: [Step]) -> Bool {
  place = to[..room_for(pair.site, to)]
  found_at(pair.site, place) == found_at(pair.base, place)
}

// A value of the client's at `place` has left with the first rename around it, if there is one.
spec fn is_lifted(
  before: Pair,
  after: Pair,
  renames: [Rename],
  staying: Set<Path>,
  lifted: [Moving],
  place: [Step],
) -> Bool {
  value = own_value(before.base, before.site, place) else return true
  first = renames.find_where(rename => rename.from.is_prefix_of(place))
    else return stays(before, after, place)
  if staying.has(renames[first].from) { return true }
  first < lifted.size
    and own_value(lifted[first].base, lifted[first].site, place[renames[first].from.size..])
      == value
}

proof fn lift_one(
  start: Pair,
  before: Pair,
  after: Pair,
  renames: [Rename],
  staying: Set<Path>,
  lifted: [Moving],
  moving: Moving,
  place: Path,
) {
  require lifted.size == renames.size and is_lifted(start, before, renames, staying, lifted, place)
  require identical(moving.base, found_at(before.base, moving.rename.from))
  require tree.is_detached(before.base, after.base, moving.rename.from, place)
  require if staying.has(moving.rename.from) {
    identical(after.site, before.site)
  } else {
    identical(moving.site, found_at(before.site, moving.rename.from))
      and tree.is_detached(before.site, after.site, moving.rename.from, place)
  }

  claim is_lifted(start, after, renames + [moving.rename], staying, lifted + [moving], place)

  if moving.rename.from.is_prefix_of(place) {
    tree.found_in_parts(before.base, moving.rename.from, place)
  }
}

// Only what the field renames name has changed in it.
spec fn is_swept(fields: Fields, before: Moving, after: Moving) -> Bool {
  after.rename == before.rename and every steps: Path {
    if is_apart(fields, steps) {
      own_value(after.base, after.site, steps) == own_value(before.base, before.site, steps)
    }
  }
}

proof fn still_lifted(
  start: Pair,
  before: Pair,
  after: Pair,
  fields: Fields,
  renames: [Rename],
  staying: Set<Path>,
  unswept: [Moving],
  swept: [Moving],
  place: Path,
) {
  require is_lifted(start, before, renames, staying, unswept, place)
  require if is_apart(fields, place) { stays(before, after, place) }
  require swept.size == unswept.size
    and every i in 0..swept.size { is_swept(fields, unswept[i], swept[i]) }
  claim if is_apart(fields, place) { is_lifted(start, after, renames, staying, swept, place) }
}

proof fn attached_elsewhere(
  before: Pair,
  after: Pair,
  to: [Step],
  base: Node?,
  site: Node?,
  place: Path,
) {
  require is_put(before.base, after.base, to, base, place)
  require if is_clear(before, to) {
    is_put(before.site, after.site, to, site, place)
  } else {
    identical(after.site, before.site)
  }

  claim if is_clear(before, to) or found_at(before.site, to) is none { stays(before, after, place) }

  landing = to[..room_for(before.site, to)]
  if to.is_prefix_of(place) { tree.found_in_parts(before.site, to, place) }

  if landing.is_prefix_of(place) {
    tree.equal_values(
      found_at(before.site, landing),
      found_at(before.base, landing),
      place[landing.size..],
    )
  }
}

proof fn goes_on_twice(first: Pair, second: Pair, third: Pair, decisions: Decisions) {
  require goes_on(first, second, decisions) and goes_on(second, third, decisions)
  claim goes_on(first, third, decisions)
}

// A value that's lifted and then lands has followed the innermost rename around it.
proof fn followed(
  start: Pair,
  emptied: Pair,
  end: Pair,
  renaming: Renaming,
  sorted: [Rename],
  staying: Set<Path>,
  lifted: [Moving],
  place: Path,
  new_place: Path,
  decisions: Decisions,
) {
  require every rename in renaming.paths { sorted.has(rename) }
  require every rename in sorted { renaming.paths.has(rename) }
  require every j in 0..sorted.size {
    every i in 0..j { sorted[i].from.size >= sorted[j].from.size }
  }

  require lifted.size == sorted.size and every i in 0..sorted.size { lifted[i].rename == sorted[i] }
  require if is_apart(renaming.fields, place) {
    is_lifted(start, emptied, sorted, staying, lifted, place)
  }

  require goes_on(emptied, end, decisions)
  require every from in staying { is_left_behind(from, end.raised, decisions) }
  require every moving in lifted {
    moving.site == moving.base or has_landed(end, moving, decisions)
  }

  claim has_followed(start, end, renaming, place, new_place, decisions)

  if own_value(start.base, start.site, place) is some(value)
      and leads(renaming.paths, place, new_place) {
    if sorted.find_where(rename => rename.from.is_prefix_of(place)) is some(first) {
      rename = sorted[first]
      prove renaming.paths.has(rename) and rename.from.is_prefix_of(place)
      tree.equal_values(lifted[first].site, lifted[first].base, place[rename.from.size..])
    }
  }
}
