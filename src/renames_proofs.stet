// The terms and lemmas behind the claims about following paths.
part of renames

// `new_place` comes from the longest start of `place` that `targets` has.
spec fn is_looked_up(targets: Map<Path, Path>, place: [Step], new_place: [Step]) -> Bool {
  (new_place == place and every size in 0..place.size + 1 { not targets.has(place[..size]) })
    or any size in 0..place.size + 1 {
      targets.get(place[..size]) is some(target)
        and new_place == target + place[size..]
        and every longer in size + 1..place.size + 1 { not targets.has(place[..longer]) }
    }
}

proof fn found_innermost(
  renames: [Rename],
  targets: Map<Path, Path>,
  place: [Step],
  new_place: [Step],
) {
  require is_looked_up(targets, place, new_place)
  require every rename in renames { targets.has(rename.from) }
  require every from, to in targets {
    any rename in renames { rename.from == from and rename.to == to }
  }

  claim if is_one_to_one(renames) { leads(renames, place, new_place) }

  prove every size in 0..place.size + 1 {
    if is_one_to_one(renames)
        and targets.get(place[..size]) is some(target)
        and new_place == target + place[size..]
        and every longer in size + 1..place.size + 1 { not targets.has(place[..longer]) } {
      leads(renames, place, new_place)
    }
  } by {
    if renames.find_where(
      rename => rename.from == place[..size] and rename.to == targets[place[..size]]
    ) is some(at) {
      prove is_innermost(renames[at], renames, place)
    }
  }
}

pub spec fn is_same_or_moved(moves: [Rename], place: [Step], new_place: [Step]) -> Bool {
  new_place == place or any move in moves {
    move.from.is_prefix_of(place) and move.to.is_prefix_of(new_place)
  }
}

// `place` is in one of the items that the client had moved already, by its old path or its new one.
pub spec fn is_ahead(ahead: [Rename], place: [Step]) -> Bool {
  any move in ahead { move.from.is_prefix_of(place) or move.to.is_prefix_of(place) }
}

pub spec fn starts_from(own: Renaming, renaming: Renaming, ahead: [Rename]) -> Bool {
  own.paths.size == renaming.paths.size
    and (every i in 0..own.paths.size {
      own.paths[i].to == renaming.paths[i].to
        and is_same_or_moved(ahead, renaming.paths[i].from, own.paths[i].from)
    })
    and every name: Step {
      field_renames.is_named(own.fields, name) == field_renames.is_named(renaming.fields, name)
    }
}

// Outside the items that were moved already, a site's own renames lead where the version's do.
pub proof fn leads_alike(
  own: Renaming,
  renaming: Renaming,
  ahead: [Rename],
  place: [Step],
  new_place: [Step],
) {
  require starts_from(own, renaming, ahead)
  claim if not is_ahead(ahead, place) and leads(renaming.paths, place, new_place) {
    leads(own.paths, place, new_place)
  }

  claim if is_apart(renaming.fields, place) { is_apart(own.fields, place) }
}
