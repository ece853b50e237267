// A version's renames, and where they take a path. pairs.stet makes them in a site.
import ./field_renames { Fields, is_apart }
import ./paths { Path, Step }

part renames_proofs

// `from` is a setting of one standard, and `to` is a setting of the next, or else both are items. A
// version's renames all happen at once, so two settings can swap names, and a setting can be
// renamed along with its group.
pub data Rename { from: Path, to: Path } where not from.is_empty() and not to.is_empty()

pub fn Rename.inverse(self) -> Rename { Rename { from: @to, to: @from } }

pub fn Rename.is_item(self) -> Bool { paths.is_item(@from) }

// All of one version's renames.
pub data Renaming { paths: List<Rename> = [], fields: Fields = Fields() }

pub fn Renaming.inverse(self) -> Renaming {
  Renaming { paths: @paths.map(rename => rename.inverse()), fields: @fields.inverse() }
}

pub fn Renaming.without(take self, unmade: [Rename]) -> Renaming {
  sources = Set.of(unmade.map(rename => rename.from))
  @paths.retain(rename => not sources.has(rename.from))
  self
}

pub fn Renaming.moves_items(self) -> Bool { @paths.any(rename => rename.is_item()) }

// Where each of `places` is once the renames are made. A field's rename only applies inside the
// innermost rename of a path.
pub fn Renaming.follow(self, places: [Path]) -> List<Path> {
  var moved = follow(@paths, places)
  if @fields.is_empty() { return moved }

  sources = Set.of(@paths.map(rename => rename.from))
  for at, place in places {
    var start = place.size
    while start > 0 and not sources.has(place[..start]) { start -= 1 }
    edit new_place = moved[at]
    for depth in start..place.size {
      new_depth = new_place.size - (place.size - depth)
      if @fields.new_name(place[..depth], new_place[..new_depth], place[depth]) is some(name) {
        new_place[new_depth] = name
      }
    }
  }

  moved
}

// The same, with the new paths of what's renamed out of `places`.
pub fn Renaming.follow_all_within(self, places: [Path]) -> List<Path> {
  if places.is_empty() { return [] }

  around = Set.of(places)
  parts = @paths.map(rename => rename.from).filter(from => paths.is_within(from, around))
  Set.of(@follow(places + parts)).keys()
}

// Where each of `places` is after all of `renamings`.
pub fn follow_in_turn(renamings: [Renaming], take places: List<Path>) -> List<Path> {
  for renaming in renamings {
    if not places.is_empty() { places = renaming.follow(places) }
  }

  places
}

// The renames as they are for a site that has already made the moves in `ahead`.
pub fn Renaming.starting_from(self, ahead: [Rename]) -> Renaming {
  claim if ahead.is_empty() { identical(result, self) }
  claim starts_from(result, self, ahead)

  if ahead.is_empty() { return self }
  sources = follow(ahead, @paths.map(rename => rename.from))
  Renaming {
    paths: List.filled_by(@paths.size, at => Rename { from: sources[at], to: @paths[at].to }),
    fields: @fields.starting_from(ahead),
  }
}

pub spec fn is_one_to_one(renames: [Rename]) -> Bool {
  every j in 0..renames.size {
    every i in 0..j {
      renames[i].from != renames[j].from and renames[i].to != renames[j].to
    }
  }
}

// Of the renames of `place` and of the groups around it, this is the one that applies.
pub spec fn is_innermost(rename: Rename, renames: [Rename], place: [Step]) -> Bool {
  rename.from.is_prefix_of(place) and every other in renames {
    if other.from.is_prefix_of(place) { other.from.size < rename.from.size or other == rename }
  }
}

pub spec fn is_untouched(renames: [Rename], place: [Step]) -> Bool {
  every rename in renames { not rename.from.is_prefix_of(place) }
}

// The renames take whatever is at `place` to `new_place`.
pub spec fn leads(renames: [Rename], place: [Step], new_place: [Step]) -> Bool {
  (is_untouched(renames, place) and new_place == place) or any rename in renames {
    is_innermost(rename, renames, place) and new_place == rename.to + place[rename.from.size..]
  }
}

pub spec fn renames_nothing(renaming: Renaming) -> Bool {
  renaming.paths.is_empty() and renaming.fields.is_empty()
}

// Where each of `places` is once the renames are made. The innermost rename of a place applies.
pub fn follow(renames: [Rename], places: [Path]) -> List<Path> {
  claim result.size == places.size
  claim every i in 0..places.size { is_same_or_moved(renames, places[i], result[i]) }

  // This also shows that every place leads somewhere, so claims about `leads` leave none out.
  claim if is_one_to_one(renames) {
    every i in 0..places.size { leads(renames, places[i], result[i]) }
  }

  targets = Map.of(renames, rename => (rename.from, rename.to))
  var moved = List<Path>()
  for at, place in places {
    moved.push(follow_one(targets, place))
    proof found_innermost(renames, targets, place, moved[at])
  }

  moved
}

pub fn follow_one(targets: Map<Path, Path>, place: [Step]) -> Path {
  claim is_looked_up(targets, place, result)

  for size in reverse 0..place.size + 1 {
    if targets.get(place[..size]) is some(target) { return target + place[size..] }
  }

  place
}
