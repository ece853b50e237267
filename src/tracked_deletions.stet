// A site's deletions on their way through an upgrade. They follow each version's renames, and a
// rename can also put something back at a deleted path, as when `phone` becomes the `help` that the
// client had deleted. That needs a conflict of its own, unless it's excused.
import ./conflicts { Raised }
import ./contents { Content }
import ./deletions { Revived }
import ./field_renames { is_apart }
import ./pairs { Pair }
import ./paths { Path, Step }
import ./renames { Rename, Renaming }
import ./retries
import ./tree { found_at, Node }

// `excused` has positions in `paths`, since a later rename can give two deletions one path.
// `by_field` has the moves by which a field's rename has put any of the others back.
pub type Tracked {
  pub readonly paths: List<Path>,
  excused: Set<Int> = Set(),
  by_field: List<Rename> = [],
}

pub fn Tracked.new(take deleted: List<Path>) -> Tracked { Tracked { paths: deleted } }

pub fn Tracked.add(edit self, places: [Path]) { @paths += places }

// Renames of items or fields can drop some of the paths or reorder them, which would spoil the
// positions. So the excused ones are forgotten first, as a wave to the version before would have.
pub fn Tracked.start_version(edit self, renaming: Renaming) {
  claim if renames.renames_nothing(renaming) { @paths == old @paths }

  if not renaming.moves_items() and renaming.fields.is_empty() { return }
  positions = List.filled_by(@paths.size, at => at).filter(at => not @excused.has(at))
  @paths = positions.map(at => @paths[at])
  @excused = Set()
}

// The edits in which the client made these `moves` were recorded as deleting all of each item.
pub fn Tracked.follow_client(edit self, moves: [Rename], site: Node) {
  sources = Set.of(moves.map(move => move.from))
  inside = @paths.filter(place => paths.is_within(place, sources))
  @paths.retain(place => not paths.is_within(place, sources))
  @paths += deletions.still_absent(renames.follow(moves, inside), site)
}

// Follows the renames that were `made` in `pair`. A deleted field is forgotten if its item has kept
// a field of its own under the new name.
pub fn Tracked.follow(edit self, made: Renaming, pair: Pair) {
  claim if renames.renames_nothing(made) { @paths == old @paths }

  if made.fields.is_empty() {
    @paths = made.follow(@paths)
    return
  }

  var remembered = List<Path>()
  for at, place in made.follow(@paths) {
    if pair.site.at(place) is none or not made.fields.gave_way(@paths[at], pair.spared) {
      remembered.push(place)
    }
  }

  @paths = remembered
}

// Notes what's back in `site`, once the renames that `raised` these conflicts have been made.
pub fn Tracked.finish_version(edit self, renaming: Renaming, site: Node, raised: [Raised]) {
  claim identical(@paths, old @paths)

  @excuse(site, raised, renaming.paths)
  if not renaming.fields.is_empty() { @by_field += field_moves(renaming, @back_in(site)) }
}

// Those that `site` has again, and that aren't excused.
pub fn Tracked.back_in(self, site: Node) -> List<Path> {
  @positions_back_in(site).map(at => @paths[at])
}

fn Tracked.positions_back_in(self, site: Node) -> List<Int> {
  var found = List<Int>()
  for at, path in @paths {
    if site.at(path) is not none and not @excused.has(at) { found.push(at) }
  }

  found
}

// Excuses those that are back in `site` and need no conflict of their own. Either one of `raised`
// shows it, or it's part of an item that came in a renamed list, with nothing `renamed` into it.
pub fn Tracked.excuse(edit self, site: Node, raised: [Raised], renamed: [Rename] = []) {
  claim identical(@paths, old @paths)

  back = @positions_back_in(site)
  whole_items = back
    .map(at => @paths[at])
    .filter(path => paths.is_item(path) and not renamed.any(rename => rename.to.starts_with(path)))
  shown = Set.of(deletions.disputed(raised) + whole_items)
  @excused.extend(
    back.filter(at => paths.is_item(@paths[at]) or paths.is_within(@paths[at], shown))
  )
}

// How a field's rename has led to each of `places`, if it has.
fn field_moves(renaming: Renaming, places: [Path]) -> List<Rename> {
  back = renaming.inverse()
  (origins, without_fields) = (back.follow(places), renames.follow(back.paths, places))
  var moves = List<Rename>()
  for at, to in places {
    if origins[at] != without_fields[at] { moves.push(Rename { from: origins[at], to }) }
  }

  moves
}

pub spec fn has_sources(place: [Step], sources: [Path], renamings: [Renaming]) -> Bool {
  every renaming in renamings {
    every rename in renaming.paths {
      if rename.to.is_prefix_of(place) or place.is_prefix_of(rename.to) { sources.has(rename.from) }
    }
  }
}

// Nothing of the client's stays at `place`, and `sources` has every rename that can lead there.
pub spec fn is_revived(
  place: [Step],
  sources: [Path],
  base: Node,
  site: Node,
  renamings: [Renaming],
) -> Bool {
  has_sources(place, sources, renamings)
    and (found_at(site, place) is none
      or found_at(site, place) == found_at(base, place)
      or any renaming in renamings {
        not (renames.is_untouched(renaming.paths, place) and is_apart(renaming.fields, place))
      })
}

// Those that the `renamed` site has back unexcused, and that `site` only has by way of the renames.
pub fn Tracked.revived(
  self,
  renamed: Node,
  base: Node,
  site: Content,
  renamings: [Renaming],
) -> Revived {
  claim every place, sources in result { is_revived(place, sources, base, site.config, renamings) }

  var revived = Revived()
  fields = @by_field.group_by(rename => rename.to)
  awaited = Set.of(retries.deleted(site.retries))
  for place in @back_in(renamed) {
    // What a reversal gave back at a deleted path has been cleared away.
    is_cleared = awaited.has(place) and site.config.at(place) == base.at(place)
    if not is_cleared and stays_at(place, site.config, renamings) { continue }
    revived[place] =
      sources_of(place, renamings) + (fields.get(place) else []).map(move => move.from)
  }

  revived
}

// Whether `site` has something at `place` that none of `renamings` takes away.
pub fn stays_at(place: [Step], site: Node, renamings: [Renaming]) -> Bool {
  site.at(place) is not none and not renamings.any(renaming => {
    renaming.paths.any(rename => place.starts_with(rename.from))
      or renaming.fields.may_rename(place)
  })
}

// The old names of the settings that are renamed to `place`, into it, or to a group around it.
fn sources_of(place: [Step], renamings: [Renaming]) -> List<Path> {
  claim has_sources(place, result, renamings)

  var sources = List<Path>()
  for renaming in renamings {
    for rename in renaming.paths {
      if place.starts_with(rename.to) or rename.to.starts_with(place) { sources.push(rename.from) }
    }
  }

  sources
}
