// Finds the renames that the next wave mustn't make in a reversed site, since they would take what
// the reversal kept for the setting that used to be there.
//
// Say that `phone` becomes `fax`, and the client then sets the version's new `phone`. If the
// reversal keeps that, the site's `phone` is no longer the one that's to become `fax`.
import ./conflicts { Raised }
import ./deletions
import ./field_renames { Exemptions }
import ./legs { Leg }
import ./paths { Path }
import ./renames { Rename, Renaming }
import ./retries { Retry }
import ./reversals { Undoing }

// For each of the wave's versions, a Retry with the renames that are stopped.
pub fn find(undoing: Undoing) -> List<Retry> {
  var found = List<Retry>(), kept = kept_places(undoing)

  // These take a path of the reversed site to the version that the loop has reached.
  var undone = List<Renaming>()
  for at in 0..undoing.wave.size {
    exceptions = exceptions_in(undoing, at, undone)
    var retry = exceptions.stop_moving(kept, undoing.wave[at])
    kept += staying_items(undoing.outcome.legs[undoing.turn_of(at)])
    retry.fields = exempt_fields(undoing, at, kept)

    left_alone = Retry { unmade: Set.of(exceptions.not_undone), fields: retry.fields }
    undone.push(left_alone.apply_to(undoing.made[at]))
    kept = undone[at].follow_all_within(kept)
    found.push(retry)
  }

  found
}

// Where the reversed site has what mustn't be moved. That's what a decision kept, and any field
// that was deleted before the wave, and that the client has set since.
fn kept_places(undoing: Undoing) -> List<Path> {
  var places = List<Path>()
  for turn, leg in undoing.outcome.legs {
    if not places.is_empty() { places = leg.made().follow_all_within(places) }
    places += staying_items(leg) + kept_among(undoing.outcome.raised_in(turn))
  }

  fields = undoing.before.deleted.filter(place => paths.is_item(place[..place.size - 1]))
  (places + fields).filter(place => undoing.has(place))
}

// The items that this leg of a reversal kept from going back.
fn staying_items(back: Leg) -> List<Path> {
  back.skipped.map(rename => rename.from).filter(from => paths.is_item(from))
}

// The places where those of `raised` keep something of the site's.
fn kept_among(raised: [Raised]) -> List<Path> {
  deletions.disputed(
    raised.filter(one => not one.takes_standard() and one.conflict.site is not none)
  )
}

// Those of one version's renames that didn't simply go there and back, by their old paths. No other
// rename has to be stopped, since its old path has the setting that it's meant for.
data Exceptions {
  skipped: List<Path>,     // The wave didn't make these,
  ahead: [Rename],         // the client had made these already,
  not_undone: List<Path>,  // and the reversal didn't take these back.
  had: Set<Path>,          // Which of those paths the site had before the wave.
  has: Set<Path>,          // Which it has now, along with the new paths of those `ahead`.
}

fn exceptions_in(undoing: Undoing, at: Size, undone: [Renaming]) -> Exceptions {
  (leg, back) = (undoing.wave[at], undoing.outcome.legs[undoing.turn_of(at)])
  skipped = leg.skipped.map(rename => rename.from)
  not_undone = back.skipped.map(rename => rename.to)
  old_paths = not_undone + skipped + leg.ahead.map(move => move.from)
  had = reversals.occupied(old_paths, undoing.before.config, undoing.made[..at])
  has = reversals.occupied(
    old_paths + leg.ahead.map(move => move.to),
    undoing.outcome.content.config,
    undone,
  )
  Exceptions { skipped, ahead: undoing.wave[at].ahead, not_undone, had, has }
}

// Stops those of the `leg`'s renames that would move what's `kept`, or what's new at an old path.
fn Exceptions.stop_moving(self, kept: [Path], leg: Leg) -> Retry {
  (free, own) = (@free_paths(), leg.own())
  moving = would_move(Set.of(free), own, kept + @reused(free, kept))

  // If the client had moved an item themselves, and has another at its old path, the rename is
  // still made. The next wave only has to know which of the two it's about.
  moved_already = @ahead.filter(move => moving.has(move.from) and @has.has(move.to))
  vacated = Set.of(moved_already.map(move => move.from))
  Retry { unmade: @within(moving.difference(vacated), own, leg.renaming), vacated }
}

// The old paths that the wave left free for something else. An item that it kept from its rename
// was still there, unless it went with its list.
fn Exceptions.free_paths(self) -> List<Path> {
  dropped = Set.of(@skipped.filter(from => not paths.is_item(from)))
  stayed = Set.of(@skipped.filter(from => @had.has(from) and not paths.is_within(from, dropped)))
  @not_undone
    + @skipped.filter(from => not paths.is_within(from, stayed))
    + @ahead.map(move => move.from)
}

// Those of the `free` paths where the site has something that's new, or is part of what was `kept`.
fn Exceptions.reused(self, free: [Path], kept: [Path]) -> List<Path> {
  around = Set.of(kept)
  free.filter(from => @has.has(from) and (not @had.has(from) or paths.is_within(from, around)))
}

// Those of the `free` paths whose renames would move any of `places`. One doesn't if another of
// `renaming`'s takes that place out of it.
fn would_move(free: Set<Path>, renaming: Renaming, places: [Path]) -> Set<Path> {
  var found = Set<Path>()
  if free.is_empty() { return found }

  sources = Set.of(renaming.paths.map(rename => rename.from))
  for place in places {
    for size in reverse 1..=place.size {
      around = place[..size]
      if free.has(around) { found.add(copy around) } else if sources.has(around) { break }
    }
  }

  found
}

// The old paths of the exceptions at or inside those that are `stopped`. Inside an item that the
// client had moved, a rename has one old path in the site's `own` and another as it's `written`,
// and both are listed.
fn Exceptions.within(self, stopped: Set<Path>, own: Renaming, written: Renaming) -> Set<Path> {
  exceptions = Set.of(@not_undone + @skipped)
  var found = Set<Path>()
  for nth, Rename { from, .. } in own.paths {
    as_written = written.paths[nth].from
    if (exceptions.has(from) and paths.is_within(from, stopped))
        or (as_written != from and paths.is_within(as_written, stopped)) {
      found.extend([from, as_written])
    }
  }

  found
}

// The fields in the `kept` places that one version's renames of fields have to leave alone. If
// `url` becomes `href`, that's a new `url` that the reversal kept, or any `url` in an item that it
// kept from going back, which stays as the wave left it.
fn exempt_fields(undoing: Undoing, at: Size, kept: [Path]) -> Exemptions {
  (fields, turn) = (undoing.wave[at].renaming.fields, undoing.turn_of(at))
  var spared = copy undoing.outcome.legs[turn].spared
  for item in staying_items(undoing.outcome.legs[turn]) {
    spared.extend(fields.unreached(undoing.outcome.content.config.at(item), item))
  }

  blocked = undoing.outcome.raised_in(turn).filter(one => one.conflict.kind is :rename_blocked)
  fields.exemptions_in(kept, spared, kept_among(blocked))
}
