// Traces the deletions that were made since a wave back to the reversed site, one version at a
// time. Most have a path in every version. Where the next wave wouldn't lead from that path to what
// was deleted, the deletion is awaited: it waits for its own version, under the path that it has
// there.
//
// Say that `phone` becomes `fax`, and there's a new `phone`. A deleted `fax` is traced to `phone`.
// A deleted `phone` is awaited, since the version before has no path for it.
import ./legs { Leg }
import ./paths { Path }
import ./renames { Renaming }
import ./retries { Retry }
import ./reversals { Undoing }
import ./tree { Node }

pub data Traced {
  awaited: List<List<Path>>,  // For each of the wave's versions.
  first_paths: List<Path>,    // Of those that have a path before the wave.
  wrong_paths: List<Path>,    // Where going back took the others, which is another setting's path.
}

// `stops` has the renames that the next wave won't make, for each version.
pub fn trace_back(undoing: Undoing, stops: [Retry], gone: [Path]) -> Traced {
  next_wave = List.filled_by(stops.size, at => stops[at].apply_to(undoing.made[at]))
  var awaited = List.filled(stops.size, List<Path>())
  var followed = gone + cut_off(undoing, stops), wrong_paths = List<Path>()
  for at in reverse 0..stops.size {
    places = Set.of(retries.of_version(undoing.before.retries, at).deleted + followed).keys()
    back = undoing.made[at].inverse()
    older = back.follow(places)

    waiting = out_of_reach(places, older, undoing.wave[at], stops[at])
      .union(given_back(places, older, undoing.outcome.content.config, next_wave[..at + 1]))
    awaited[at] = places.filter(place => waiting.has(place))

    // An older path is only the deletion's own if it leads here again.
    (followed, wrong_paths) = ([], back.follow(wrong_paths))
    for nth, newer in next_wave[at].follow(older) {
      if newer == places[nth] { followed.push(older[nth]) } else { wrong_paths.push(older[nth]) }
    }
  }

  if edit awaited.last() is some(last) { last += stranded(undoing, gone) }
  Traced { awaited, first_paths: followed, wrong_paths }
}

// The last paths of what was deleted before the wave, where the `stops` keep the next wave from
// following that. If the client deleted `phone` before it became `fax`, and the reversal has kept
// their new `phone`, nothing else would say that `fax` is deleted.
fn cut_off(undoing: Undoing, stops: [Retry]) -> List<Path> {
  if stops.all(retry => retry == Retry {}) { return [] }

  deleted = undoing.before.deleted
  var by_wave = copy deleted, by_next_wave = copy deleted, in_exempt = Set<Int>()
  for at, leg in undoing.wave {
    awaited = retries.of_version(undoing.before.retries, at).deleted
    by_wave = leg.renaming.follow(by_wave) + awaited
    by_next_wave = stops[at].apply_to(leg.renaming).follow(by_next_wave) + awaited

    // One that's among exempt fields is cut off too, unless the reversed site has it again.
    for nth, place in by_wave {
      is_back = nth < deleted.size and undoing.has(deleted[nth])
      if not is_back and paths.is_within(place, stops[at].fields.places) { in_exempt.add(nth) }
    }
  }

  List
    .filled_by(by_wave.size, nth => nth)
    .filter(nth => by_wave[nth] != by_next_wave[nth] or in_exempt.has(nth))
    .map(nth => by_wave[nth])
}

// Those of `places` that the next wave may not reach from their `older` paths, when it makes the
// `leg`'s renames without those that `retry` stops.
fn out_of_reach(places: [Path], older: [Path], leg: Leg, retry: Retry) -> Set<Path> {
  // It may also make the renames that this wave didn't.
  var own = leg.own()
  own.paths += leg.ahead
  var ways: List<Renaming> = [own]

  // If it leaves out a move that the client had made, it won't see that they have.
  if leg.ahead.any(move => retry.unmade.has(move.from)) { ways.push(leg.renaming) }

  var found = Set.of(places.filter(place => paths.is_within(place, retry.fields.places)))
  for way in ways {
    for nth, newer in retry.apply_to(way).follow(older) {
      if newer != places[nth] { found.add(places[nth]) }
    }
  }

  found
}

// Those of `places` that `renamings` would fill from the reversed site's `config`, with a setting
// that a rename had replaced. If `a` was renamed onto `b` and the client deleted that, the
// deletion's `older` path is `a`. But the reversal also gives back the old `b`, which would pass
// for it.
fn given_back(places: [Path], older: [Path], config: Node, renamings: [Renaming]) -> Set<Path> {
  (earlier, last) = (renamings[..renamings.size - 1], renamings[renamings.size - 1])
  replaced = Set.of(namesakes(last, places)).difference(Set.of(older)).keys()
  Set.of(last.follow(reversals.occupied(replaced, config, earlier).keys()))
}

// The old paths that `renaming` takes to any of `places` without a rename of their own.
fn namesakes(renaming: Renaming, places: [Path]) -> List<Path> {
  parents = renaming.inverse().follow(places.map(place => copy place[..place.size - 1]))
  older = List.filled_by(places.size, nth => parents[nth] + places[nth].last_items(1))
  var found = List<Path>()
  for nth, newer in renaming.follow(older) {
    if newer == places[nth] { found.push(older[nth]) }
  }

  found
}

// Those of `gone` that are in renamed items and aren't back. They also wait for the wave's last
// version, since tracing them assumes that each version hands an item on to the next, and a
// conflict can strand one in between. Say that `m[a]` becomes `f[b]` and then `f[c]`, and the
// client deletes `f[c]` and `m`, and adds their own `f[b]`. The reversal can't take that to `m`,
// and the next wave would find it at `f[b]` and make it the deleted `f[c]`.
fn stranded(undoing: Undoing, gone: [Path]) -> List<Path> {
  if not may_strand_items(undoing) { return [] }

  firsts = renames.follow_in_turn(reversals.backward(undoing.made), gone)
  lasts = renames.follow_in_turn(undoing.made, firsts)
  var found = List<Path>()
  for nth, place in gone {
    is_in_renamed_item = firsts[nth] != place and place.any(step => step is :item(_))
    is_back = lasts[nth] == place and undoing.has(firsts[nth])
    if is_in_renamed_item and not is_back { found.push(place) }
  }

  found
}

// It takes a version between the first and the last for an item to be stranded in, and a conflict
// to leave it there.
fn may_strand_items(undoing: Undoing) -> Bool {
  undoing.wave.size > 1 and not undoing.outcome.raised.is_empty()
}
