// What a reversed site has to remember for when its wave is tried again. A version can rename a
// path and also use the old one, and then the version before it has no name for what's there. Taken
// back and forward again, that path would follow the rename to another setting.
import ./contents { Content }
import ./deletions
import ./field_renames { Held }
import ./legs { Leg, renames_made }
import ./pairs { loses_nothing, Pair }
import ./paths { Path, Step }
import ./renames { Renaming }
import ./reversals { Undoing }
import ./stopped_renames
import ./tree { Node }
import ./upgrades { Outcome }

// For one of the versions after the site's. They go by position, so that they also hold for a
// standard that replaces a withdrawn one.
pub data Retry {
  deleted: List<Path> = [],    // The deletions that only this version has a path for.
  unmade: Set<Path> = Set(),   // The old paths of renames that aren't to be made.
  vacated: Set<Path> = Set(),  // Those of items that the client has moved already.
  fields: Held = Held {},
}

pub fn Retry.apply_to(self, renaming: Renaming) -> Renaming {
  Renaming {
    paths: renaming.paths.filter(rename => not @unmade.has(rename.from)),
    fields: renaming.fields.holding(@fields),
  }
}

pub fn deleted(retries: [Retry]) -> List<Path> { retries.flat_map(retry => retry.deleted) }

// An item's id counts in any list, so these matter in the versions before theirs too.
pub fn deleted_items(retries: [Retry]) -> List<Path> {
  deleted(retries).filter(place => paths.is_item(place))
}

pub fn of_version(retries: [Retry], at: Int) -> Retry { retries.get(at) else Retry {} }

// Those that are left once a site has taken so many `versions`.
pub fn after(retries: [Retry], versions: Size) -> List<Retry> {
  retries[min(versions, retries.size)..]
}

// Retries in which `places` wait for the version after so many `versions`. They go by position, so
// each of those needs an empty one.
pub fn waiting_past(versions: Size, places: [Path]) -> List<Retry> {
  List.filled(versions, Retry {}) + [Retry { deleted: places }]
}

pub fn without_deleted(retries: [Retry]) -> List<Retry> {
  trimmed(retries.map(retry => Retry { ..retry, deleted: [] }))
}

fn trimmed(take retries: List<Retry>) -> List<Retry> {
  while retries.last() == Retry {} { _ = retries.pop() }
  retries
}

fn joined(first: [Retry], second: [Retry]) -> List<Retry> {
  List.filled_by(max(first.size, second.size), at => {
    (one, other) = (of_version(first, at), of_version(second, at))
    Retry {
      deleted: once_each(one.deleted + other.deleted),
      unmade: one.unmade.union(other.unmade),
      vacated: one.vacated.union(other.vacated),
      fields: one.fields.union(other.fields),
    }
  })
}

fn once_each(places: [Path]) -> List<Path> { Set.of(places).keys() }

fn followed(renamings: [Renaming], take places: List<Path>) -> List<Path> {
  for renaming in renamings {
    if not places.is_empty() { places = renaming.follow(places) }
  }

  places
}

// Where a rename isn't made, the starting version has another setting than the `standard` does. So
// a value there is the client's even if it equals that one's. `renamings` start with this
// version's.
pub fn Retry.disown(self, edit pair: Pair, renamings: [Renaming], standard: Node) {
  claim loses_nothing(old pair, pair)
  claim if @unmade.is_empty() { identical(pair, old pair) }

  if @unmade.is_empty() { return }

  var reused = List<Path>()
  firsts = @unmade.keys()
  for nth, last in followed(renamings, firsts) {
    first = firsts[nth]
    reused += in_all(pair.base.at(first), pair.site.at(first), standard.at(last), first)
  }

  for place in reused { _ = pair.base.detach(place) }
}

// Once the renames are made, takes out what the site has at a deleted path only because an older
// standard had it. The merge then adds the new standard's, and that's asked about.
pub fn Retry.clear_deleted(self, edit pair: Pair) {
  claim loses_nothing(old pair, pair)
  claim if @deleted.is_empty() { identical(pair, old pair) }

  for place in @deleted { pair.drop_plain(place) }
}

// The old paths that `renaming` takes to any of `places` without a rename of their own.
fn namesakes(renaming: Renaming, places: [Path]) -> List<Path> {
  parents = renaming.inverse().follow(places.map(place => copy place[..place.size - 1]))
  older = List.filled_by(places.size, nth => parents[nth] + places[nth].last_items(1))
  var found = List<Path>()
  for nth, newer in renaming.follow(older) {
    if newer == places[nth] { found.push(older[nth]) }
  }

  found
}

// The paths of `base`'s values where the other two also have something. Each is at `place`.
fn in_all(base: read Node?, site: read Node?, standard: read Node?, place: [Step]) -> List<Path> {
  (some(was), some(own), some(theirs)) = (base, site, standard) else return []
  if was is :value(_) { return [place] }

  var found = List<Path>()
  for step in was.steps() {
    // allow(may-not-terminate): each call is one level further down.
    found += in_all(was.child(step), own.child(step), theirs.child(step), place + [step])
  }

  found
}

// Gives a reversal's `outcome` all that its site has to remember. That's what it did `before` the
// wave, what has `gone` since, and what it now has for the versions after the wave's.
pub fn remember(edit outcome: Outcome, legs: [Leg], before: Content, gone: [Path], later: [Retry]) {
  claim identical(outcome.content.config, old outcome.content.config)
  claim identical(outcome.raised, old outcome.raised) and identical(outcome.legs, old outcome.legs)

  var retries =
    stopped_renames.find(Undoing { before, wave: legs, made: renames_made(legs), outcome })
  again = List.filled_by(legs.size, at => retries[at].apply_to(legs[at].made()))
  config = outcome.content.config

  // Each deletion goes back as far as it has a path. The reversal took the others to wrong ones.
  var named = gone + displaced(retries, legs, before, config), misnamed = List<Path>()
  for at, leg in reverse legs {
    edit retry = retries[at]
    places = once_each(of_version(before.retries, at).deleted + named)
    older = leg.made().inverse().follow(places)
    by_made = again[at].follow(older)

    // The reversal has given back whatever a deleted setting's rename had replaced.
    rivals = Set.of(namesakes(again[at], places)).difference(Set.of(older)).keys()
    contested = Set.of(again[at].follow(occupied(rivals, config, again[..at]).keys()))
    missed = missed_by(leg, retry, older, places)
    (named, misnamed) = ([], leg.made().inverse().follow(misnamed))
    for nth, place in places {
      if missed.has(place) or contested.has(place) { retry.deleted.push(place) }
      if by_made[nth] == place { named.push(older[nth]) } else { misnamed.push(older[nth]) }
    }
  }

  if legs.size > 1 and not outcome.raised.is_empty() {
    edit last = retries[legs.size - 1]
    last.deleted = once_each(last.deleted + in_renamed_items(gone, legs, config))
  }

  wrong = Set.of(misnamed)
  since = outcome.content.deleted.filter(place => not wrong.has(place)) + named
  outcome.content.deleted = deletions.still_absent(before.deleted + since, outcome.content.config)
  earlier = without_deleted(before.retries.first_items(legs.size))
  beyond = joined(after(before.retries, legs.size), later)
  outcome.content.retries = trimmed(joined(earlier, retries) + beyond)
}

// Those of `places` that the next wave may not reach from their `older` paths, given `retry`.
fn missed_by(leg: Leg, retry: Retry, older: [Path], places: [Path]) -> Set<Path> {
  // It may also make the renames that this wave didn't.
  var ways: List<Renaming> = [
    Renaming { paths: leg.own().paths + leg.ahead, fields: copy leg.own().fields },
  ]

  // If it leaves out a move that the client had made, it won't see that they have.
  if leg.ahead.any(move => retry.unmade.has(move.from)) { ways.push(leg.renaming) }

  var found = Set.of(places.filter(place => paths.is_within(place, retry.fields.places)))
  for way in ways {
    for nth, newer in retry.apply_to(way).follow(older) {
      if newer != places[nth] { found.add(places[nth]) }
    }
  }

  found
}

// Those of `places` that are in items, were renamed, and aren't back in `config`. After a conflict
// about an item, one version's renames may not take it to where the next one's would find it.
fn in_renamed_items(places: [Path], legs: [Leg], config: Node) -> List<Path> {
  made = renames_made(legs)
  firsts = followed(reversals.backward(made), places)
  lasts = followed(made, firsts)
  var found = List<Path>()
  for nth, place in places {
    if lasts[nth] == place and config.at(firsts[nth]) is not none { continue }
    if firsts[nth] != place and place.any(step => step is :item(_)) { found.push(place) }
  }

  found
}

// The last paths of what was deleted `before` the wave, if it needs a rename that `retries` stop,
// or is among the held fields and isn't back in `config`.
fn displaced(retries: [Retry], legs: [Leg], before: Content, config: Node) -> List<Path> {
  if retries.all(retry => retry == Retry {}) { return [] }

  var by_wave = copy before.deleted, by_retry = copy before.deleted, in_held = Set<Int>()
  for at, leg in legs {
    awaited = of_version(before.retries, at).deleted
    by_wave = leg.renaming.follow(by_wave) + awaited
    by_retry = retries[at].apply_to(leg.renaming).follow(by_retry) + awaited
    for nth, place in by_wave {
      is_back = nth < before.deleted.size and config.at(before.deleted[nth]) is not none
      if not is_back and paths.is_within(place, retries[at].fields.places) { in_held.add(nth) }
    }
  }

  List
    .filled_by(by_wave.size, nth => nth)
    .filter(nth => by_wave[nth] != by_retry[nth] or in_held.has(nth))
    .map(nth => by_wave[nth])
}

// Those of `places` that `renamings` take something in `config` to.
pub fn occupied(places: [Path], config: Node, renamings: [Renaming]) -> Set<Path> {
  if places.is_empty() { return Set() }

  firsts = followed(reversals.backward(renamings), places)
  lasts = followed(renamings, firsts.filter(first => config.at(first) is not none))
  Set.of(lasts).intersection(Set.of(places))
}
