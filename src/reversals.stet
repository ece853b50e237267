// Takes a site back to the version that it had before a wave, with the edits made since.
import ./awaited_deletions
import ./carrying { Lacked, Unwanted }
import ./conflicts { Decisions }
import ./contents { Content }
import ./deletions
import ./legs { Leg, renames_made }
import ./paths { Path, Step }
import ./renames { Rename, Renaming }
import ./retries { Retry }
import ./stopped_renames
import ./tree { Node }
import ./upgrades { keeps_value, Outcome, upgrade }

pub spec fn is_inverse(back: [Rename], renaming: [Rename]) -> Bool {
  back.size == renaming.size and every i in 0..back.size {
    back[i].from == renaming[i].to and back[i].to == renaming[i].from
  }
}

pub fn backward(renamings: [Renaming]) -> List<Renaming> {
  // `undo`'s claim rests on this: the last version comes first, and each rename leads back.
  claim result.size == renamings.size and every i in 0..renamings.size {
    is_inverse(result[i].paths, renamings[renamings.size - 1 - i].paths)
  }

  renamings.reversed().map(renaming => renaming.inverse())
}

// Reverses the `wave` that turned `before` into `after`, for a site that now has `current`. It's
// an upgrade in the other direction, whose customizations are the edits that were made since. It
// takes back just the renames that were made, or a client's own setting would be renamed too.
pub fn undo(
  before: Content,
  after: Content,
  current: Content,
  wave: [Leg],
  decisions: Decisions,
) -> Outcome {
  // A site that hasn't been edited gets back exactly what it had and what it remembered.
  claim if current == after {
    identical(result.content, before) and result.raised.is_empty()
  }

  // Every value that was set since ends up under its setting's old name, unless it's given up.
  claim every names: List<Path> {
    keeps_value(
      after.config,
      current.config,
      result,
      backward(renames_made(wave)),
      names,
      decisions,
    )
  }

  made = renames_made(wave)
  back = backward(made)
  if current == after {
    restored = Outcome { content: before, raised: [] }
    prove every names: List<Path> {
      keeps_value(after.config, current.config, restored, back, names, decisions)
    } by {
      if names.size > 0 { tree.equal_values(current.config, after.config, names[0]) }
    }

    return restored
  }

  edits = edits_since(after, current, back.size)
  var outcome = go_back(after.config, edits, back, before, decisions)
  (outcome.content.deleted, outcome.content.retries) =
    remembered(Undoing { before, wave, made, outcome }, edits.deleted, current.retries)
  outcome
}

// What the client has done to a site since its wave left it as `after`, for an upgrade that goes
// back by so many `versions`.
fn edits_since(after: Content, current: Content, versions: Size) -> Content {
  claim identical(result.config, current.config)

  // A later wave's reversal may have left deleted items for versions after this wave's. Their ids
  // count in any list, but their paths mean nothing in the versions that are being undone.
  items = newer(retries.deleted_items(current.retries), retries.deleted_items(after.retries))
  Content {
    config: current.config,
    deleted: newer(current.deleted, after.deleted),
    retries: retries.waiting_past(versions, items),
  }
}

fn newer(places: [Path], earlier: [Path]) -> List<Path> {
  known = Set.of(earlier)
  places.filter(place => not known.has(place))
}

// If an edit would bring back an item that was deleted before the wave, its rename is asked about.
fn go_back(
  after: Node,
  edits: Content,
  back: [Renaming],
  before: Content,
  decisions: Decisions,
) -> Outcome {
  claim every names: List<Path> {
    keeps_value(after, edits.config, result, back, names, decisions)
  }

  suspects = deleted_on_the_way(before, back)
  var unwanted = Unwanted { places: dead_ends(back, before.config) }
  loop {
    outcome = upgrade(after, edits, back, before.config, decisions, unwanted)
    returning = ids_kept(outcome, suspects.difference(unwanted.ids))
    if returning.is_empty() { return outcome }
    unwanted.ids.add_all(returning)
  }
}

// The ids of the items that `before` has deleted, and that a rename leads `back` through. Few go
// through any item, so the site seldom has to be searched.
fn deleted_on_the_way(before: Content, back: [Renaming]) -> Set<Step> {
  steps = Set.of(back.flat_map(renaming => renaming.paths.flat_map(rename => rename.to)))
  deletions.missing_from(deletions.ids(before.deleted).intersection(steps), before.config)
}

// The new paths in each of `back` that are at or inside something that `config` turns out to lack.
fn dead_ends(back: [Renaming], config: Node) -> Map<(Int, Path), Lacked> {
  var found = Map<(Int, Path), Lacked>()
  for at, renaming in back {
    var starts = Set<Path>()
    for rename in renaming.paths {
      for size in 1..=rename.to.size { starts.add(copy rename.to[..size]) }
    }

    var ends = starts.keys(), lacked = Set<Path>()
    for later in back[at + 1..] { ends = later.follow(ends) }
    for nth, start in starts.keys() {
      if config.at(ends[nth]) is none { lacked.add(start) }
    }

    for rename in renaming.paths {
      if not paths.is_within(rename.to, lacked) { continue }
      found[(at, rename.to)] = if lacked.has(rename.to) { :itself } else { :parent }
    }
  }

  found
}

// Those of the `wanted` ids that the site has, or that it could keep in one of the conflicts.
fn ids_kept(outcome: Outcome, wanted: Set<Step>) -> Set<Step> {
  if wanted.is_empty() { return Set() }

  var missing = deletions.missing_from(wanted, outcome.content.config)
  for one in outcome.raised {
    missing = deletions.missing_from(missing, one.conflict.site else continue)
    for step in one.conflict.path { _ = missing.swap_remove(step) }
  }

  wanted.difference(missing)
}

// The deletions and the retries that a reversed site has to remember. It has deleted what's `gone`
// since its wave, and has the `later` retries for the versions after that.
fn remembered(undoing: Undoing, gone: [Path], later: [Retry]) -> (List<Path>, List<Retry>) {
  var found = stopped_renames.find(undoing)
  traced = awaited_deletions.trace_back(undoing, found, gone)
  for at, edit retry in found { retry.deleted = traced.awaited[at] }

  (content, wrong) = (undoing.outcome.content, Set.of(traced.wrong_paths))
  since = content.deleted.filter(place => not wrong.has(place)) + traced.first_paths
  (
    deletions.still_absent(undoing.before.deleted + since, content.config),
    retries.after_reversal(undoing.before.retries, found, later),
  )
}

// A wave that has just been taken back in a site, which had `before` until that wave. It `made`
// those renames, and `outcome` is the reversal's.
pub data Undoing { before: read Content, wave: [Leg], made: [Renaming], outcome: read Outcome }

// The reversal's leg that took back the wave's version `at`.
pub fn Undoing.turn_of(self, at: Size) -> Int { @wave.size - 1 - at }

// Whether the reversed site has anything at `place`.
pub fn Undoing.has(self, place: [Step]) -> Bool { @outcome.content.config.at(place) is not none }

// Those of `places` that `renamings` take something in `config` to.
pub fn occupied(places: [Path], config: Node, renamings: [Renaming]) -> Set<Path> {
  if places.is_empty() { return Set() }

  firsts = renames.follow_in_turn(backward(renamings), places)
  lasts = renames.follow_in_turn(renamings, firsts.filter(first => config.at(first) is not none))
  Set.of(lasts).intersection(Set.of(places))
}
