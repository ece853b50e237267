// The first half of an upgrade, which carries a site through each version's renames in turn.
import ./conflicts { Decisions, Raised }
import ./contents { Content }
import ./costs { Ledger }
import ./deletions
import ./item_renames
import ./legs { Leg }
import ./pairs { Doubts, has_followed, is_unchanged, own_value, Pair }
import ./paths { Path, Step }
import ./renames { Rename, Renaming }
import ./retries { Retry }
import ./tracked_deletions { Tracked }
import ./tree { Node }
import ./upgrades { is_given_up, is_left_to_tests, is_one_setting, renames_nothing }

part carrying_proofs

// A site after every version's renames.
pub data Carried { pair: Pair, deleted: Tracked, legs: List<Leg>, ledger: Ledger }

// What a reversal's renames shouldn't make. `ids` are those of items that they have to ask about.
// `places` has the new paths, by version, that only a customization has any need to go to.
pub data Unwanted { ids: Set<Step> = Set(), places: Map<(Int, Path), Lacked> = Map() }

// What the site didn't have before the wave: the setting itself, or a parent that it passes
// through.
pub type Lacked = itself | parent

pub fn carry(
  base: Node,
  site: Content,
  renamings: [Renaming],
  standard: Node,
  unwanted: Unwanted,
  decisions: Decisions,
) -> Carried {
  claim result.legs.size == renamings.size
  claim every names: List<Path> {
    has_come(base, site.config, result.pair, renamings, result.legs, names, decisions)
  }

  claim if renames_nothing(renamings, site) {
    pairs.is_unchanged(Pair { base, site: site.config }, result.pair)
      and result.deleted.paths == site.deleted
  }

  var pair = Pair { base, site: site.config }, deleted = Tracked(site.deleted)
  var legs = List<Leg>(), ledger = Ledger(site.config, renamings)
  for at, renaming in renamings {
    // Each value of the client's is under the name that it has after the versions so far.
    invariant legs.size == at
    invariant every names: List<Path> {
      has_come(base, site.config, pair, renamings, legs, names, decisions)
    }

    (retry, raised_before) = (retries.of_version(site.retries, at), pair.raised.size)

    // The starting version is first brought in line with what the site has done already.
    deleted.start_version(renaming)
    retry.disown(edit pair, renamings[at..], standard)
    spec (earlier, earlier_legs) = (pair, legs)
    ahead = item_renames.catch_up(edit pair, renaming, edit deleted, retry.vacated)
    spec caught_up = pair
    own = renaming.starting_from(ahead)

    ledger.before_renames(pair.site, ahead)
    doubts = doubts_in(at, own, pair.site, site.retries, unwanted)
    taken = make_renames(edit pair, own, edit deleted, doubts, decisions)
    legs.push(Leg { renaming, ahead, skipped: pair.skipped, spared: pair.spared, raised_before })
    prove every names: List<Path> {
      has_come(base, site.config, pair, renamings, legs, names, decisions)
    } by {
      comes_further(
        base,
        site.config,
        earlier,
        caught_up,
        pair,
        renamings,
        own,
        earlier_legs,
        legs[at],
        names,
        decisions,
      )
    }

    // The deletions that only this version has a path for count from here on.
    retry.clear_deleted(edit pair)
    deleted.add(retry.deleted)

    raised = pair.raised[raised_before..]
    ledger.after_renames(own, raised, taken, pair, deleted)
    deleted.finish_version(own, pair.site, raised)
  }

  Carried { pair, deleted, legs, ledger }
}

// The doubts that reversals give the renames of the version `at`: an earlier one, by the retries
// that it has `left` in the site, and the one that's being made, by what's `unwanted`.
fn doubts_in(
  at: Size,
  renaming: Renaming,
  site: Node,
  left: [Retry],
  unwanted: Unwanted,
) -> Doubts {
  var doubts = Doubts { deleted_ids: unwanted.ids }
  doubts.deleted.extend(retries.of_version(left, at).deleted)
  doubts.deleted_ids.add_all(deletions.ids(retries.deleted(retries.after(left, at))))
  if unwanted.places.is_empty() { return doubts }

  for Rename { from, to } in renaming.paths {
    // Whatever is in the way of one that passes through would go on in its stead.
    lacked = unwanted.places.get((at, to)) else continue
    if lacked is :itself or site.at(to) is none { doubts.needless.add(from) }
  }

  doubts
}

// Makes one version's renames of settings, items and fields, and takes the `deleted` paths through
// them. `given` has the doubts that don't come from those. Returns the old paths of what was
// decided to move.
fn make_renames(
  edit pair: Pair,
  all: Renaming,
  edit deleted: Tracked,
  given: Doubts,
  decisions: Decisions,
) -> List<Path> {
  claim (old pair.raised).is_prefix_of(pair.raised)
  claim if renames.renames_nothing(all) {
    is_unchanged(old pair, pair) and deleted.paths == (old deleted).paths
  }

  claim every place: Path {
    every new_place: Path {
      has_followed(old pair, pair, all, place, new_place, decisions)
    }
  }

  asked = pair.raised.size
  if not all.moves_items() {
    deleted_ids = deletions.ids(deleted.paths).union(given.deleted_ids)
    pair.rename(all, Doubts { ..given, deleted_ids }, decisions)
    deleted.follow(all, pair)
    return conflicts.taken_sources(pair.raised[asked..])
  }

  start = copy pair
  doubts = item_renames.doubts_of(pair, all, deleted.paths, given)

  // An item that stays in its old list may be in another rename's way, so they're all tried again.
  var made = copy all, refused = List<Raised>(), kept = List<Rename>(), staying = Set<Path>()
  var taken = Set<Path>()  // A decision counts even if a later try doesn't raise its conflict.
  loop {
    pair.rename(all, doubts, decisions, refused, staying)
    taken.extend(conflicts.taken_sources(pair.raised[asked..]))
    (refusals, items) =
      item_renames.refused_items(pair.raised[asked..], made, start.site, decisions)
    if items.is_empty() { break }

    staying.extend(item_renames.moving_with(made.paths, items))
    made.paths.retain(rename => not staying.has(rename.from))
    refused += refusals
    kept += items
    pair = copy start
  }

  deleted.follow(made, pair)
  item_renames.restore_places(edit pair, start, made)
  item_renames.keep_out(edit pair, start, all, kept)
  taken.keys()
}
