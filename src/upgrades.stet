// Takes a site to another version of the standard: renames, then the merge, then deletions.
import ./conflicts { Decisions, is_overruled, Raised }
import ./contents { Content }
import ./costs { Ledger }
import ./deletions { keeps_out, Revived }
import ./field_renames { is_apart }
import ./item_renames
import ./legs { Leg }
import ./merging
import ./pairs { Doubts, is_left_behind, own_value, Pair }
import ./paths { Path, Step }
import ./renames { is_ahead, leads, Rename, Renaming }
import ./retries
import ./tracked_deletions { Tracked }
import ./tree { found_at, Node, value_at }

part upgrades_proofs

// `content` keeps the site's side of any conflict that's undecided. `costly` has the ids of those
// that `client_owned` mustn't settle, for the reasons in costs.stet.
pub data Outcome {
  content: Content,
  raised: List<Raised>,
  legs: List<Leg> = [],
  costly: Set<Text> = Set(),
}

pub fn Outcome.open_conflicts(self) -> Int { @raised.count(raised => raised.choice is none) }

// The conflicts that came up in one leg. The last one's include those of the merge.
pub fn Outcome.raised_in(self, at: Int) -> [Raised] {
  @raised[@legs[at].raised_before..(@legs.get(at + 1)?.raised_before else @raised.size)]
}

// `names` has one setting's path in the starting version, and then in each later one.
pub spec fn is_one_setting(names: [Path], renamings: [Renaming]) -> Bool {
  names.size == renamings.size + 1
    and every i in 0..renamings.size { leads(renamings[i].paths, names[i], names[i + 1]) }
}

// A conflict over the setting went to the standard, or its rename is in conflict and wasn't made.
pub spec fn is_given_up(names: [Path], raised: [Raised], decisions: Decisions) -> Bool {
  any name in names {
    is_overruled(name, raised, decisions) or is_left_behind(name, raised, decisions)
  }
}

// What's only tested: a field's rename uses a name on the setting's path, or the setting is in an
// item that the client had moved already, where a value that equals the standard's isn't theirs.
pub spec fn is_left_to_tests(names: [Path], renamings: [Renaming], legs: [Leg]) -> Bool {
  (any renaming in renamings {
    any name in names { not is_apart(renaming.fields, name) }
  })
    or any i in 0..legs.size {
      i < renamings.size
        and i < names.size
        and renamings[i].moves_items()
        and is_ahead(legs[i].ahead, names[i])
    }
}

// If the client set the setting's value, the outcome has that under its last name, or it was given
// up.
pub spec fn keeps_value(
  base: Node,
  site: Node,
  outcome: Outcome,
  renamings: [Renaming],
  names: [Path],
  decisions: Decisions,
) -> Bool {
  if not is_one_setting(names, renamings) { return true }
  value = own_value(base, site, names[0]) else return true
  value_at(outcome.content.config, names[renamings.size]) == value
    or is_given_up(names, outcome.raised, decisions)
    or is_left_to_tests(names, renamings, outcome.legs)
}

// If the client deleted what's at `place`, `after` has nothing there, or that was overruled.
pub spec fn keeps_deletion(
  base: Node,
  site: Node,
  after: Node,
  place: [Step],
  raised: [Raised],
  decisions: Decisions,
) -> Bool {
  if found_at(base, place) is none or found_at(site, place) is not none { return true }
  found_at(after, place) is none or is_overruled(place, raised, decisions)
}

// No version renames anything, and no reversal has left the site anything to do with a rename.
pub spec fn renames_nothing(renamings: [Renaming], site: Content) -> Bool {
  site.retries.is_empty() and every renaming in renamings { renames.renames_nothing(renaming) }
}

// What a reversal's renames shouldn't make. `ids` are those of items that they have to ask about.
// `places` has the new paths, by version, that only a customization has any need to go to.
pub data Unwanted { ids: Set<Step> = Set(), places: Map<(Int, Path), Lacked> = Map() }

// What the site didn't have before the wave: the setting itself, or a parent that it passes
// through.
pub type Lacked = itself | parent

fn Unwanted.doubts(self, at: Int, renaming: Renaming, site: Node) -> Doubts {
  var doubts = Doubts { deleted_ids: @ids }
  if @places.is_empty() { return doubts }
  for Rename { from, to } in renaming.paths {
    // Whatever is in the way of one that passes through would go on in its stead.
    lacked = @places.get((at, to)) else continue
    if lacked is :itself or site.at(to) is none { doubts.needless.add(from) }
  }

  doubts
}

// `renamings` has the renames of each version after `base`, up to and including `standard`, as
// `Content.renamings` gives them.
pub fn upgrade(
  base: Node,
  site: Content,
  renamings: [Renaming],
  standard: Node,
  decisions: Decisions,
  unwanted: Unwanted = Unwanted {},
) -> Outcome {
  // A site with no customizations becomes exactly the new standard, with nothing to decide.
  claim if site.is_plain(base) {
    identical(result.content.config, standard)
      and result.content.deleted.is_empty()
      and result.raised.is_empty()
  }

  // Every value that the client set ends up under its setting's new name, unless it's given up.
  claim every names: List<Path> {
    keeps_value(base, site.config, result, renamings, names, decisions)
  }

  // If nothing is renamed, whatever the client deleted is still missing, unless it's overruled.
  claim if renames_nothing(renamings, site) {
    every place: Path {
      keeps_deletion(base, site.config, result.content.config, place, result.raised, decisions)
    }
  }

  // So is whatever the site remembers them deleting, and any new item with a deleted one's id.
  claim if renames_nothing(renamings, site) {
    every place: Path {
      keeps_out(site.config, site.deleted, result.content.config, place, result.raised, decisions)
    }
  }

  // And it's remembered for as long as it's missing.
  claim if renames_nothing(renamings, site) {
    every place in site.deleted {
      result.content.deleted.has(place) == (found_at(result.content.config, place) is none)
    }
  }

  if site.is_plain(base) {
    prove every place: Path {
      keeps_deletion(base, site.config, standard, place, [], decisions)
    } by {
      merging.equal_is_plain(base, site.config, place)
    }

    legs = plain_legs(base, site, renamings, standard, unwanted, decisions)
    outcome = Outcome { content: Content { config: standard }, raised: [], legs }
    prove every names: List<Path> {
      keeps_value(base, site.config, outcome, renamings, names, decisions)
    } by {
      if names.size > 0 { tree.equal_values(site.config, base, names[0]) }
    }

    return outcome
  }

  var carried = carry(base, site, renamings, standard, unwanted, decisions)
  var pair = take carried.pair, deleted = take carried.deleted, ledger = take carried.ledger

  // Moving a deleted item into a deleted list isn't a change to that list.
  if renamings.any(renaming => renaming.moves_items()) {
    pair.base.place_deleted(pair.site, standard)
  }

  ledger.before_merge(pair, deleted)
  spec renamed = pair
  pair.settle_kept(standard)
  merged = merging.merge(pair.base, pair.site, standard, [], decisions)
  spec (settled, three_way) = (pair.base, merged)
  var config = merged.node else panic("all three versions have a root")

  deleted.excuse(pair.site, merged.raised)
  revived = deleted.revived(pair.site, base, site, renamings)
  later = retries.after(site.retries, renamings.size)
  watched = deleted.paths + retries.deleted_items(later)
  held_back =
    deletions.hold_back(edit config, pair.site, watched, merged.raised, decisions, revived)
  ledger.after_merge(pair.site, merged.raised, held_back)

  config.place_all()
  kept_out = pair.marks
      .filter(mark => mark.is_kept and mark.place.last() is some(:item(_)))
      .map(mark => mark.place)
    + held_back.map(one => one.conflict.path)
  remembered = deletions.still_absent(deleted.paths + kept_out, config)
  spec last_raised = held_back
  outcome = Outcome {
    content: Content { config, deleted: remembered, retries: later },
    raised: pair.raised + merged.raised + held_back,
    legs: take carried.legs,
    costly: ledger.costly,
  }

  prove every names: List<Path> {
    keeps_value(base, site.config, outcome, renamings, names, decisions)
  } by {
    if is_one_setting(names, renamings) and not is_left_to_tests(names, renamings, outcome.legs) {
      place = names[renamings.size]
      if deletions.is_refused(place, revived, last_raised, decisions) {
        refusal_names_it(base, site.config, renamings, names, revived, last_raised, decisions)
      } else {
        through_merge(
          renamed, settled, standard, three_way.node, outcome.content.config, place,
          three_way.raised, last_raised, decisions,
        )
      }
    }
  }

  outcome
}

// A plain site becomes the standard whatever its renames would have run into, so none is skipped.
fn plain_legs(
  base: Node,
  site: Content,
  renamings: [Renaming],
  standard: Node,
  unwanted: Unwanted,
  decisions: Decisions,
) -> List<Leg> {
  if renamings.all(renaming => renaming.fields.is_empty()) {
    return renamings.map(renaming => Leg { renaming })
  }

  // A reversal has to know which of the standard's own fields weren't renamed.
  var legs = carry(base, site, renamings, standard, unwanted, decisions).legs
  for edit leg in legs { (leg.skipped, leg.raised_before) = ([], 0) }
  legs
}

// A site after every version's renames.
data Carried { pair: Pair, deleted: Tracked, legs: List<Leg>, ledger: Ledger }

fn carry(
  base: Node,
  site: Content,
  renamings: [Renaming],
  standard: Node,
  unwanted: Unwanted,
  decisions: Decisions,
) -> Carried {
  claim result.legs.size == renamings.size
  claim every names: List<Path> {
    has_come(base, site.config, result.pair, renamings, result.legs, names, decisions)
  }

  claim if renames_nothing(renamings, site) {
    pairs.is_unchanged(Pair { base, site: site.config }, result.pair)
      and result.deleted.paths == site.deleted
  }

  var pair = Pair { base, site: site.config }, deleted = Tracked(site.deleted)
  var legs = List<Leg>(), ledger = Ledger(site.config, renamings)
  for at, renaming in renamings {
    // Each value of the client's is under the name that it has after the versions so far.
    invariant legs.size == at
    invariant every names: List<Path> {
      has_come(base, site.config, pair, renamings, legs, names, decisions)
    }

    invariant if renames_nothing(renamings, site) {
      pairs.is_unchanged(Pair { base, site: site.config }, pair) and deleted.paths == site.deleted
    }

    asked = pair.raised.size
    deleted.start_version(renaming)
    retry = retries.of_version(site.retries, at)
    retry.disown(edit pair, renamings[at..], standard)
    spec (earlier, earlier_legs) = (pair, legs)
    ahead = item_renames.catch_up(edit pair, renaming, edit deleted, retry.vacated)
    spec caught_up = pair
    own = renaming.starting_from(ahead)
    var doubts = unwanted.doubts(at, own, pair.site)
    doubts.deleted.extend(retry.deleted)
    doubts.deleted_ids.add_all(deletions.ids(retries.deleted(retries.after(site.retries, at))))
    ledger.before_renames(pair.site, ahead)
    taken = item_renames.make(edit pair, own, edit deleted, doubts, decisions)
    legs.push(Leg {
      renaming,
      ahead,
      skipped: pair.skipped,
      spared: pair.spared,
      raised_before: asked,
    })

    prove every names: List<Path> {
      has_come(base, site.config, pair, renamings, legs, names, decisions)
    } by {
      comes_further(
        base,
        site.config,
        earlier,
        caught_up,
        pair,
        renamings,
        own,
        earlier_legs,
        legs[at],
        names,
        decisions,
      )
    }

    retry.clear_deleted(edit pair)
    deleted.add(retry.deleted)
    ledger.after_renames(own, pair.raised[asked..], taken, pair, deleted)
    deleted.finish_version(own, pair.site, pair.raised[asked..])
  }

  Carried { pair, deleted, legs, ledger }
}
