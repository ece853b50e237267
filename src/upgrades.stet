// Takes a site to another version of the standard. It's carried through the renames, merged with
// the standard, and then asked about anything deleted that would be back.
import ./carrying { Unwanted }
import ./conflicts { Decisions, is_overruled, Raised }
import ./contents { Content }
import ./deletions { keeps_out, Revived }
import ./field_renames { is_apart }
import ./legs { Leg }
import ./merging
import ./pairs { is_left_behind, own_value, Pair }
import ./paths { Path, Step }
import ./renames { is_ahead, leads, Renaming }
import ./retries
import ./tracked_deletions
import ./tree { found_at, Node, value_at }

part upgrades_proofs

// `content` keeps the site's side of any conflict that's undecided. `costly` has the ids of those
// that `client_owned` mustn't settle, for the reasons in costs.stet.
pub data Outcome {
  content: Content,
  raised: List<Raised>,
  legs: List<Leg> = [],
  costly: Set<Text> = Set(),
}

pub fn Outcome.open_conflicts(self) -> Int { @raised.count(raised => raised.choice is none) }

// The conflicts that came up in one leg. The last one's include those of the merge.
pub fn Outcome.raised_in(self, at: Int) -> [Raised] {
  @raised[@legs[at].raised_before..(@legs.get(at + 1)?.raised_before else @raised.size)]
}

// `names` has one setting's path in the starting version, and then in each later one.
pub spec fn is_one_setting(names: [Path], renamings: [Renaming]) -> Bool {
  names.size == renamings.size + 1
    and every i in 0..renamings.size { leads(renamings[i].paths, names[i], names[i + 1]) }
}

// A conflict over the setting went to the standard, or its rename is in conflict and wasn't made.
pub spec fn is_given_up(names: [Path], raised: [Raised], decisions: Decisions) -> Bool {
  any name in names {
    is_overruled(name, raised, decisions) or is_left_behind(name, raised, decisions)
  }
}

// What's only tested: a field's rename uses a name on the setting's path, or the setting is in an
// item that the client had moved already, where a value that equals the standard's isn't theirs.
pub spec fn is_left_to_tests(names: [Path], renamings: [Renaming], legs: [Leg]) -> Bool {
  (any renaming in renamings {
    any name in names { not is_apart(renaming.fields, name) }
  })
    or any i in 0..legs.size {
      i < renamings.size
        and i < names.size
        and renamings[i].moves_items()
        and is_ahead(legs[i].ahead, names[i])
    }
}

// If the client set the setting's value, the outcome has that under its last name, or it was given
// up.
pub spec fn keeps_value(
  base: Node,
  site: Node,
  outcome: Outcome,
  renamings: [Renaming],
  names: [Path],
  decisions: Decisions,
) -> Bool {
  if not is_one_setting(names, renamings) { return true }
  value = own_value(base, site, names[0]) else return true
  value_at(outcome.content.config, names[renamings.size]) == value
    or is_given_up(names, outcome.raised, decisions)
    or is_left_to_tests(names, renamings, outcome.legs)
}

// If the client deleted what's at `place`, `after` has nothing there, or that was overruled.
pub spec fn keeps_deletion(
  base: Node,
  site: Node,
  after: Node,
  place: [Step],
  raised: [Raised],
  decisions: Decisions,
) -> Bool {
  if found_at(base, place) is none or found_at(site, place) is not none { return true }
  found_at(after, place) is none or is_overruled(place, raised, decisions)
}

// No version renames anything, and no reversal has left the site anything to do with a rename.
pub spec fn renames_nothing(renamings: [Renaming], site: Content) -> Bool {
  site.retries.is_empty() and every renaming in renamings { renames.renames_nothing(renaming) }
}

// `renamings` has the renames of each version after `base`, up to and including `standard`, as
// `Content.renamings` gives them.
pub fn upgrade(
  base: Node,
  site: Content,
  renamings: [Renaming],
  standard: Node,
  decisions: Decisions,
  unwanted: Unwanted = Unwanted {},
) -> Outcome {
  // A site with no customizations becomes exactly the new standard, with nothing to decide.
  claim if site.is_plain(base) {
    identical(result.content.config, standard)
      and result.content.deleted.is_empty()
      and result.raised.is_empty()
  }

  // Every value that the client set ends up under its setting's new name, unless it's given up.
  claim every names: List<Path> {
    keeps_value(base, site.config, result, renamings, names, decisions)
  }

  // If nothing is renamed, whatever the client deleted is still missing, unless it's overruled.
  claim if renames_nothing(renamings, site) {
    every place: Path {
      keeps_deletion(base, site.config, result.content.config, place, result.raised, decisions)
    }
  }

  // So is whatever the site remembers them deleting, and any new item with a deleted one's id.
  claim if renames_nothing(renamings, site) {
    every place: Path {
      keeps_out(site.config, site.deleted, result.content.config, place, result.raised, decisions)
    }
  }

  // And it's remembered for as long as it's missing.
  claim if renames_nothing(renamings, site) {
    every place in site.deleted {
      result.content.deleted.has(place) == (found_at(result.content.config, place) is none)
    }
  }

  if site.is_plain(base) {
    prove every place: Path {
      keeps_deletion(base, site.config, standard, place, [], decisions)
    } by {
      merging.equal_is_plain(base, site.config, place)
    }

    legs = plain_legs(base, site, renamings, standard, unwanted, decisions)
    outcome = Outcome { content: Content { config: standard }, raised: [], legs }
    prove every names: List<Path> {
      keeps_value(base, site.config, outcome, renamings, names, decisions)
    } by {
      if names.size > 0 { tree.equal_values(site.config, base, names[0]) }
    }

    return outcome
  }

  var carried = carrying.carry(base, site, renamings, standard, unwanted, decisions)
  var pair = take carried.pair, deleted = take carried.deleted, ledger = take carried.ledger

  // Moving a deleted item into a deleted list isn't a change to that list.
  if renamings.any(renaming => renaming.moves_items()) {
    pair.base.place_deleted(pair.site, standard)
  }

  ledger.before_merge(pair, deleted)
  spec renamed = pair
  pair.settle_kept(standard)
  merged = merging.merge(pair.base, pair.site, standard, [], decisions)
  spec (settled, three_way) = (pair.base, merged)
  var config = merged.node else panic("all three versions have a root")

  // The merge only knows of deletions from the starting version, so any others are asked about
  // here.
  deleted.excuse(pair.site, merged.raised)
  revived = deleted.revived(pair.site, base, site, renamings)
  later = retries.after(site.retries, renamings.size)
  watched = deleted.paths + retries.deleted_items(later)
  returning =
    deletions.ask_about_returns(edit config, pair.site, watched, merged.raised, decisions, revived)
  ledger.after_merge(pair.site, merged.raised, returning)
  config.place_all()

  // What a decision keeps out counts as deleted, so that no later version brings it unasked.
  kept_out = pair.kept_items() + returning.map(one => one.conflict.path)
  remembered = deletions.still_absent(deleted.paths + kept_out, config)
  spec last_raised = returning
  outcome = Outcome {
    content: Content { config, deleted: remembered, retries: later },
    raised: pair.raised + merged.raised + returning,
    legs: take carried.legs,
    costly: ledger.costly,
  }

  prove every names: List<Path> {
    keeps_value(base, site.config, outcome, renamings, names, decisions)
  } by {
    if is_one_setting(names, renamings) and not is_left_to_tests(names, renamings, outcome.legs) {
      place = names[renamings.size]
      if deletions.is_refused(place, revived, last_raised, decisions) {
        refusal_names_it(base, site.config, renamings, names, revived, last_raised, decisions)
      } else {
        through_merge(
          renamed, settled, standard, three_way.node, outcome.content.config, place,
          three_way.raised, last_raised, decisions,
        )
      }
    }
  }

  outcome
}

// A plain site becomes the standard whatever its renames would have run into, so none is skipped.
fn plain_legs(
  base: Node,
  site: Content,
  renamings: [Renaming],
  standard: Node,
  unwanted: Unwanted,
  decisions: Decisions,
) -> List<Leg> {
  if renamings.all(renaming => renaming.fields.is_empty()) {
    return renamings.map(renaming => Leg { renaming })
  }

  // A reversal has to know which of the standard's own fields weren't renamed.
  var legs = carrying.carry(base, site, renamings, standard, unwanted, decisions).legs
  for edit leg in legs { (leg.skipped, leg.raised_before) = ([], 0) }
  legs
}
