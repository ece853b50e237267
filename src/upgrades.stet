// Takes a site to another version of the standard: renames, then the merge, then deleted items.
import ./conflicts { Decisions, Raised }
import ./deletions
import ./merging
import ./paths { Path, Step }
import ./renames { Pair, Rename }
import ./tree { Node }

// What a client has: its configuration, and the items that it has deleted.
pub data Content { config: Node, deleted: List<Path> = [] }

pub fn Content.edited(self, take config: Node) -> Content {
  Content { deleted: deletions.after_edit(@deleted, @config, config), config }
}

// `content` keeps the site's side of any conflict that's undecided.
// `skipped` has the renames that weren't made in this site, for each version in turn.
pub data Outcome { content: Content, raised: List<Raised>, skipped: List<List<Rename>> = [] }

pub fn Outcome.open_conflicts(self) -> Int { @raised.count(raised => raised.choice is none) }

// `renamings` has the renames of each version after `base`, up to and including `standard`.
// `unwanted` has the ids of any other items that a rename mustn't bring back.
pub fn upgrade(
  base: Node,
  site: Content,
  renamings: [List<Rename>],
  standard: Node,
  decisions: Decisions,
  unwanted: Set<Step> = Set(),
) -> Outcome {
  // A site with no customizations becomes exactly the new standard, with nothing to decide.
  claim if site.config == base and site.deleted.is_empty() {
    identical(result.content.config, standard)
      and result.content.deleted.is_empty()
      and result.raised.is_empty()
  }

  if site.config == base and site.deleted.is_empty() {
    return Outcome { content: Content { config: standard }, raised: [] }
  }

  var pair = Pair { base, site: site.config }, deleted = site.deleted
  var skipped = List<List<Rename>>()
  deleted_ids = deletions.ids(deleted).union(unwanted)
  for renaming in renamings {
    pair.rename(renaming, deleted_ids, decisions)
    skipped.push(pair.skipped)
    deleted = renames.follow(renaming, deleted)
  }

  pair.settle_kept(standard)
  merged = merging.merge(pair.base, pair.site, standard, [], decisions)
  var config = merged.node else panic("all three versions have a root")

  disputed = merged.raised
    .filter(raised => raised.conflict.kind is not :both_reordered)
    .map(raised => raised.conflict.path)
  returns = deletions.hold_back(edit config, pair.site, standard, deleted, disputed, decisions)
  kept_out = pair.kept.filter(path => path.last() is some(:item(_)))
    + returns.map(raised => raised.conflict.path)
  deleted = deletions.still_absent(deleted + kept_out, config)
  Outcome {
    content: Content { config, deleted },
    raised: pair.raised + merged.raised + returns,
    skipped,
  }
}

// Those of `renamings` that an upgrade made, given the ones that it `skipped`.
pub fn renames_made(renamings: [List<Rename>], skipped: [List<Rename>]) -> List<List<Rename>> {
  var made = copy renamings
  for at, unmade in skipped {
    sources = Set.of(unmade.map(rename => rename.from))
    made[at].retain(rename => not sources.has(rename.from))
  }

  made
}

// Reverses the upgrade that turned `before` into `after`, for a site that now has `current`. It's
// an upgrade in the other direction, whose customizations are the edits that were made since.
// `renamings` has just the renames that it made, or a client's own setting would be renamed too.
pub fn undo(
  before: Content,
  after: Content,
  current: Content,
  renamings: [List<Rename>],
  decisions: Decisions,
) -> Outcome {
  // A site that hasn't been edited gets back exactly the configuration that it had.
  claim if current.config == after.config and current.deleted == after.deleted {
    identical(result.content.config, before.config) and result.raised.is_empty()
  }

  backward = renamings.reversed().map(renaming => renaming.map(rename => rename.inverse()))
  deleted_earlier = Set.of(after.deleted)
  edits = Content {
    ..current,
    deleted: current.deleted.filter(path => not deleted_earlier.has(path)),
  }

  unwanted = deletions.ids_missing_from(before.deleted, before.config)
  var outcome = upgrade(after.config, edits, backward, before.config, decisions, unwanted)
  deleted = before.deleted + outcome.content.deleted
  outcome.content.deleted = deletions.still_absent(deleted, outcome.content.config)
  outcome
}
