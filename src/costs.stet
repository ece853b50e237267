// Why a conflict stays open, though it's at one of a standard's `client_owned` paths. `keep_site`
// mostly leaves the site as it is, but it also drops the settings of a rename that isn't made, and
// keeps those of one that is. So it's costly, and needs someone's decision, if it would:
//
// 1. drop a value, an addition or an order of the client's that the kept place doesn't have too;
// 2. drop an item that one of the wave's versions renames;
// 3. take away what a decision on another conflict chose, or stop a rename that one chose to make;
// 4. keep a setting that a rename has put where the client deleted one.
//
// An upgrade shows a Ledger its site before and after each version's renames, and the merge.
import ./conflicts { naming, Raised }
import ./deletions
import ./ordering
import ./pairs { Pair }
import ./paths { Path }
import ./renames { Rename, Renaming }
import ./tracked_deletions { Tracked }
import ./tree { Node }

// The paths are as the site has them at the latest of those steps.
pub type Ledger {
  original: read Node,  // The site's configuration before the upgrade.
  renamings: [Renaming],
  versions_done: Size = 0,
  renamed_items: List<Path>,               // The items that any of the versions renames.
  items_in_site: List<Path> = [],          // Those of them that the site has.
  chosen: List<Path> = [],                 // What the decisions so far have chosen.
  returned: List<Path> = [],               // The deleted paths that the renames have filled again.
  customized: List<Path> = [],             // Those of them that hold something of the client's.
  pub readonly costly: Set<Text> = Set(),  // The conflicts' ids.
}

pub fn Ledger.new(original: read Node, renamings: [Renaming]) -> Ledger {
  Ledger { original, renamings, renamed_items: renamed_items(renamings) }
}

// The client has made the moves in `ahead` already.
pub fn Ledger.before_renames(edit self, site: Node, ahead: [Rename]) {
  @items_in_site = present(renames.follow(ahead, @renamed_items), site)
}

// The site's `own` renames have `raised` these conflicts. `taken` has the old paths of what was
// decided to move.
pub fn Ledger.after_renames(
  edit self,
  own: Renaming,
  raised: [Raised],
  taken: [Path],
  pair: Pair,
  deleted: Tracked,
) {
  if not @renamed_items.is_empty() {
    @renamed_items = @renamings[@versions_done].follow(@renamed_items)
  }

  @versions_done += 1

  // 1. A customization. What's dropped is gone by now, so the renames have asked `loses_own`.
  @costly.extend(pair.losses)

  // 2. A renamed item.
  @costly.extend(dropping(raised, own, @items_in_site))

  // 3. What a decision chose, in this version or in an earlier one.
  @costly.extend(stopping(raised, own, taken))
  @costly.extend(dropping_parts(raised, own, @chosen))
  if not @chosen.is_empty() {
    @chosen = own.without(pair.skipped).follow_all_within(@chosen)
  }

  @chosen = present(@chosen + chosen_places(raised), pair.site)

  // 4. A deleted setting.
  if has_open(raised) {
    @costly.extend(@reviving(raised, deleted.back_in(pair.site)))
  }
}

// This has to see the starting version before that's changed at the kept places.
pub fn Ledger.before_merge(edit self, pair: Pair, deleted: Tracked) {
  @items_in_site = present(@renamed_items, pair.site)
  @returned = deleted.back_in(pair.site)
  @customized = @returned.filter(place => loses_own(pair.base.at(place), pair.site.at(place)))
}

// In the merge's own conflicts, `keep_site` drops nothing of the renamed `site`. In those over
// something deleted that's `returning`, it drops all that's at the conflict's path.
pub fn Ledger.after_merge(edit self, site: Node, merged: [Raised], returning: [Raised]) {
  if not returning.is_empty() {
    // 1. A customization.
    @costly.extend(showing(returning, @customized))

    // 2. A renamed item.
    @costly.extend(showing(returning, @items_in_site))

    // 3. What a decision chose, in the merge or in the renames.
    @costly.extend(showing(returning, chosen_places(merged)))
    @costly.extend(showing_parts(returning, site, @chosen))
  }

  // 4. A deleted setting.
  if has_open(merged) { @costly.extend(@reviving(merged, @returned)) }
}

fn present(places: [Path], site: Node) -> List<Path> {
  places.filter(place => site.at(place) is not none)
}

fn has_open(raised: [Raised]) -> Bool { raised.any(one => one.choice is none) }

// Whether dropping `site` loses a value, an addition or an order of the client's. It doesn't if
// they've made the same change to `kept`, which started as `kept_base`. What they deleted stays so.
pub fn loses_own(
  base: read Node?,
  site: read Node?,
  kept_base: read Node? = none,
  kept: read Node? = none,
) -> Bool {
  node = site else return false
  if adds_to(base, node) and (adds_to(kept, node) or not adds_to(kept_base, node)) { return true }

  (:group(children) | :list(children, _)) = node else return false
  for step, child in children {
    // allow(may-not-terminate): each call is one level further down.
    if loses_own(base?.child(step), child, kept_base?.child(step), kept?.child(step)) {
      return true
    }
  }

  false
}

// Whether `node` is of another kind than `other`, or has a value or an order that `other` hasn't.
fn adds_to(other: read Node?, node: Node) -> Bool {
  match (other, node) {
    (some(:value(was)), :value(text)) => was != text
    (some(:group(_)), :group(_)) => false
    (some(:list(_, was)), :list(_, order)) => ordering.common(was, order) != order
    else => true
  }
}

// The items that any of `renamings` renames, by their paths before the first.
fn renamed_items(renamings: [Renaming]) -> List<Path> {
  var items = List<Path>()
  for renaming in reverse renamings {
    if not items.is_empty() { items = renaming.inverse().follow(items) }
    for rename in renaming.paths {
      if rename.is_item() { items.push(rename.from) }
    }
  }

  items
}

// The ids of those of `raised` that drop a setting with any of `items` in it, or that keep one of
// them in a setting that's dropped.
fn dropping(raised: [Raised], renaming: Renaming, items: [Path]) -> List<Text> {
  if raised.is_empty() or items.is_empty() { return [] }

  var blocked = Set<Path>(), lost = Set<Path>()
  for one in raised {
    if not one.takes_standard() { blocked.extend(one.conflict.renamed_from) }
  }

  sources = Set.of(renaming.paths.map(rename => rename.from))
  for item in items {
    var unmoved = List<Path>()
    for size in reverse 1..=item.size {
      around = item[..size]
      if blocked.has(around) {
        unmoved.push(around)
        if not paths.is_item(around) { lost.extend(unmoved) }
      } else if sources.has(around) {
        break
      }
    }
  }

  naming(raised, lost)
}

// The places of those of `raised` that were decided for the standard, or for something of the
// site's.
fn chosen_places(raised: [Raised]) -> List<Path> {
  raised.filter_map(one => {
    keeps = one.choice is not none and one.conflict.site is not none
    if one.takes_standard() or keeps { one.conflict.path } else { none }
  })
}

// The ids of the undecided among `raised` that stop or drop any of the `taken` sources.
fn stopping(raised: [Raised], renaming: Renaming, taken: [Path]) -> List<Text> {
  if taken.is_empty() { return [] }
  naming(raised.filter(one => one.choice is none), Set.of(taken))
    + dropping(raised, renaming, taken)
}

// As `dropping`, with those that only drop a part of one of the `chosen` places.
fn dropping_parts(raised: [Raised], renaming: Renaming, chosen: [Path]) -> List<Text> {
  if chosen.is_empty() { return [] }

  places = Set.of(chosen)
  parts = pairs.named_by(raised).keys().filter(from => paths.is_within(from, places))
  dropping(raised, renaming, chosen + parts)
}

// The ids of those of `raised` that show any of `places`, by being at it or around it.
fn showing(raised: [Raised], places: [Path]) -> List<Text> {
  if places.is_empty() { return [] }

  disputed = Set.of(deletions.disputed(raised))
  var found = Set<Path>()
  for place in places {
    for size in 1..=place.size {
      if disputed.has(place[..size]) { found.add(copy place[..size]) }
    }
  }

  raised.filter_map(one => if found.has(one.conflict.path) { one.id } else { none })
}

// As `showing`, with those that are at a part of one of the `chosen` places that `site` has.
fn showing_parts(raised: [Raised], site: Node, chosen: [Path]) -> List<Text> {
  places = Set.of(chosen)
  parts = raised
    .map(one => one.conflict.path)
    .filter(place => site.at(place) is not none and paths.is_within(place, places))
  showing(raised, chosen + parts)
}

// The ids of those of `raised` that stand in for a `setting_returns`, since they show one of the
// `returned` settings that the renames so far have put back.
fn Ledger.reviving(self, raised: [Raised], returned: [Path]) -> List<Text> {
  if returned.is_empty() { return [] }

  (disputed, done) = (Set.of(deletions.disputed(raised)), @renamings[..@versions_done])
  showing(raised, returned.filter(place => {
    not paths.is_item(place)
      and paths.is_within(place, disputed)
      and not tracked_deletions.stays_at(place, @original, done)
  }))
}
