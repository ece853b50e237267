// Renamed settings. A site and its starting version are both renamed before they're merged with the
// new standard, so a customization is compared with the setting that it was made to.
import error
import ./conflicts { Conflict, Decisions, Raised, raise }
import ./paths { Path, Step }
import ./tree { Node }

// `from` is a setting of one standard, and `to` is a setting of the next. A version's renames all
// happen at once, so two settings can swap names, and a setting can be renamed along with its
// group.
pub data Rename { from: Path, to: Path } where not from.is_empty() and not to.is_empty()

pub fn Rename.inverse(self) -> Rename { Rename { from: @to, to: @from } }

// Reads pairs of paths, and fails with 400 unless they lead from `previous` to `next`.
pub fn read_all(written: [(Text, Text)], previous: Node, next: Node) -> List<Rename> {
  var renames = List<Rename>(), sources = Set<Path>(), targets = Set<Path>()
  for at, (from_text, to_text) in written {
    from = setting_in(previous, from_text)
      else fail invalid("renames[{at}].from", "isn't a setting of the previous standard")
    to = setting_in(next, to_text)
      else fail invalid("renames[{at}].to", "isn't a setting of the new standard")
    if sources.has(from) { fail invalid("renames[{at}].from", "is renamed twice") }
    if targets.has(to) {
      fail invalid("renames[{at}].to", "is the new name of two settings")
    }

    sources.add(from)
    targets.add(to)
    renames.push(Rename { from, to })
  }

  renames
}

fn setting_in(standard: Node, text: Str) -> Path? {
  path = try paths.parse(text)
  if path.last() is some(:setting(_)) and standard.at(path) is not none { path } else { none }
}

fn invalid(field: Str, take reason: error.Sentence) -> error.Error {
  error.with_field(error.bad_request(reason, code: "bad_rename"), field)
}

// Where each of `places` is once the renames are made. The innermost rename of a place applies.
pub fn follow(renames: [Rename], places: [Path]) -> List<Path> {
  targets = Map.of(renames, rename => (rename.from, rename.to))
  places.map(place => {
    for size in reverse 0..=place.size {
      if targets.get(place[..size]) is some(target) { return target + place[size..] }
    }

    place
  })
}

// A site and its starting version, on their way through renames. `kept` lists the places where a
// rename was blocked and the site keeps what it has.
// `skipped` has those of the latest renames whose new name holds something else in the site.
pub data Pair {
  base: Node,
  site: Node,
  kept: List<Path> = [],
  skipped: List<Rename> = [],
  raised: List<Raised> = [],
}

// A setting that has left its old place in both versions.
data Moving { rename: Rename, base: Node?, site: Node? }

// `deleted_ids` has the last step of each item that the client has deleted.
pub fn Pair.rename(edit self, renames: [Rename], deleted_ids: Set<Step>, decisions: Decisions) {
  @kept = follow(renames, @kept)
  @skipped = []

  // A setting leaves before the group around it does, and arrives after.
  var all_moving = List<Moving>(), absent = List<Rename>()
  for rename in renames.sorted_by(rename => -rename.from.size) {
    base = @base.detach(rename.from)
    site = @site.detach(rename.from)
    if base is none and site is none {
      absent.push(rename)
    } else {
      all_moving.push(Moving { rename, base, site })
    }
  }

  all_moving.sort_by(moving => moving.rename.to.size)
  @land(all_moving, deleted_ids, decisions)
  @skipped += absent.filter(rename => @site.at(rename.to) is not none)
}

// Puts each setting in its new place, or asks if something of the client's is in the way.
fn Pair.land(edit self, all_moving: [Moving], deleted_ids: Set<Step>, decisions: Decisions) {
  var blocked = Map<Path, List<Moving>>()
  for moving in all_moving {
    to = moving.rename.to
    place = paths.first_around(to, path => blocked.has(path)) else @obstacle(moving)
    if place is some(in_the_way) {
      blocked.get_or_insert(in_the_way, []).push(moving)
    } else if @returning_item(to, deleted_ids) is some(item) {
      // The item's list is made now, so that the decision is about that item alone.
      @attach(item, none, none)
      blocked.get_or_insert(item, []).push(moving)
    } else {
      @attach(to, moving.base, moving.site)
    }
  }

  for place, waiting in blocked { @ask(place, waiting, decisions) }
}

// The place of a customization that the move would overwrite or undo.
fn Pair.obstacle(self, moving: Moving) -> Path? {
  if moving.site is none and @site.at(moving.rename.to) is none { return none }
  place = @landing(moving.rename.to)
  if @is_plain_at(place) { none } else { place }
}

// An item that the move would make in the site, and whose id the client has deleted. The merge
// couldn't hold it back, since by then the site would seem to have had it all along.
fn Pair.returning_item(self, to: [Step], deleted_ids: Set<Step>) -> Path? {
  item = try paths.first_around(to, path => {
    deleted_ids.has(path[path.size - 1]) and @site.at(path) is none
  })

  if @is_plain_at(@landing(to)) { item } else { none }
}

fn Pair.is_plain_at(self, place: [Step]) -> Bool { @site.at(place) == @base.at(place) }

// The start of `to`, up to its end or the first parent that the site lacks or has something else
// at.
fn Pair.landing(self, to: [Step]) -> Path {
  for size in 1..to.size {
    if not (@site.at(to[..size]) is some(parent) and parent.can_hold(to[size])) {
      return to[..size]
    }
  }

  to
}

fn Pair.attach(edit self, to: [Step], take base: Node?, take site: Node?) {
  // A setting that the client deleted mustn't bring back a parent that they deleted too.
  if @is_plain_at(@landing(to)) { @site.put(to, site) }
  @base.put(to, base)
}

// Raises one conflict for all of the settings that are waiting to move to `place` or into it.
fn Pair.ask(edit self, place: [Step], waiting: [Moving], decisions: Decisions) {
  var proposed: Node? = @base.at(place)
  for moving in waiting {
    put_inside(edit proposed, moving.rename.to[place.size..], moving.site)
  }

  conflict = Conflict {
    path: place,
    kind: :rename_blocked,
    base: @base.at(place),
    site: @site.at(place),
    standard: proposed,
    renamed_from: waiting.map(moving => moving.rename.from),
  }

  raised = raise(conflict, decisions)
  @raised.push(raised)
  if not raised.takes_standard() {
    @skipped += waiting.map(moving => moving.rename)
    return @kept.push(place)
  }

  // The decision only gives up what's there now. One of the settings may still be in another's way.
  @site.put(place, @base.at(place))
  @kept.retain(other => not paths.is_within(other, place))

  // The conflict showed every item that they make, so none of those is asked about again.
  // allow(may-not-terminate): nothing is in the first one's way now, so fewer wait each time.
  @land(waiting, Set(), decisions)
}

fn put_inside(edit parent: Node?, rest: [Step], take setting: Node?) {
  if rest.is_empty() {
    parent = setting
  } else {
    var filled = parent.take() else :group(Map())
    filled.put(rest, setting)
    parent = filled
  }
}

// Has the merge see no change by the standard at the places that the site keeps, so that one
// decision settles each of them.
pub fn Pair.settle_kept(edit self, standard: Node) {
  for place in @kept {
    // Making parents that the standard lacks could wipe out a setting that the client deleted.
    if standard.at(place) is some(node) { @base.put(place, node) } else { _ = @base.detach(place) }
  }
}
