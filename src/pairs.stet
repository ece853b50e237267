// Makes renames in a site. A site and its starting version are both renamed before they're merged
// with the new standard, so a customization is compared with the setting that it was made to.
import ./altered { Originals }
import ./conflicts { Conflict, Decisions, is_overruled, raise, Raised }
import ./costs
import ./field_renames { Fields, is_apart, Sweep }
import ./paths { Path, Step }
import ./renames { leads, Rename, renames_nothing, Renaming }
import ./tree { found_at, is_put, Node, room_for, value_at }

part pairs_proofs

// Where a rename was blocked and not made, the site keeps what it has, and that isn't merged. A
// mark says whether that's so of all that's within `place`, and overrides the marks before it.
pub data Mark { place: Path, is_kept: Bool }

fn not_overridden(marks: [Mark]) -> List<Mark> {
  var found = List<Mark>(), later = Set<Path>()
  for mark in reverse marks {
    if paths.first_around(mark.place, place => later.has(place)) is none { found.push(mark) }
    later.add(mark.place)
  }

  found
}

// A kept place is still kept under its new name, unless something overwrites it. A setting that
// moves into it, or out of it, is merged like any other. Nothing overwrote the `spared` fields.
fn follow_marks(renaming: Renaming, marks: [Mark], spared: Set<Text>) -> List<Mark> {
  claim if marks.is_empty() { result.is_empty() }

  if marks.is_empty() { return [] }

  current = not_overridden(marks)
  places = renaming.follow(current.map(mark => mark.place))
  origins =
    Renaming { ..renaming, fields: renaming.fields.sparing(spared) }.inverse().follow(places)
  var followed = renaming.paths.map(rename => Mark { place: rename.to, is_kept: false })
  for at, mark in current {
    if origins[at] == mark.place { followed.push(Mark { ..mark, place: places[at] }) }
  }

  followed.sorted_by(mark => mark.place.size)
}

// A site and its starting version, on their way through renames. `skipped` has those of the latest
// renames whose new name holds something else in the site, `spared` says the same of their fields,
// and `losses` has the ids of their conflicts that drop something of the client's.
pub data Pair {
  base: Node,
  site: Node,
  marks: List<Mark> = [],
  raised: List<Raised> = [],
  skipped: List<Rename> = [],
  spared: Set<Text> = Set(),
  losses: List<Text> = [],
}

// A setting that has left its old place in both versions.
pub data Moving { rename: Rename, base: Node?, site: Node? }

// The value at `place`, if the client set it.
pub spec fn own_value(base: Node?, site: Node?, place: [Step]) -> Text? {
  if value_at(site, place) == value_at(base, place) { none } else { value_at(site, place) }
}

// A conflict names the rename of `place`, and nobody has decided to make it.
pub spec fn is_left_behind(place: [Step], raised: [Raised], decisions: Decisions) -> Bool {
  any one in raised {
    decisions.get(one.id) is not some(:take_standard)
      and any from in one.conflict.renamed_from { from.is_prefix_of(place) }
  }
}

pub spec fn is_settled(pair: Pair, place: [Step], value: Text, decisions: Decisions) -> Bool {
  own_value(pair.base, pair.site, place) == value or is_overruled(place, pair.raised, decisions)
}

pub spec fn has_followed(
  before: Pair,
  after: Pair,
  renaming: Renaming,
  place: [Step],
  new_place: [Step],
  decisions: Decisions,
) -> Bool {
  value = own_value(before.base, before.site, place) else return true
  not (leads(renaming.paths, place, new_place) and is_apart(renaming.fields, place))
    or is_settled(after, new_place, value, decisions)
    or is_left_behind(place, after.raised, decisions)
}

pub spec fn is_unchanged(before: Pair, after: Pair) -> Bool {
  identical(after.base, before.base)
    and identical(after.site, before.site)
    and (after.marks.is_empty() or not before.marks.is_empty())
}

// What blocks a rename even if nothing's in its way. `deleted_ids` has the last step of each item
// that the client has deleted, and `items` has the old paths of items that have to be asked about.
// That's at the first of the `deleted` places that the item would bring back, or at its new path.
// `needless` has the old paths of what's dropped unasked, unless the client has customized it.
pub data Doubts {
  deleted_ids: Set<Step> = Set(),
  items: Set<Path> = Set(),
  deleted: Set<Path> = Set(),
  needless: Set<Path> = Set(),
}

// `refused` has conflicts from an earlier try, whose places the site keeps. What they name is
// dropped, unless it's `staying`.
pub fn Pair.rename(
  edit self,
  renaming: Renaming,
  doubts: Doubts,
  decisions: Decisions,
  refused: [Raised] = [],
  staying: Set<Path> = Set(),
) {
  proved require every one in refused { decisions.get(one.id) is not some(:take_standard) }
  claim (old @raised).is_prefix_of(@raised)
  claim if renames_nothing(renaming) and refused.is_empty() { is_unchanged(old self, self) }

  // A value that the client set follows its setting, unless there's a conflict about that.
  claim every place: Path {
    every new_place: Path {
      has_followed(old self, self, renaming, place, new_place, decisions)
    }
  }

  @skipped = []
  @losses = []
  @raised += refused
  dropped = named_by(refused)

  // A setting leaves before the group around it does, and arrives after.
  innermost_first = renaming.paths.sorted_by(rename => -rename.from.size)
  unlifted = staying.intersection(dropped)
  originals = Originals(self, renaming.paths)
  var all_moving = @lift(innermost_first, unlifted)
  spec (bare, unswept) = (self, all_moving)
  (marks_in_place, marks_moving) =
    @rename_fields(renaming.fields, edit all_moving, dropped, decisions)
  spec (emptied, lifted) = (self, all_moving)
  absent = all_moving.filter(moving => moving.is_absent(doubts)).map(moving => moving.rename)
  all_moving.retain(moving => not moving.is_absent(doubts))
  all_moving.sort_by(moving => (moving.rename.to.size, Int(moving.turn())))
  present = Renaming { ..renaming, paths: all_moving.map(moving => moving.rename) }
  @marks = follow_marks(present, @marks, @spared) + marks_in_place
  @losses += @losses_among(refused, all_moving)
  all_moving.retain(moving => not dropped.has(moving.rename.from))
  @land(all_moving, doubts, originals, decisions)
  @marks += marks_moving
  prove every from in dropped { is_left_behind(from, @raised, decisions) }
  prove every place: Path {
    every new_place: Path {
      has_followed(old self, self, renaming, place, new_place, decisions)
    }
  } by {
    still_lifted(
      old self,
      bare,
      emptied,
      renaming.fields,
      innermost_first,
      unlifted,
      unswept,
      lifted,
      place,
    )
    followed(
      old self,
      emptied,
      self,
      renaming,
      innermost_first,
      unlifted,
      lifted,
      place,
      new_place,
      decisions,
    )
  }

  @keep_places_of(refused)
  @skipped += absent.filter(rename => @site.at(rename.to) is not none)
  @skipped += renaming.paths.filter(rename => dropped.has(rename.from) or staying.has(rename.from))
}

// The ids of those of `refused` that drop something of the client's with one of `all_moving`.
fn Pair.losses_among(self, refused: [Raised], all_moving: [Moving]) -> List<Text> {
  if refused.is_empty() { return [] }

  lost: List<Path> =
    all_moving.filter_map(moving => if @would_lose(moving) { moving.rename.from } else { none })
  conflicts.naming(refused, Set.of(lost))
}

fn Pair.would_lose(self, moving: Moving) -> Bool {
  to = moving.rename.to
  costs.loses_own(moving.base, moving.site, @base.at(to), @site.at(to))
}

// The old paths of what `raised` ask about.
pub fn named_by(raised: [Raised]) -> Set<Path> {
  claim every from in result {
    any one in raised { one.conflict.renamed_from.has(from) }
  }

  var named = Set<Path>()
  for one in raised { named.extend(one.conflict.renamed_from) }
  named
}

// Renames the fields of what's still in place, and of what's moving and won't be `dropped`. Returns
// the marks for each of those, since the second only hold once it has landed.
fn Pair.rename_fields(
  edit self,
  fields: Fields,
  edit all_moving: List<Moving>,
  dropped: Set<Path>,
  decisions: Decisions,
) -> (List<Mark>, List<Mark>) {
  claim (old @raised).is_prefix_of(@raised)
  claim if fields.is_empty() {
    is_unchanged(old self, self) and result.0.is_empty() and result.1.is_empty()
  }

  claim every place: Path {
    if is_apart(fields, place) { stays(old self, self, place) }
  }

  claim all_moving.size == (old all_moving).size
    and every i in 0..all_moving.size { is_swept(fields, (old all_moving)[i], all_moving[i]) }

  @spared = Set()
  if fields.is_empty() { return ([], []) }

  var sweep = Sweep {}
  fields.rename(edit @base, edit @site, [], [], decisions, edit sweep)
  in_place = replace(edit sweep.kept, [])
  for edit moving in all_moving {
    if not dropped.has(moving.rename.from) { moving.rename_fields(fields, decisions, edit sweep) }
  }

  @raised += take sweep.raised
  @spared = take sweep.spared
  @losses += take sweep.losses
  (
    in_place.map(place => Mark { place, is_kept: true }),
    sweep.kept.map(place => Mark { place, is_kept: true }),
  )
}

fn Moving.rename_fields(edit self, fields: Fields, decisions: Decisions, edit sweep: Sweep) {
  claim is_swept(fields, old self, self)

  var base = @base else Node.group(Map()), site = @site else Node.group(Map())
  fields.rename(edit base, edit site, @rename.from, @rename.to, decisions, edit sweep)
  if @base is not none { @base = base }
  if @site is not none { @site = site }
}

// There's nothing to move, or nothing that's needed.
fn Moving.is_absent(self, doubts: Doubts) -> Bool {
  (@base is none or doubts.needless.has(@rename.from)) and @site == @base
}

// The order in which those at one depth land. If a decision brings back a deleted list, the items
// that were renamed within it come with it, so they have to be there when it's asked about. A
// deleted item from another list stays deleted, so it mustn't be.
type Turn = deleted_item_in_its_list | ordinary | deleted_item_from_elsewhere

fn Moving.turn(self) -> Turn {
  Rename { from, to } = @rename
  if @site is not none or not @rename.is_item() { return :ordinary }
  stays_in_list = from[..from.size - 1] == to[..to.size - 1]
  if stays_in_list { :deleted_item_in_its_list } else { :deleted_item_from_elsewhere }
}

fn Pair.keep_places_of(edit self, refused: [Raised]) {
  claim loses_nothing(old self, self)
  claim if refused.is_empty() { is_unchanged(old self, self) }

  for one in refused {
    place = one.conflict.path
    if @base.at(place) is none { @make_parents(place) }
    @marks.push(Mark { place, is_kept: true })
  }
}

// Takes `place` out of both sides, unless the client has customized it.
pub fn Pair.drop_plain(edit self, place: [Step]) {
  claim loses_nothing(old self, self)

  if @site.at(place) != @base.at(place) { return }
  _ = @site.detach(place)
  _ = @base.detach(place)
  prove every inner: Path { stays(old self, self, inner) } by {
    if place.is_prefix_of(inner) {
      tree.found_in_parts(old @site, place, inner)
      tree.equal_values(found_at(old @site, place), found_at(old @base, place), inner[place.size..])
    }
  }
}

// A new place's parents are made before it's asked about, so that the decision is about it alone.
fn Pair.make_parents(edit self, place: Path) {
  if @site.at(place) is none { @attach(place, none, none) }
}

// Takes each setting out of its old place, in the order given. What's `staying` only leaves the
// starting version, so that all of it is the client's own.
fn Pair.lift(edit self, renames: [Rename], staying: Set<Path>) -> List<Moving> {
  claim identical(@raised, old @raised)
  claim result.size == renames.size
    and every i in 0..renames.size { result[i].rename == renames[i] }
  claim if renames.is_empty() { is_unchanged(old self, self) }
  claim every place: Path { is_lifted(old self, self, renames, staying, result, place) }

  var lifted = List<Moving>()
  for at, rename in renames {
    // Each value of the client's is either still in place, or in the first setting around it.
    invariant every place: Path {
      is_lifted(old self, self, renames[..at], staying, lifted, place)
    }

    spec (earlier, lifted_earlier) = (self, lifted)
    site = if staying.has(rename.from) { none } else { @site.detach(rename.from) }
    lifted.push(Moving { rename, base: @base.detach(rename.from), site })
    prove every place: Path {
      is_lifted(old self, self, renames[..at + 1], staying, lifted, place)
    } by {
      lift_one(old self, earlier, self, renames[..at], staying, lifted_earlier, lifted[at], place)
    }
  }

  lifted
}

// Puts each setting in its new place, or asks if something of the client's is in the way.
fn Pair.land(
  edit self,
  all_moving: [Moving],
  doubts: Doubts,
  originals: Originals,
  decisions: Decisions,
) {
  claim goes_on(old self, self, decisions)
  claim if all_moving.is_empty() { is_unchanged(old self, self) }
  claim every moving in all_moving { has_landed(self, moving, decisions) }

  var blocked = Map<Path, List<Moving>>()
  for at, moving in all_moving {
    invariant every done in all_moving[..at] {
      has_landed(self, done, decisions) or is_waiting(SpecMap.of(blocked), done)
    }

    spec earlier = self
    to = moving.rename.to
    place = paths.first_around(to, path => blocked.has(path)) else @obstacle(moving)
    if place is some(in_the_way) {
      wait(edit blocked, in_the_way, moving)
    } else if @doubted_place(moving.rename, doubts) is some(doubted) {
      @make_parents(doubted)
      wait(edit blocked, doubted, moving)
    } else {
      @attach(to, moving.base, moving.site)
    }

    prove goes_on(earlier, self, decisions)
    prove has_landed(self, moving, decisions) or is_waiting(SpecMap.of(blocked), moving)
  }

  for place, waiting in blocked {
    invariant every moving in all_moving {
      has_landed(self, moving, decisions) or is_waiting(_rest, moving)
    }

    @ask(place, waiting, originals, decisions)
  }
}

fn wait(edit blocked: Map<Path, List<Moving>>, place: Path, moving: Moving) {
  claim is_waiting(SpecMap.of(blocked), moving)
  claim every other: Moving {
    if is_waiting(SpecMap.of(old blocked), other) { is_waiting(SpecMap.of(blocked), other) }
  }

  blocked.get_or_insert(place, []).push(moving)
}

// The place of a customization that the move would overwrite or undo.
fn Pair.obstacle(self, moving: Moving) -> Path? {
  to = moving.rename.to

  // In the starting version, the move replaces what's at `to` or a parent of the wrong kind.
  replaced = to[..@base.room(to)]
  if @base.at(replaced) is some(was) and @site.at(replaced) is some(own) and own != was {
    return replaced
  }

  if moving.site is none and @site.at(to) is none { return none }
  place = @landing(to)
  if @is_plain_at(place) { none } else { place }
}

fn Pair.doubted_place(self, rename: Rename, doubts: Doubts) -> Path? {
  if @returning_item(rename.to, doubts.deleted_ids) is some(item) { return item }
  if not doubts.items.has(rename.from) { return none }
  paths.first_around(rename.to, place => doubts.deleted.has(place) and @site.at(place) is none)
    else rename.to
}

// An item around `to` that the move would make in the site, and whose id the client has deleted.
// That can't wait for the merge, since by then the site would seem to have had it all along.
fn Pair.returning_item(self, to: [Step], deleted_ids: Set<Step>) -> Path? {
  item = try paths.first_around(to[..to.size - 1], path => {
    deleted_ids.has(path[path.size - 1]) and @site.at(path) is none
  })

  if @is_plain_at(@landing(to)) { item } else { none }
}

pub fn Pair.is_plain_at(self, place: [Step]) -> Bool { @site.at(place) == @base.at(place) }

// The start of `to`, up to its end or the first parent that the site lacks or has something else
// at.
fn Pair.landing(self, to: [Step]) -> Path { to[..@site.room(to)] }

fn Pair.attach(edit self, to: [Step], take base: Node?, take site: Node?) {
  claim identical(@raised, old @raised)
  claim if is_clear(old self, to) or (old site is none and found_at(old @site, to) is none) {
    every place: Path { stays(old self, self, place) }
  }

  claim if is_clear(old self, to) {
    every place: Path {
      if to.is_prefix_of(place) {
        own_value(@base, @site, place) == own_value(old base, old site, place[to.size..])
      }
    }
  }

  // A setting that the client deleted mustn't bring back a parent that they deleted too.
  if @is_plain_at(@landing(to)) { @site.put(to, site, places_items: false) }
  @base.put(to, base, places_items: false)

  prove every place: Path {
    if is_clear(old self, to) or (old site is none and found_at(old @site, to) is none) {
      stays(old self, self, place)
    }
  } by {
    attached_elsewhere(old self, self, to, old base, old site, place)
  }
}

// Raises one conflict for all of the settings that are waiting to move to `place` or into it.
fn Pair.ask(
  edit self,
  blocked_at: [Step],
  waiting: [Moving],
  originals: Originals,
  decisions: Decisions,
) {
  claim goes_on(old self, self, decisions)
  claim every moving in waiting { has_landed(self, moving, decisions) }

  // This is `blocked_at` itself. Asking again shows that giving it up can't replace a parent.
  place = @landing(blocked_at)
  var proposed: Node? = @base.at(place)
  for moving in waiting {
    put_inside(edit proposed, moving.rename.to[place.size..], moving.site)
  }

  conflict = Conflict {
    path: place,
    kind: :rename_blocked,
    base: @base.at(place),
    site: @site.at(place),
    standard: proposed,
    renamed_from: waiting.map(moving => moving.rename.from),
    altered: altered.among(waiting, place, proposed, originals),
  }

  raised = raise(conflict, decisions)
  @raised.push(raised)
  @marks.push(Mark { place, is_kept: not raised.takes_standard() })
  if not raised.takes_standard() {
    @skipped += waiting.map(moving => moving.rename)
    if waiting.any(moving => @would_lose(moving)) { @losses.push(raised.id) }
    return
  }

  // The decision only gives up what's there now. One of the settings may still be in another's way.
  @site.put(place, @base.at(place), places_items: false)
  @base.unplace(place)  // The standard says where a deleted item goes, if it comes back.
  spec cleared = self
  prove goes_on(old self, self, decisions) by {
    prove every other: Path { is_still_settled(old self, self, other, decisions) } by {
      tree.room_for_start(old @site, blocked_at)
      prove is_put(old @site, @site, place, found_at(old @base, place), other)
      prove if place.is_prefix_of(other) { is_overruled(other, @raised, decisions) }
    }
  }

  // The conflict showed every item that they make, so none of those is asked about again.
  // allow(may-not-terminate): nothing is in the first one's way now, so fewer wait each time.
  @land(waiting, Doubts {}, originals, decisions)
  proof goes_on_twice(old self, cleared, self, decisions)
}

fn put_inside(edit parent: Node?, rest: [Step], take setting: Node?) {
  if rest.is_empty() {
    parent = setting
  } else {
    var filled = parent.take() else :group(Map())
    filled.put(rest, setting)
    parent = filled
  }
}

// The new paths of the items whose renames weren't made.
pub fn Pair.kept_items(self) -> List<Path> {
  @marks.filter(mark => mark.is_kept and paths.is_item(mark.place)).map(mark => mark.place)
}

pub spec fn is_old_or_standard(before: Node, after: Node, standard: Node, steps: [Step]) -> Bool {
  value = value_at(after, steps)
  value is none or value == value_at(before, steps) or value == value_at(standard, steps)
}

// Has the merge see no change by the standard at the places that the site keeps, so that one
// decision settles each of them.
pub fn Pair.settle_kept(edit self, standard: Node) {
  claim identical(@site, old @site) and identical(@raised, old @raised)
  claim if @marks.is_empty() { identical(@base, old @base) }
  claim every steps: Path { is_old_or_standard(old @base, @base, standard, steps) }

  if @marks.is_empty() { return }

  renamed = copy @base
  for mark in @marks {
    place = mark.place
    settled = if mark.is_kept { standard.at(place) } else { renamed.at(place) }

    // Making parents for nothing could wipe out a setting that the client deleted.
    if settled is some(node) {
      @base.put(place, node, places_items: false)
    } else {
      _ = @base.detach(place)
    }

    prove every steps: Path { is_old_or_standard(old @base, @base, standard, steps) } by {
      if place.is_prefix_of(steps) { tree.found_in_parts(standard, place, steps) }
    }
  }
}
