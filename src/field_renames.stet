// Renames of a field of every item. They're made in one walk of the site, since a list of the paths
// of all its items might not fit in memory.
import codec
import sha256
import ./conflicts { Conflict, Decisions, raise, Raised }
import ./costs
import ./paths { Path, Step }
import ./renames { Rename }
import ./tree { Children, Node, value_at }

part field_renames_proofs

// `within` is a group or a list of the previous standard.
pub data FieldRename { within: Path, from: Step, to: Step }

// A field's other name, by its name and then by the rename's `within`.
type Names = Map<Step, Map<Path, Step>>

// The fields that keep their old names, since a reversal left something else under those. They're
// those of the `digests` that are within one of the `places`.
pub data Exemptions { places: Set<Path> = Set(), digests: Set<Text> = Set() }

pub fn Exemptions.union(self, other: Exemptions) -> Exemptions {
  Exemptions { places: @places.union(other.places), digests: @digests.union(other.digests) }
}

// One version's field renames. Whichever way they go, an item's path in the older standard says
// whether they reach it. `origins` has that path for the items that the client had moved already.
// `spared` has the digests of the fields that aren't renamed back, since they never were renamed.
pub type Fields {
  new_names: Names = Map(),
  old_names: Names = Map(),
  is_backward: Bool = false,
  origins: Map<Path, Path> = Map(),
  spared: Set<Text> = Set(),
  exempt: Exemptions = Exemptions {},
}

pub fn Fields.new(all: [FieldRename] = []) -> Fields {
  var fields = Fields {}
  for FieldRename { within, from, to } in all {
    fields.new_names.get_or_insert(from, Map())[within] = to
    fields.old_names.get_or_insert(to, Map())[within] = from
  }

  fields
}

pub fn Fields.is_empty(self) -> Bool { @new_names.is_empty() }

pub fn Fields.inverse(self) -> Fields {
  Fields { ..self, new_names: @old_names, old_names: @new_names, is_backward: not @is_backward }
}

pub fn Fields.starting_from(self, ahead: [Rename]) -> Fields {
  claim every name: Step { is_named(result, name) == is_named(self, name) }

  if @is_backward { return self }
  Fields { ..self, origins: Map.of(ahead, move => (move.to, move.from)) }
}

// Only the inverse of a wave's renames has to leave these out, and not the inverse of a reversal's.
pub fn Fields.sparing(take self, spared: Set<Text>) -> Fields {
  if not @is_backward { @spared = spared }
  self
}

pub fn Fields.exempting(self, exempt: Exemptions) -> Fields {
  Fields { ..self, exempt: @exempt.union(exempt) }
}

// The fields in the `kept` places, or around one, that a reversal `spared` or kept from a `blocked`
// rename. Those go by their items' new paths and their old ones, in turn.
pub fn Fields.exemptions_in(self, kept: [Path], spared: Set<Text>, blocked: [Path]) -> Exemptions {
  if kept.is_empty() or spared.is_empty() { return Exemptions {} }

  places = kept.map(place => paths.first_around(place, start => @may_rename(start)) else place)
  var digests = copy spared
  digests.extend(blocked.map(place => digest(place[..place.size - 1], place[place.size - 1])))
  Exemptions { places: Set.of(places), digests }
}

// The digests of the fields in `node` that have an old name, though no rename reaches its `place`.
pub fn Fields.unreached(self, node: read Node?, place: [Step]) -> List<Text> {
  var found = List<Text>()
  if @is_empty() { return found }

  for step in node?.steps() else [] {
    if @new_names.has(step) and @look_up(@new_names, place, place, step) is none {
      found.push(digest(place, step))
    }

    // allow(may-not-terminate): each call is one level further down.
    found += @unreached(node?.child(step), place + [step])
  }

  found
}

fn Fields.is_exempt(self, place: [Step], new_place: [Step], field: Step) -> Bool {
  not @is_backward
    and not @exempt.digests.is_empty()
    and (@exempt.digests.has(digest(new_place, field)) or @exempt.digests.has(digest(place, field)))
    and paths.is_within(place + [field], @exempt.places)
}

// One of the renames is from this name or to it.
pub spec fn is_named(fields: Fields, name: Step) -> Bool {
  any from, by_reach in fields.new_names {
    from == name or any _, to in by_reach { to == name }
  }
}

pub spec fn is_apart(fields: Fields, steps: [Step]) -> Bool {
  every step in steps { not is_named(fields, step) }
}

pub fn Fields.may_rename(self, place: [Step]) -> Bool {
  claim if result { not is_apart(self, place) }

  place.any(step => @new_names.has(step))
}

// The name that `field` is given, if it's renamed, in what goes from `place` to `new_place`.
pub fn Fields.new_name(self, place: [Step], new_place: [Step], field: Step) -> Step? {
  claim if result is some(name) { is_named(self, field) and is_named(self, name) }

  name = try @look_up(@new_names, place, new_place, field)
  if @is_exempt(place, new_place, field) { return none }
  if @is_backward and not @spared.is_empty() and @spared.has(digest(new_place, field)) {
    none
  } else {
    name
  }
}

// The `within` of the rename that reaches `field` in the older standard's `item`, if one does.
pub fn Fields.within_of(self, item: [Step], field: Step) -> Path? {
  @reach(try @new_names.get(field), item, item)
}

fn Fields.look_up(self, names: Names, place: [Step], new_place: [Step], field: Step) -> Step? {
  by_reach = try names.get(field)
  by_reach.get(try @reach(by_reach, place, new_place))
}

// The `within` that the item is in, of those in `by_reach`.
fn Fields.reach(self, by_reach: Map<Path, Step>, place: [Step], new_place: [Step]) -> Path? {
  if not paths.is_item(place) { return none }
  older: [Step] = if @is_backward { new_place } else { place }
  item = if @origins.is_empty() { copy older } else { renames.follow_one(@origins, older) }
  paths.first_around(item, within => by_reach.has(within))
}

// Stands for a field's path, which may be far longer.
fn digest(item: [Step], field: Step) -> Text {
  codec.hex(sha256.sha256(paths.format(item + [field]))[..16])
}

// `place` is in a field that wasn't renamed, because its item has one of the `spared`.
pub fn Fields.gave_way(self, place: [Step], spared: Set<Text>) -> Bool {
  for at, field in place {
    for _, to in @new_names.get(field) else continue {
      if spared.has(digest(place[..at], to)) { return true }
    }
  }

  false
}

// What a walk came across. `kept` has the places that the site keeps from a rename. `spared` has
// the digests of the fields that had a new name already, and are still there. `losses` is as in
// a Pair.
pub data Sweep {
  raised: List<Raised> = [],
  kept: List<Path> = [],
  spared: Set<Text> = Set(),
  losses: List<Text> = [],
}

// Renames the fields in what the two versions have at `from`, which is on its way to `to`.
pub fn Fields.rename(
  self,
  edit base: Node,
  edit site: Node,
  from: [Step],
  to: [Step],
  decisions: Decisions,
  edit sweep: Sweep,
) {
  claim every steps: Path { is_undisturbed(self, old base, base, steps) }
  claim every steps: Path { is_undisturbed(self, old site, site, steps) }

  var place = copy from, new_place = copy to
  @walk(edit base, edit site, edit place, edit new_place, decisions, edit sweep)
}

fn Fields.walk(
  self,
  edit base: Node,
  edit site: Node,
  edit place: Path,
  edit new_place: Path,
  decisions: Decisions,
  edit sweep: Sweep,
) {
  claim every steps: Path { is_undisturbed(self, old base, base, steps) }
  claim every steps: Path { is_undisturbed(self, old site, site, steps) }

  for step in steps_of(base, site) {
    if base.child(step) is none | some(:value(_)) and site.child(step) is none | some(:value(_)) {
      continue
    }

    new_step = @new_name(place, new_place, step) else step
    place.push(step)
    new_place.push(new_step)

    // allow(may-not-terminate): each call is one level further down.
    @walk_child(edit base, edit site, step, edit place, edit new_place, decisions, edit sweep)
    _ = place.pop()
    _ = new_place.pop()
  }

  if paths.is_item(place)
      and edit base is :group(base_fields)
      and edit site is :group(site_fields) {
    @rename_in_item(edit base_fields, edit site_fields, place, new_place, decisions, edit sweep)
  }
}

fn Fields.walk_child(
  self,
  edit base: Node,
  edit site: Node,
  step: Step,
  edit place: Path,
  edit new_place: Path,
  decisions: Decisions,
  edit sweep: Sweep,
) {
  claim every steps: Path { is_undisturbed(self, old base, base, steps) } by {
    undisturbed_in_child(self, old base, base, step, steps)
  }

  claim every steps: Path { is_undisturbed(self, old site, site, steps) } by {
    undisturbed_in_child(self, old site, site, step, steps)
  }

  // An empty group stands in for a side that has nothing here.
  var no_base = Node.group(Map()), no_site = Node.group(Map())
  edit base_child = base.child(step) else no_base
  edit site_child = site.child(step) else no_site
  @walk(edit base_child, edit site_child, edit place, edit new_place, decisions, edit sweep)
}

fn steps_of(base: Node, site: Node) -> List<Step> {
  site.steps() + base.steps().filter(step => site.child(step) is none)
}

// A field that has left its old name in both versions.
data Lifted { from: Step, base: Node?, site: Node? }

fn Fields.rename_in_item(
  self,
  edit base: Children,
  edit site: Children,
  item: [Step],
  new_item: [Step],
  decisions: Decisions,
  edit sweep: Sweep,
) {
  claim keeps_unnamed(self, old base, base)
  claim keeps_unnamed(self, old site, site)

  var lifted = Map<Step, Lifted>(), staying = List<Step>()
  for from in site.keys() + base.keys().filter(name => not site.has(name)) {
    invariant keeps_unnamed(self, old base, base)
    invariant keeps_unnamed(self, old site, site)
    invariant every to, _ in lifted { is_named(self, to) }

    if @new_name(item, new_item, from) is some(to) {
      lifted[to] = Lifted { from, base: base.swap_remove(from), site: site.swap_remove(from) }
    } else if @is_exempt(item, new_item, from)
        and @look_up(@new_names, item, new_item, from) is some(to) {
      // The starting version has another field under that name, so all of this one is the client's.
      _ = base.swap_remove(from)
      staying.push(to)
    } else if @look_up(@old_names, item, new_item, from) is not none {
      staying.push(from)
    }
  }

  for name in staying {
    if not lifted.has(name) { sweep.spared.add(digest(item, name)) }
  }

  for to, field in lifted {
    invariant keeps_unnamed(self, old base, base)
    invariant keeps_unnamed(self, old site, site)

    if site.get(to) != base.get(to) and (site.get(to) is not none or field.site is not none) {
      conflict = Conflict {
        path: new_item + [to],
        kind: :rename_blocked,
        base: base.get(to),
        site: site.get(to),
        standard: field.site,
        renamed_from: [item + [field.from]],
      }

      raised = raise(conflict, decisions)
      sweep.raised.push(raised)
      if not raised.takes_standard() {
        sweep.kept.push(new_item + [to])
        sweep.spared.add(digest(item, to))
        if costs.loses_own(field.base, field.site, base.get(to), site.get(to)) {
          sweep.losses.push(raised.id)
        }

        continue
      }
    }

    set(edit base, to, field.base)
    set(edit site, to, field.site)
  }
}

fn set(edit fields: Children, name: Step, take field: Node?) {
  if field is some(node) { fields[name] = node } else { _ = fields.swap_remove(name) }
}
