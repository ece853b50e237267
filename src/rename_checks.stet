// Reads the renames of a submitted standard, and refuses any that don't lead to it from the
// previous one.
import error
import json { Json }
import ./field_renames { FieldRename, Fields }
import ./paths { Path, Step }
import ./renames { Rename }
import ./tree { Node }

// A rename as it's sent. With `within`, it's of a field of every item, and the others are names.
pub data Written { within: Text? = none, from: Text, to: Text }

pub Written is Json { within as "in" }

// Reads the renames of paths, and fails with 400 unless they lead from `previous` to `next`.
pub fn read_paths(written: [Written], previous: Node, next: Node) -> List<Rename> {
  claim if succeeds { renames.is_one_to_one(result) }

  var found = List<Rename>(), sources = Set<Path>(), targets = Set<Path>()
  for at, sent in written {
    invariant every rename in found { sources.has(rename.from) and targets.has(rename.to) }

    if sent.within is not none { continue }
    from = path_in(previous, sent.from)
      else fail invalid("renames[{at}].from", "isn't a setting or item of the previous standard")
    to = path_in(next, sent.to)
      else fail invalid("renames[{at}].to", "isn't a setting or item of the new standard")
    if paths.is_item(from) != paths.is_item(to) {
      fail invalid("renames[{at}].to", "must be an item if `from` is, and otherwise a setting")
    }

    if sources.has(from) { fail invalid("renames[{at}].from", "is renamed twice") }
    if targets.has(to) {
      fail invalid("renames[{at}].to", "is the new name of two settings or items")
    }

    sources.add(from)
    targets.add(to)
    found.push(Rename { from, to })
  }

  found
}

pub fn path_in(standard: Node, text: Str) -> Path? {
  path = try paths.parse(text)
  if standard.at(path) is not none { path } else { none }
}

// Reads the renames of fields, by their positions in `written`. Fails with 400 unless each leads
// from `previous` to `next` in some item, given the version's `others`.
pub fn read_fields(
  written: [Written],
  others: [Rename],
  previous: Node,
  next: Node,
) -> Map<Int, FieldRename> {
  var found = Map<Int, FieldRename>(), sources = Taken {}, targets = Taken {}
  for at, sent in written {
    within = collection_in(previous, sent.within else continue)
      else fail invalid("renames[{at}].in", "isn't a group or list of the previous standard")
    if sent.from == "id" { fail invalid("renames[{at}].from", "can't be `id`") }
    if sent.to == "id" { fail invalid("renames[{at}].to", "can't be `id`") }
    if sent.to == sent.from { fail invalid("renames[{at}].to", "is the same as `from`") }
    if not sources.add(sent.from, within) {
      fail invalid("renames[{at}].from", "is renamed twice in some items")
    }

    if not targets.add(sent.to, within) {
      fail invalid("renames[{at}].to", "is the new name of two fields in some items")
    }

    found[at] = FieldRename { within, from: :setting(sent.from), to: :setting(sent.to) }
  }

  if found.is_empty() { return found }

  var arrives = Map<(Path, Step), Bool>()
  new_paths = Map.of(others, rename => (rename.from, rename.to))
  survey(Fields(found.values()), previous, [], [], new_paths, next, edit arrives)
  for at, rename in found {
    has_arrived = arrives.get((rename.within, rename.from))
      else fail invalid("renames[{at}].from", "isn't a field of any item in `in`")
    if not has_arrived {
      fail invalid("renames[{at}].to", "isn't a field of any of those items in the new standard")
    }
  }

  found
}

fn collection_in(standard: Node, text: Str) -> Path? {
  path = try paths.parse(text)
  if paths.is_item(path) or standard.at(path) is none | some(:value(_)) { none } else { path }
}

// The names that are in use, with the places that each reaches, and those around them.
type Taken { reached: Set<(Text, Path)> = Set(), around: Set<(Text, Path)> = Set() }

// Returns false if `name` is already in use in some of `within`.
fn Taken.add(edit self, name: Text, within: Path) -> Bool {
  if @around.has((name, within)) { return false }
  for size in 1..=within.size {
    if @reached.has((name, copy within[..size])) { return false }
    @around.add((name, copy within[..size]))
  }

  @reached.add((name, within))
  true
}

// Records each rename that reaches a field in `node`, and whether `next` has any of those fields.
fn survey(
  fields: Fields,
  node: Node,
  place: [Step],
  new_place: [Step],
  new_paths: Map<Path, Path>,
  next: Node,
  edit arrives: Map<(Path, Step), Bool>,
) {
  (:group(children) | :list(children, _)) = node else return
  for step, child in children {
    new_step = fields.new_name(place, new_place, step) else step
    if fields.within_of(place, step) is some(within) {
      edit has_arrived = arrives.get_or_insert((within, step), false)
      if next.at(new_place + [new_step]) is not none { has_arrived = true }
    }

    inner = place + [step]
    new_inner = new_paths.get(inner) else (new_place + [new_step])

    // allow(may-not-terminate): each call is one level further down.
    survey(fields, child, inner, new_inner, new_paths, next, edit arrives)
  }
}

fn invalid(field: Str, take reason: error.Sentence) -> error.Error {
  error.with_field(error.bad_request(reason, code: "bad_rename"), field)
}
