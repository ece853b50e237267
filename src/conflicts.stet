// Conflicts, and the decisions that settle them.
import codec
import error
import format
import json { Json, RawJson }
import sha256
import sorted { SortedMap }
import ./paths { Path, Step }
import ./tree { Node }
import ./tree_json

pub type Kind =
  | both_changed
  | both_added
  | client_deleted  // The client deleted it, and the standard changed it.
  | standard_removed  // The client changed or moved it, and the standard removed it.
  | item_returns  // The standard adds an item with the id of one that the client deleted.
  | setting_returns  // The standard adds a setting that the client deleted, or renames one to it.
  | both_reordered  // The three sides are lists of ids, without those that were added.
  | rename_blocked  // The client customized where a setting moves to. `standard` is after the move.

// What the starting version, the site and the new standard each have at `path`.
// `altered` has the client's settings among `renamed_from` that `standard` doesn't show as they
// are.
pub data Conflict {
  path: Path,
  kind: Kind,
  base: Node?,
  site: Node?,
  standard: Node?,
  renamed_from: List<Path> = [],
  altered: List<(Path, Node)> = [],
}

pub type Choice = keep_site | take_standard

// Choices by their conflict's id.
pub type Decisions = Map<Text, Choice>

// The id depends on all of the conflict and on nothing else. So identical conflicts share one
// decision, and a decision never applies to a value that nobody saw.
pub fn Conflict.id(self) -> Text {
  sides = [@base, @site, @standard].map(side => side.map(node => tree_json.text(node)) else "")
  sources = @renamed_from.map(path => paths.format(path))
  var whole = json.encode((paths.format(@path), @kind.name, sides, sources))
  for (from, node) in @altered {
    whole += json.encode((paths.format(from), tree_json.text(node)))
  }

  codec.hex(sha256.sha256(whole)[..16])
}

// A conflict that a merge came across. Its `choice` is a decision, or comes from `client_owned`.
pub data Raised { conflict: Conflict, id: Text, choice: Choice? }

pub fn raise(take conflict: Conflict, decisions: Decisions) -> Raised {
  id = conflict.id()
  Raised { conflict, choice: decisions.get(id), id }
}

// An undecided conflict leaves the site as it is.
pub fn Raised.takes_standard(self) -> Bool { @choice is some(:take_standard) }

// The ids of those of `raised` that block a rename from any of `sources`.
pub fn naming(raised: [Raised], sources: Set<Path>) -> List<Text> {
  raised.filter_map(one => {
    if one.conflict.renamed_from.any(from => sources.has(from)) { one.id } else { none }
  })
}

// The old paths of what was decided to move.
pub fn taken_sources(raised: [Raised]) -> List<Path> {
  raised.flat_map(one => if one.takes_standard() { one.conflict.renamed_from } else { [] })
}

// Someone decided for the standard in a conflict at `place`, or at something around it.
pub spec fn is_overruled(place: [Step], raised: [Raised], decisions: Decisions) -> Bool {
  any one in raised {
    decisions.get(one.id) is some(:take_standard)
      and one.conflict.kind is not :both_reordered
      and one.conflict.path.is_prefix_of(place)
  }
}

// A side that has nothing at the path is left out, which tells it from a null.
pub data ConflictView is Json {
  id: Text,
  path: Text,
  kind: Kind,
  renamed_from: List<Text>?,
  altered: Map<Text, RawJson>?,
  base: RawJson?,
  site: RawJson?,
  standard: RawJson?,
  choice: Choice?,
}

pub fn Raised.view(self) -> ConflictView {
  Conflict { path, kind, base, site, standard, renamed_from, altered } = @conflict
  originals = Map.of(altered, ((from, node)) => (paths.format(from), tree_json.raw(node)))
  ConflictView {
    id: @id,
    path: paths.format(path),
    kind,
    renamed_from: if renamed_from.is_empty() {
      none
    } else {
      renamed_from.map(from => paths.format(from))
    },
    altered: if originals.is_empty() { none } else { originals },
    base: base.map(node => tree_json.raw(node, path)),
    site: site.map(node => tree_json.raw(node, path)),
    standard: standard.map(node => tree_json.raw(node, path)),
    choice: @choice,
  }
}

// One conflict, and the sites that have it.
pub data Group is Json {
  conflict: format.Flat<ConflictView>,
  sites: List<Text> = [],
  decided_by: Text? = none,
}

fn Group.bytes(self) -> Size { json.encode(@conflict.value).size }

pub type PageSize = Int where 1 <= it <= 1_000

const max_page_bytes = 16 << 20

// The first groups whose keys are `from` or later, in the order of their paths. `next` is the key
// of the first one that didn't fit.
pub type Page {
  from: Text,
  limit: PageSize,
  by_key: SortedMap<Text, Group> = SortedMap(),
  bytes: Int = 0,
  pub readonly next: Text? = none,
}
  claim @bytes <= max_page_bytes or @by_key.size <= 1

pub fn Page.new(limit: PageSize, from: Str = "") -> Page { Page { from, limit } }

pub fn Page.add(edit self, raised: Raised, site: Str) {
  key = "{paths.format(raised.conflict.path)} {raised.id}"
  if key < @from or (@next is some(end) and key >= end) { return }

  if not @by_key.has(key) {
    new = Group { conflict: format.Flat(raised.view()) }
    @bytes += new.bytes()
    _ = @by_key.put(key, new)
  }

  edit group = @by_key.get(key) else panic("the group was just added")
  group.sites.push_unique(site)

  // What's settled for one site may be open for another, and then the group needs a decision.
  if raised.choice is none and group.conflict.value.choice is not none {
    @bytes -= group.bytes()
    group.conflict = format.Flat(raised.view())
    @bytes += group.bytes()
  }

  while @by_key.size > @limit or (@bytes > max_page_bytes and @by_key.size > 1) {
    last = @by_key.pop_last() else panic("the page has a group")
    @bytes -= last.value.bytes()
    @next = last.key
  }
}

pub fn Page.groups(self) -> List<Group> { @by_key.values() }

pub fn unknown(id: Str) -> error.Error {
  error.with_field(
    error.conflict("no site has this conflict", code: "no_conflict"),
    "decisions.{id}",
  )
}
