// Upgrades by one version, from a few edits and renames that Stet generates and can shrink.
import ../conflicts { Choice, Decisions }
import ../contents { Content }
import ../paths
import ../renames { Rename, Renaming }
import ../reversals
import ../samples { config, decide_all, path }
import ../tree { Node }
import ../tree_json
import ../upgrades { Outcome }
import ./trails { is_within, new_place }

// There are few, so that edits and renames often meet.
const places: List<Text> = [
  "a", "b", "g", "g.a", "g.b", "h", "h.a", "m", "m[x].a", "m[y].a", "m[z].b", "m[x].sub[y].a",
  "n[x].a",
]

type Place = Int where 0 <= it < 13
type Value = Int where 0 <= it <= 2
type Edit = set(Place, Value) | remove(Place) | remove_parent(Place) | move_last(Place)

fn with_edits(start: Node, edits: [Edit]) -> Node {
  var node = copy start
  for change in edits {
    (:set(at, _) | :remove(at) | :remove_parent(at) | :move_last(at)) = change
    place = path(places[at])
    parent = place[..max(place.size - 1, 1)]
    match change {
      :set(_, value) => node.put(place, :value("{value}"))
      :remove(_) => _ = node.detach(place)
      :remove_parent(_) => _ = node.detach(parent)
      :move_last(_) => if node.detach(parent) is some(moved) { node.put(parent, moved) }
    }
  }

  node
}

data World {
  base: List<Edit>,
  site: List<Edit>,
  renames: List<(Place, Place)>,
  standard: List<Edit>,
}

pub data Versions { base: Node, site: Content, renaming: List<Rename>, standard: Node }

fn World.versions(self) -> Versions {
  start =
    config(`{"a":0,"g":{"a":0,"b":0},"m":[{"id":"x","a":0},{"id":"y","a":0},{"id":"z","b":0}]}`)
  base = with_edits(start, @base)
  var renaming = List<Rename>(), standard = copy base
  for (from, to) in @renames {
    rename = Rename { from: path(places[from]), to: path(places[to]) }
    is_new = renaming.all(other => other.from != rename.from and other.to != rename.to)
    if is_new and standard.detach(rename.from) is some(moved) {
      standard.put(rename.to, moved)
      renaming.push(rename)
    }
  }

  standard = with_edits(standard, @standard)
  renaming.retain(rename => base.at(rename.from) is not none and standard.at(rename.to) is not none)
  site = Content { config: base }.edited(with_edits(base, @site))
  Versions { base, site, renaming, standard }
}

pub fn Versions.upgraded(self, decisions: Decisions = Map()) -> Outcome {
  upgrades.upgrade(@base, @site, [Renaming { paths: @renaming }], @standard, decisions)
}

test "a site with no customizations becomes the new standard" (world: World) {
  versions = World { ..world, site: [] }.versions()
  outcome = versions.upgraded()
  expect outcome.content.config == versions.standard and outcome.raised.is_empty()
}

test "a site with just a setting of its own becomes the new standard, plus that" (world: World) {
  var versions = World { ..world, site: [] }.versions(), expected = copy versions.standard
  versions.site.config.put(path("own"), :value("1"))
  expected.put(path("own"), :value("1"))
  outcome = versions.upgraded()
  expect outcome.content.config == expected and outcome.raised.is_empty()
}

test "every customized value is under its new name, unless its rename is in conflict" (
  world: World,
) {
  versions = world.versions()
  outcome = versions.upgraded()
  for place in places.map(text => path(text)) {
    custom = versions.site.config.at(place)
    if custom is not some(:value(_)) or custom == versions.base.at(place) { continue }
    is_blocked = outcome.raised.any(raised => {
      raised.conflict.renamed_from.any(from => is_within(place, from))
    })

    expect is_blocked or outcome.content.config.at(new_place(versions.renaming, place)) == custom
  }
}

test "no deleted item is back while nothing is decided" (world: World) {
  versions = world.versions()
  outcome = versions.upgraded()
  for place in versions.site.deleted.filter(deleted => paths.is_item(deleted)) {
    expect outcome.content.config.at(new_place(versions.renaming, place)) is none
  }
}

test "however it's decided, an upgrade is well formed and can be undone exactly" (
  world: World,
  choice: Choice,
) {
  versions = world.versions()
  wave = versions.upgraded(decide_all(versions.upgraded().raised, choice))
  after = wave.content
  expect tree_json.read_saved(tree_json.text(after.config)) == after.config

  undone = reversals.undo(versions.site, after, after, wave.legs, Map())
  expect undone.content == versions.site and undone.raised.is_empty()

  var edited = copy after, expected = copy versions.site
  edited.config.put(path("own"), :value("1"))
  expected.config.put(path("own"), :value("1"))
  expect reversals.undo(versions.site, after, edited, wave.legs, Map()).content == expected
}
