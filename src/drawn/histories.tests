// Draws the life of one site: its client edits it, standards are submitted, and waves that may skip
// versions are committed and reversed, with each conflict decided at random.
//
// No value is written twice, so a test can tell where one has gone without following any rename.
import random
import ../client_owned
import ../conflicts { Choice, Decisions }
import ../contents { Content }
import ../paths { Path }
import ../renames { Rename, Renaming }
import ../samples { all_paths, path, value_paths }
import ../tree { Node }
import ../tree_json
import ../upgrades { Outcome }
import ./trails { Wave }

pub data Reversal { wave: Wave, current: Content, outcome: Outcome }

pub type Event = edited(before: Node, after: Node) | committed(Wave) | reversed(Reversal)

// There are few, so that edits and renames often meet.
const places: List<Text> = [
  "a", "b", "g", "g.a", "g.b", "g.m[x].a", "h", "h.a", "h.b", "m", "m[x].a", "m[y].a", "m[z].b",
  "m[x].sub[w].a", "n", "n[x].a", "n[w].b",
]

data Version { config: Node, renaming: List<Rename> }

type History {
  rng: random.Rng,
  reuses_paths: Bool = false,
  last_value: Int = 0,
  versions: List<Version> = [],
  site_version: Int = 0,
  site: Content = Content { config: :group(Map()) },
  waves: List<Wave> = [],
  events: List<Event> = [],
}

// The events of each of many histories.
pub fn draw(seed: Int) -> List<List<Event>> {
  List.filled_by(20, index => {
    var history = History { rng: random.stream(seed, index) }
    history.start()
    for _ in 0..history.rng.between(4, 16) {
      match history.rng.below(7) {
        0..=1 => history.customize()
        2..=3 => history.submit()
        4..=5 => history.commit()
        else => history.reverse_last()
      }
    }

    history.events
  })
}

// Much customized sites that have fallen far behind, so that one version's renames meet another's.
fn draw_late(seed: Int) -> List<List<Event>> {
  List.filled_by(20, index => {
    var history = History { rng: random.stream(seed, 20 + index) }
    history.start()
    for _ in 0..2 { history.customize() }
    for _ in 0..4 { history.submit() }
    history.commit_to(4)
    history.events
  })
}

// Waves whose standards often put something new at a path that they rename.
pub fn reusing_waves(seed: Int) -> List<Wave> {
  List.filled_by(20, index => {
    var history = History { rng: random.stream(seed, 40 + index), reuses_paths: true }
    history.start()
    for _ in 0..history.rng.between(1, 3) { history.submit() }
    history.commit_to(history.versions.size - 1)
    history.waves[0]
  })
}

pub fn draw_all(seed: Int) -> List<List<Event>> { draw(seed) + draw_late(seed) }

pub fn waves(seed: Int) -> List<Wave> {
  draw_all(seed).join([]).filter_map(event => if event is :committed(wave) { wave } else { none })
}

pub fn reversals(seed: Int) -> List<Reversal> {
  draw(seed)
    .join([])
    .filter_map(event => if event is :reversed(reversal) { reversal } else { none })
}

fn History.any_place(edit self) -> Path { path(places[@rng.below(places.size)]) }

fn History.new_value(edit self) -> Node {
  @last_value += 1
  :value("{@last_value}")
}

fn History.start(edit self) {
  for _ in 0..10 { @site.config.put(@any_place(), @new_value()) }
  @versions.push(Version { config: @site.config, renaming: [] })
  @customize()
}

// Sets, empties or removes something, reorders a list, or moves an item to another list.
fn History.change(edit self, edit config: Node) {
  existing = all_paths(config)
  item = @rng.choice(existing.filter(place => place.last() is some(:item(_))))
  match (@rng.below(9), item) {
    (0..=1, some(place)) => _ = config.detach(place)
    (2, some(place)) => config.put(place, config.detach(place))
    (3, some(place)) => _ = @move_item(edit config, place)
    (4, _) => if @rng.choice(existing) is some(place) { _ = config.detach(place) }
    (5, _) => if @rng.choice(value_paths(config).values()) is some(place) {
      config.put(place, @new_value())
    }
    (6, _) => {
      config.put(@any_place(), if @rng.chance(0.5) { Node.group(Map()) } else { :list(Map(), []) })
    }
    else => config.put(@any_place(), @new_value())
  }
}

// Returns its new place.
fn History.move_item(edit self, edit config: Node, item: Path) -> Path {
  place = path(["m", "n", "g.m"][@rng.below(3)]) + item[item.size - 1..]
  var moved = config.detach(item) else panic("the item is there")
  for _, inside in value_paths(moved) { moved.put(inside, @new_value()) }
  config.put(place, moved)
  place
}

fn History.customize(edit self) {
  var config = copy @site.config
  for _ in 0..@rng.between(1, 4) { @change(edit config) }
  @events.push(:edited(before: @site.config, after: config))
  @site = @site.edited(config)
}

fn History.submit(edit self) {
  previous = @versions[@versions.size - 1].config
  settings = all_paths(previous).filter(place => place.last() is some(:setting(_)))
  sources = @rng.sample(settings, @rng.below(4))
  var renaming = sources.map(from => Rename { from, to: @any_place() }), config = copy previous
  renaming = renaming.filter(rename => renaming.count(other => other.to == rename.to) == 1)

  var moving = List<(Path, Node?)>()
  for rename in renaming.sorted_by(rename => -rename.from.size) {
    moving.push((rename.to, config.detach(rename.from)))
  }

  for (to, setting) in moving.sorted_by(((to, _)) => to.size) { config.put(to, setting) }
  for Rename { from, to: _ } in renaming {
    if not @reuses_paths or @rng.chance(0.3) { continue }
    place = from + if @rng.chance(0.5) { path("a") } else { [] }
    if config.at(place[..config.room(place)]) is none { config.put(place, @new_value()) }
  }

  for _ in 0..@rng.below(4) { @change(edit config) }
  renaming.retain(rename => config.at(rename.to) is not none)
  @versions.push(Version { config, renaming })
}

// Deciding one conflict can uncover another, so this goes on until none is open.
pub fn decided(edit rng: random.Rng, merge: fn(Decisions) -> Outcome) -> Outcome {
  var decisions = Decisions()
  loop {
    outcome = merge(decisions)
    if outcome.open_conflicts() == 0 {
      expect tree_json.read_saved(tree_json.text(outcome.content.config)) == outcome.content.config
      return outcome
    }

    for raised in outcome.raised {
      if raised.choice is none { decisions[raised.id] = Choice.all[rng.below(2)] }
    }
  }
}

pub fn every_path() -> Set<Path> {
  Set.of(["a", "b", "f", "g", "h", "m", "n"].map(name => path(name)))
}

// As `decided`, where the clients own every path. The outcome leaves out the conflicts that this
// settles, so that none of them can pass for someone's decision.
pub fn settled(edit rng: random.Rng, merge: fn(Decisions) -> Outcome) -> Outcome {
  decided(edit rng, decisions => {
    var outcome = merge(decisions)
    client_owned.settle(edit outcome, every_path())
    outcome.raised.retain(one => one.choice is none or decisions.has(one.id))
    outcome
  })
}

// Each of `waves`, as it would have gone if the clients owned every path.
pub fn settled_waves(seed: Int) -> List<Wave> {
  var rng = random.new(seed)
  waves(seed).map(wave => {
    Wave { base, before, renamings, standard, .. } = wave
    outcome =
      settled(edit rng, decisions => upgrades.upgrade(base, before, renamings, standard, decisions))
    Wave { ..wave, outcome }
  })
}

fn History.commit(edit self) {
  if @site_version == @versions.size - 1 { @submit() }
  @commit_to(@rng.between(@site_version + 1, @versions.size - 1))
}

fn History.commit_to(edit self, version: Int) {
  (base, before, standard) = (@versions[@site_version].config, @site, @versions[version].config)
  renamings = before.renamings(@versions[@site_version + 1..version + 1].map(next => Renaming {
    paths: next.renaming,
  }))

  outcome =
    decided(edit @rng, decisions => upgrades.upgrade(base, before, renamings, standard, decisions))

  wave = Wave { base, before, renamings, standard, outcome }
  (@site, @site_version) = (outcome.content, version)
  @events.push(:committed(wave))
  @waves.push(wave)
}

fn History.reverse_last(edit self) {
  wave = @waves.pop() else return
  if @rng.chance(0.7) { @customize() }
  current = @site
  outcome = decided(edit @rng, decisions => wave.undone(current, decisions))
  @site = outcome.content
  @site_version -= wave.renamings.size
  @events.push(:reversed(Reversal { wave, current, outcome }))
}
