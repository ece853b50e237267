// Draws standards that reorganize their menus, and a site that its client has customized.
//
// Every item has a `tag` that nobody edits, and no value is written twice. So a test can tell where
// an item or a value has gone without following any rename.
import random
import ../conflicts { Decisions }
import ../contents { Content }
import ../field_renames { FieldRename, Fields }
import ../paths { Path, Step }
import ../renames { Rename, Renaming }
import ../samples { all_paths, config, path }
import ../tree { Node }
import ../upgrades { Outcome }
import ./histories
import ./trails { Wave }

pub const tag = Step.setting("tag")

// There are few, so that edits and renames often meet.
const ids: List<Text> = ["a", "b", "c", "d", "e", "f"]
const lists: List<Text> = ["g.m", "g.n", "f", "h"]
const names: List<(Text, Text)> = [("u", "v"), ("v", "u"), ("sub", "kids"), ("kids", "sub")]

// `renamings` lead from each of `standards` to the next, and each has one of `fields`, or none.
pub data Story {
  standards: List<Node>,
  renamings: List<Renaming>,
  fields: List<FieldRename?>,
  site: Content,
}

pub fn Story.base(self) -> Node { @standards[0] }

pub fn Story.latest(self) -> Node { @standards[@renamings.size] }

pub fn Story.upgraded(self, decisions: Decisions = Map()) -> Outcome {
  upgrades.upgrade(@base(), @site, @renamings, @latest(), decisions)
}

// Each of `stories` as a wave, with a random decision for each conflict.
pub fn waves(seed: Int, stories: [Story]) -> List<Wave> {
  var rng = random.new(seed)
  stories.map(story => Wave {
    base: story.base(),
    before: story.site,
    renamings: story.renamings,
    standard: story.latest(),
    outcome: histories.decided(edit rng, decisions => story.upgraded(decisions)),
  })
}

// The paths of the items in `node`, by their tags.
pub fn tagged(node: Node) -> Map<Text, List<Path>> {
  var found = Map<Text, List<Path>>()
  for place in all_paths(node) {
    if node.at(place + [tag]) is some(:value(value)) { found.get_or_insert(value, []).push(place) }
  }

  found
}

type Author { rng: random.Rng, reuses_paths: Bool = false, last_value: Int = 0 }

pub fn draw(seed: Int) -> List<Story> {
  List.filled_by(40, index => {
    var author = Author { rng: random.stream(seed, index) }
    author.story()
  })
}

// As `draw`, where a standard often has a new item or field at a path that it renames.
pub fn draw_reusing(seed: Int) -> List<Story> {
  List.filled_by(20, index => {
    var author = Author { rng: random.stream(seed, 80 + index), reuses_paths: true }
    author.story()
  })
}

fn Author.reuse(edit self, edit node: Node, renaming: Renaming, field: FieldRename?) {
  for rename in renaming.paths {
    if @rng.chance(0.4) or node.at(rename.from) is not none { continue }
    if not rename.is_item() {
      node.put(rename.from + [Step.item(@pick(ids)), tag], @new_value())
    } else if node.at(rename.from[..rename.from.size - 1]) is not none {
      for name in [tag, :setting("label")] { node.put(rename.from + [name], @new_value()) }
    }
  }

  FieldRename { within, from, .. } = field else return
  if from.label() is "sub" | "kids" { return }
  for item in all_paths(node).filter(place => paths.is_item(place) and place.starts_with(within)) {
    if @rng.chance(0.5) and node.at(item + [from]) is none { node.put(item + [from], @new_value()) }
  }
}

// As `draw`, where the client also has things of their own at many of the places that renames lead
// to, so that one blocked rename meets another.
pub fn draw_crowded(seed: Int) -> List<Story> {
  List.filled_by(40, index => {
    var author = Author { rng: random.stream(seed, 40 + index) }, story = author.story()
    var edited = copy story.site.config
    for at, renaming in story.renamings { author.crowd(edit edited, renaming, story.fields[at]) }
    story.site = story.site.edited(edited)
    story
  })
}

fn Author.crowd(edit self, edit node: Node, renaming: Renaming, field: FieldRename?) {
  for rename in renaming.paths {
    if rename.to.size > 3 or node.at(rename.to) is not none or @rng.chance(0.5) { continue }
    item = if rename.is_item() { rename.to } else { rename.to + [Step.item("own")] }
    if not paths.is_item(item) or paths.is_item(item[..item.size - 1]) { continue }
    node.put(item + [tag], @new_value())
  }

  FieldRename { from, to, .. } = field else return
  if from.label() is "sub" | "kids" { return }
  for item in all_paths(node).filter(place => paths.is_item(place)) {
    for name in [from, to] {
      if @rng.chance(0.4) { node.put(item + [name], @new_value()) }
    }
  }
}

fn Author.story(edit self) -> Story {
  var base = config(`{"f":[],"g":{"m":[],"n":[]}}`)
  for _ in 0..8 { @add_item(edit base) }
  var story = Story { standards: [base], renamings: [], fields: [], site: Content { config: base } }
  for _ in 0..@rng.between(1, 3) { @submit(edit story) }
  for _ in 0..@rng.between(1, 5) {
    var edited = copy story.site.config
    if @rng.chance(0.2) {
      move_ahead(edit edited, story.renamings[0])
    } else {
      @change(edit edited)
    }

    story.site = story.site.edited(edited)
  }

  story
}

fn Author.new_value(edit self) -> Node {
  @last_value += 1
  :value("{@last_value}")
}

fn Author.pick(edit self, texts: [Text]) -> Text { texts[@rng.below(texts.size)] }

fn Author.any_item(edit self, node: Node) -> Path? {
  @rng.choice(all_paths(node).filter(place => paths.is_item(place)))
}

// A path that has no item yet, in a list that may be new.
fn Author.free_place(edit self, node: Node) -> Path? {
  list = if @rng.chance(0.25) and @any_item(node) is some(item) {
    item + path(if node.at(item + path("kids")) is none { "sub" } else { "kids" })
  } else {
    path(@pick(lists))
  }

  place = list + [Step.item(@pick(ids))]
  if node.at(place) is none { place } else { none }
}

fn Author.insert(edit self, edit node: Node, place: Path, take item: Node?) {
  node.put(place, item)
  list = place[..place.size - 1]
  var order = node.at(list)?.steps() else panic("the list was just made")
  order.insert(@rng.below(order.size), order.pop() else panic("it has the item"))
  node.reorder(list, order)
}

// A standard's new item has a new id, since at an old one's path it would be that item, retagged.
fn Author.add_item(edit self, edit node: Node, has_new_id: Bool = false) {
  var place = @free_place(node) else return
  if has_new_id { place[place.size - 1] = :item("new{@last_value}") }
  var item = config(`{}`)
  for field in [tag, :setting("label"), :setting(@pick(["u", "u", "v"]))] {
    item.put([field], @new_value())
  }

  @insert(edit node, place, item)
}

fn Author.change(edit self, edit node: Node, is_standard: Bool = false) {
  item = @any_item(node) else return
  field = item + path(@pick(["label", "u", "v"]))
  match @rng.below(12) {
    0..=1 => _ = node.detach(item)
    2..=3 => @insert(edit node, item, node.detach(item))
    4..=6 => @add_item(edit node, has_new_id: is_standard)
    7 => _ = node.detach(field)
    8 => _ = node.detach(item[..item.size - 1])
    else => node.put(field, @new_value())
  }
}

// Makes the first of the standard's moves that it can, as a client might have.
fn move_ahead(edit node: Node, renaming: Renaming) {
  for Rename { from, to } in renaming.paths {
    list = to[..to.size - 1]
    is_in_place =
      list.size <= 2 and renaming.follow([list]) == [list] and renaming.follow([to]) == [to]
    if paths.is_item(from)
        and is_in_place
        and renaming.inverse().follow([list]) == [list]
        and node.at(from) is not none
        and node.at(to) is none {
      return node.put(to, node.detach(from))
    }
  }
}

fn Author.submit(edit self, edit story: Story) {
  previous = story.latest()
  var next = copy previous, renaming = Renaming {}, field: FieldRename? = none
  if @rng.chance(0.6) {
    (from, to) = names[@rng.below(names.size)]
    rename = FieldRename { within: path("g"), from: :setting(from), to: :setting(to) }
    field = rename
    renaming.fields = Fields([rename])
    for place in all_paths(previous).reversed() {
      if place.starts_with(rename.within) and place.last() == rename.from {
        next.put(place[..place.size - 1] + [rename.to], next.detach(place))
      }
    }
  }

  (from, to) = (path(@pick(lists)), path(@pick(lists)))
  if next.at(from) is not none and next.at(to) is none {
    next.put(to, next.detach(from))
    renaming.paths.push(Rename { from, to })
  }

  for _ in 0..@rng.below(5) { @move_item(edit next) }
  for _ in 0..@rng.below(3) { @change(edit next, is_standard: true) }
  renaming.paths.retain(rename => next.at(rename.to) is not none)

  // Each item that's somewhere else than the renames so far would take it gets one of its own.
  now = tagged(next)
  for value, places in tagged(previous) {
    new_places = now.get(value) else continue
    if renaming.follow(places) != new_places {
      renaming.paths.push(Rename { from: places[0], to: new_places[0] })
    }
  }

  if @reuses_paths { @reuse(edit next, renaming, field) }
  story.standards.push(next)
  story.renamings.push(renaming)
  story.fields.push(field)
}

fn Author.move_item(edit self, edit node: Node) {
  from = @any_item(node) else return
  list = from[..from.size - 1]
  order = node.at(list)?.steps() else panic("an item has a list")
  item = node.detach(from)
  id = Step.item(@pick(ids))
  if @rng.chance(0.5) and node.at(list + [id]) is none {
    node.put(list + [id], item)
    node.reorder(list, order.map(other => if other == from.last() { id } else { other }))
  } else {
    @insert(edit node, @free_place(node) else from, item)
  }
}
