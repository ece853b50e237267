// Renames mustn't change the order that a drawn list would otherwise get.
import random
import ../conflicts { Choice, Raised }
import ../contents { Content }
import ../paths { Step }
import ../renames { Rename, Renaming }
import ../samples { config, decide_all, menu, path, renamed, summary, upgraded }
import ../tree { Node }
import ../tree_json
import ../upgrades
import ./small_upgrades { Versions }

type Id = a | b | c | d | e

fn list_of(ids: [Id], field: Str) -> Node {
  var node = config(menu(""))
  for id in ids { node.put(path("m[{id}].{field}"), :value("1")) }
  node
}

test "renames into a list's items change neither its order nor the conflicts over that" (
  drawn: [List<Id>; 3],
) {
  var base = list_of(drawn[0], "old"), site = list_of(drawn[1], "own")
  var standard = list_of(drawn[2], "new"), renaming = List<Rename>()
  for id in Set.of(drawn[2]) {
    // A rename into an item that the client deleted is blocked, which is another matter.
    if drawn[0].has(id) and not drawn[1].has(id) { continue }
    rename = Rename { from: path("{id}"), to: path("m[{id}].moved") }
    base.put(rename.from, :value("1"))
    site.put(rename.from, :value("1"))
    standard.put(rename.to, :value("1"))
    renaming.push(rename)
  }

  // A later version renames the list.
  standard.put(path("n"), standard.detach(path("m")))
  orders = [renaming, []].map(first => {
    outcome = upgrades.upgrade(
      base,
      Content { config: site },
      [Renaming { paths: first }, renamed("m>n")],
      standard,
      Map(),
    )
    (outcome.content.config.at(path("n"))?.steps(), outcome.raised.map(raised => raised.id))
  })

  expect orders[0] == orders[1]
}

// Lists of bare items, so that a rename can be all that sets two of them apart. The standard
// renames a setting into some of its items, which the client may have deleted or given that field.
fn draw_bare_lists(edit rng: random.Rng) -> Versions {
  ids = List.filled_by(3, _ => rng.sample(["a", "b", "c", "d"], rng.below(5)))
  configs = ids.map(order => config(menu(order.join(" "))))
  var base = configs[0], site = configs[1], standard = configs[2], renaming = List<Rename>()
  for id in ids[2] {
    if rng.chance(0.5) { continue }
    rename = Rename { from: path(id), to: path("m[{id}].moved") }
    base.put(rename.from, :value("1"))
    site.put(rename.from, :value("1"))
    standard.put(rename.to, :value("1"))
    if ids[1].has(id) and rng.chance(0.3) { site.put(rename.to, :value("2")) }
    renaming.push(rename)
  }

  Versions { base, site: Content { config: base }.edited(site), renaming, standard }
}

// The order of `m`, and the conflicts over that, if every conflict is given `choice`.
fn order_of(versions: Versions, choice: Choice) -> (List<Step>?, List<Raised>) {
  outcome = versions.upgraded(decide_all(versions.upgraded().raised, choice))
  expect outcome.open_conflicts() == 0
  reordered = outcome.raised.filter(raised => raised.conflict.kind is :both_reordered)
  (outcome.content.config.at(path("m"))?.steps(), reordered)
}

test "however they're decided, renames into bare items don't change their order" (seed: Int) {
  var rng = random.new(seed)
  for _ in 0..50 {
    versions = draw_bare_lists(edit rng)
    for choice in Choice.all {
      expect order_of(versions, choice) == order_of(Versions { ..versions, renaming: [] }, choice)
    }
  }
}

test "new ids change neither a list's order nor what's asked" (seed: Int, choice: Choice) {
  var rng = random.new(seed)
  for _ in 0..50 {
    ids = List.filled_by(3, _ => rng.sample(["p", "q", "r", "s"], rng.below(5)))
    configs = ids.map(order => menu(order.join(" ")))
    same = upgraded(configs[0], configs[1], [], configs[2], choice)
    var standard = configs[2], expected = tree_json.text(same.content.config), renames = ""
    for id in ids[0] {
      if not ids[2].has(id) or rng.chance(0.5) { continue }
      (standard, expected) = (standard.replace(id, "{id}2"), expected.replace(id, "{id}2"))
      renames += " m[{id}]>m[{id}2]"
    }

    outcome = upgraded(configs[0], configs[1], [renames], standard, choice)
    expect outcome.content.config == config(expected)
    expect Set.of(outcome.raised.map(one => summary([one])))
      == Set.of(same.raised.map(one => summary([one])))
  }
}
