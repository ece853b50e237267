// Helpers that the tests share.
import json
import ./conflicts { Choice, Decisions, Raised }
import ./contents { Content }
import ./field_renames { FieldRename, Fields }
import ./paths { Path }
import ./renames { Rename, Renaming }
import ./tree { Node }
import ./tree_json
import ./upgrades { Outcome }

pub fn config(source: Str) -> Node { tree_json.read_config(json.parse(source).tree()) }

// A configuration with one list, `m`. "a b=2" is an item a, and an item b whose `n` is 2.
pub fn menu(items: Str) -> Text {
  written = items.words().map(word => {
    (id, n) = word.cut('=')
    `{"id":` + json.quote(id) + (n.map(value => `,"n":` + value) else "") + `}`
  })

  `{"m":[` + written.join(",") + `]}`
}

// Each conflict's kind and path, as in "both_changed m[a].n".
pub fn summary(raised: [Raised]) -> Text {
  raised.map(one => "{one.conflict.kind} {paths.format(one.conflict.path)}").join(", ")
}

// The outcome has the `expected` configuration, and the conflicts that `found` is the summary of.
pub fn gives(outcome: Outcome, expected: Str, found: Str = "") -> Bool {
  outcome.content.config == config(expected) and summary(outcome.raised) == found
}

pub fn decide_all(raised: [Raised], choice: Choice) -> Decisions {
  Map.of(raised, one => (one.id, choice))
}

// Renames, written as in "a>b g.x>y". "m:a>b" renames the field `a` of every item in `m`.
pub fn renamed(written: Str) -> Renaming {
  var all = List<Rename>(), fields = List<FieldRename>()
  for word in written.words() {
    (from, some(to)) = word.cut('>') else panic("a rename has a >")
    if from.cut(':') is (within, some(name)) {
      fields.push(FieldRename { within: path(within), from: :setting(name), to: :setting(to) })
    } else {
      all.push(Rename { from: path(from), to: path(to) })
    }
  }

  Renaming { paths: all, fields: Fields(fields) }
}

pub fn path(text: Str) -> Path { paths.parse(text) else panic("the path is well formed") }

// A site that its client has edited from `standard` into `site`.
pub fn customized(standard: Str, site: Str) -> Content {
  Content { config: config(standard) }.edited(config(site))
}

// `versions` has the renames of each. Every conflict that comes up is given `choice`.
pub fn upgraded(
  base: Str,
  site: Str,
  versions: [Str],
  standard: Str,
  choice: Choice = :keep_site,
) -> Outcome {
  content = customized(base, site)
  renamings = versions.map(written => renamed(written))
  var decisions = Decisions()
  loop {
    outcome = upgrades.upgrade(config(base), content, renamings, config(standard), decisions)
    if outcome.open_conflicts() == 0 { return outcome }
    for id, chosen in decide_all(outcome.raised, choice) { decisions[id] = chosen }
  }
}

// The path of everything inside `node`.
pub fn all_paths(node: Node) -> List<Path> {
  node.steps().flat_map(step => {
    child = node.child(step) else panic("a node has its own steps")
    ([Path()] + all_paths(child)).map(rest => [step] + rest)
  })
}

// The path of each value in `node`, by that value.
pub fn value_paths(node: Node) -> Map<Text, Path> {
  var found = Map<Text, Path>()
  for place in all_paths(node) {
    if node.at(place) is some(:value(value)) { found[value] = place }
  }

  found
}

pub fn values_in(side: Node?) -> List<Text> {
  match side {
    none => []
    some(:value(value)) => [value]
    some(node) => value_paths(node).keys()
  }
}

pub fn holds_value(side: Node?, value: Str) -> Bool {
  side is some(node) and (node == :value(value) or value_paths(node).has(value))
}
