import ./conflicts { Choice }
import ./samples { config, decide_all, menu, path, renamed, summary }
import ./upgrades { Content, Outcome }

// A configuration with the lists `m` and `f`, each written as for `menu`.
fn lists(main: Str, footer: Str) -> Text {
  menu(footer).replace(`"m":`, `"f":`).replace(`]}`, "],") + menu(main)[1..]
}

// `versions` has the renames of each. Every conflict that comes up is given `choice`.
fn upgraded(
  base: Str,
  site: Str,
  versions: [Str],
  standard: Str,
  choice: Choice = :keep_site,
) -> Outcome {
  content = Content { config: config(base) }.edited(config(site))
  renamings = versions.map(written => renamed(written))
  var decisions = Decisions()
  loop {
    outcome = upgrades.upgrade(config(base), content, renamings, config(standard), decisions)
    if outcome.open_conflicts() == 0 { return outcome }
    for id, chosen in decide_all(outcome.raised, choice) { decisions[id] = chosen }
  }
}

fn Outcome.gives(self, expected: Str, found: Str = "") -> Bool {
  @content.config == config(expected) and summary(@raised) == found
}

test "an item keeps its place and its changes when its id is renamed" {
  (site, renames, standard, expected) = each(
    ("b=1 a c", "m[b]>m[x]", "a x c", "x=1 a c"),
    ("a own b=1 c", "m[b]>m[x]", "a x c", "a own x=1 c"),
    ("c=3 a=1 b", "m[a]>m[c] m[c]>m[a]", "c b a", "a=3 c=1 b"),
    ("a=1 b c", "m[a]>m[c]", "c b", "c=1 b"),
    ("a b=1 c", "m[b]>m[x]", "x c a", "x=1 c a"),
  )
  expect upgraded(menu("a b c"), menu(site), [renames], menu(standard)).gives(menu(expected))
}

test "an item keeps its place in a renamed list, and through several versions" {
  versions = each(["m>nav m[b]>nav[x]", ""], ["m[b]>m[y]", "m>nav m[y]>nav[x]"])
  (standard, expected) =
    (menu("a x").replace(`"m"`, `"nav"`), menu("x=1 a").replace(`"m"`, `"nav"`))
  expect upgraded(menu("a b"), menu("b=1 a"), versions, standard).gives(expected)
}

test "in another list, an item is placed as a new one is" {
  expect upgraded(
    lists("a b", "c d"),
    lists("a b=1", "d c own"),
    ["m[b]>f[x]"],
    lists("a", "c x d"),
  ).gives(lists("a", "d c own x=1"))
}

test "an item moves into a submenu, with a renamed field" {
  standard = `{"m":[{"id":"a","sub":[{"id":"x","k":1}]}]}`
  expect upgraded(menu("a b=1"), menu("a b=2"), ["m[b]>m[a].sub[x] m[b].n>m[a].sub[x].k"], standard)
    .gives(standard.replace("1", "2"))
}

test "a deleted item stays deleted under its new path, unasked" {
  id = each("b", "x")
  outcome = upgraded(lists("a b=1", "c"), lists("a", "c"), ["m[b]>f[{id}]"], lists("a", "{id}=1 c"))
  expect outcome.gives(lists("a", "c"))
  expect outcome.content.deleted == [path("f[{id}]"), path("f[{id}].n")]
}

test "a move between deleted lists asks nothing, wherever the item goes" {
  (base, standard) = (lists("a b", "c"), lists("a", each("x c", "c x")))
  expect upgraded(base, `{}`, ["m[b]>f[x]"], standard).gives(`{}`)
}
