import ./contents { Content }
import ./reversals
import ./samples { config, customized, decide_all, gives, menu, path, renamed, upgraded }
import ./upgrades

// A configuration with the lists `m` and `f`, each written as for `menu`.
fn lists(main: Str, footer: Str) -> Text {
  menu(footer).replace(`"m":`, `"f":`).replace(`]}`, "],") + menu(main)[1..]
}

test "an item keeps its place and its changes when its id is renamed" {
  (site, renames, standard, expected) = each(
    ("b=1 a c", "m[b]>m[x]", "a x c", "x=1 a c"),
    ("a own b=1 c", "m[b]>m[x]", "a x c", "a own x=1 c"),
    ("c=3 a=1 b", "m[a]>m[c] m[c]>m[a]", "c b a", "a=3 c=1 b"),
    ("a=1 b c", "m[a]>m[c]", "c b", "c=1 b"),
    ("a b=1 c", "m[b]>m[x]", "x c a", "x=1 c a"),
  )
  expect gives(upgraded(menu("a b c"), menu(site), [renames], menu(standard)), menu(expected))
}

test "an item keeps its place in a renamed list, and through several versions" {
  versions = each(["m>nav m[b]>nav[x]", ""], ["m[b]>m[y]", "m>nav m[y]>nav[x]"])
  (standard, expected) =
    (menu("a x").replace(`"m"`, `"nav"`), menu("x=1 a").replace(`"m"`, `"nav"`))
  expect gives(upgraded(menu("a b"), menu("b=1 a"), versions, standard), expected)
}

test "in another list, an item is placed as a new one is" {
  outcome =
    upgraded(lists("a b", "c d"), lists("a b=1", "d c own"), ["m[b]>f[x]"], lists("a", "c x d"))
  expect gives(outcome, lists("a", "d c own x=1"))
}

test "an item moves into a submenu, with a renamed field" {
  standard = `{"m":[{"id":"a","sub":[{"id":"x","k":1}]}]}`
  outcome =
    upgraded(menu("a b=1"), menu("a b=2"), ["m[b]>m[a].sub[x] m[b].n>m[a].sub[x].k"], standard)
  expect gives(outcome, standard.replace("1", "2"))
}

test "a deleted item stays deleted under its new path, unasked" {
  id = each("b", "x")
  outcome = upgraded(lists("a b=1", "c"), lists("a", "c"), ["m[b]>f[{id}]"], lists("a", "{id}=1 c"))
  expect gives(outcome, lists("a", "c"))
  expect outcome.content.deleted == [path("f[{id}]"), path("f[{id}].n")]
}

test "a move between deleted lists asks nothing, wherever the item goes" {
  (base, standard) = (lists("a b", "c"), lists("a", each("x c", "c x")))
  expect gives(upgraded(base, `{}`, ["m[b]>f[x]"], standard), `{}`)
}

test "a blocked item stays as the client has it, or moves with the client's values" {
  (site, taken, place) = each(
    (lists("a b=2", "c x=3"), lists("a", "x=2 c"), "f[x]"),
    (menu("a b=2"), lists("a", "x=2 c"), "f"),
    (lists("b=2 a", "c"), lists("a", "x=2 c"), "f[x]"),
  )
  (base, standard, found) = (lists("a b=1", "c"), lists("a", "x=1 c"), "rename_blocked {place}")
  kept = upgraded(base, site, ["m[b]>f[x]"], standard)
  expect gives(kept, site, found) and kept.raised[0].conflict.renamed_from == [path("m[b]")]
  expect kept.content.deleted.has(path("f[x]")) == (site == lists("b=2 a", "c"))
  expect gives(upgraded(base, site, ["m[b]>f[x]"], standard, :take_standard), taken, found)
}

test "an item isn't given a deleted one's id or path unasked" {
  (deleted, to, found) = each(
    ("other[x]", "x", "rename_blocked f[x]"),
    ("f[b]", "b", "rename_blocked f[b]"),
    ("other[b]", "b", ""),
  )
  (base, standard) = (config(lists("b", "")), config(lists("", to)))
  (site, renamings) =
    (Content { config: base, deleted: [path(deleted)] }, [renamed("m[b]>f[{to}]")])
  open = upgrades.upgrade(base, site, renamings, standard, Map())
  expect gives(open, if found == "" { lists("", to) } else { lists("b", "") }, found)
  decided =
    upgrades.upgrade(base, site, renamings, standard, decide_all(open.raised, :take_standard))
  expect gives(decided, lists("", to), found)
}

test "an item isn't dropped with a list that the client deleted before the standard had it" {
  (base, standard) = (config(menu("b=1")), config(lists("", "c x=1")))
  (site, renamings) = (Content { config: base, deleted: [path("f")] }, [renamed("m[b]>f[x]")])
  open = upgrades.upgrade(base, site, renamings, standard, Map())
  expect gives(open, menu("b=1"), "rename_blocked f")
  decided =
    upgrades.upgrade(base, site, renamings, standard, decide_all(open.raised, :take_standard))
  expect gives(decided, lists("", "c x=1"), "rename_blocked f")
}

test "a deleted item that's renamed too isn't in the way" {
  outcome = upgraded(menu("a b"), menu("a=1"), ["m[a]>m[b] m[b]>m[c]"], menu("b c"))
  expect gives(outcome, menu("b=1"))
}

test "a rename doesn't replace an item that the client moved, unasked" {
  outcome = upgraded(menu("a b c"), menu("a c b"), ["m[a]>m[c]"], menu("c b"))
  expect gives(outcome, menu("a c b"), "rename_blocked m[c]")
}

test "an item that stays is in the way of one that's renamed to its old path" {
  (site, renames, standard, found) = each(
    (
      lists("a=1 b=2 x=3", "c"),
      "m[b]>m[x] m[a]>m[b]",
      lists("b x", "c"),
      "m[x], rename_blocked m[b]",
    ),
    (
      lists("b=2 a=1", "c=3"),
      "m[b]>f[c] f[c]>m[b]",
      lists("a b", "c"),
      "f[c], rename_blocked m[b]",
    ),
  )
  outcome = upgraded(lists("a b", "c"), site, [renames], standard)
  expect gives(outcome, site, "rename_blocked {found}")
}

test "an item that stays keeps its fields, and its place in a renamed list" {
  standard = `{"f":[{"id":"c"},{"id":"x","k":1}],"nav":[{"id":"a"}]}`
  outcome = upgraded(menu("a b=1"), menu("b=2 a"), ["m>nav m[b]>f[x] m[b].n>f[x].k"], standard)
  expect gives(outcome, lists("b=2 a", "c").replace(`"m"`, `"nav"`), "rename_blocked f[x]")
}

test "what's renamed out of an item that stays is merged as usual" {
  standard = lists("a", "x").replace(`"m"`, `"k":5,"m"`)
  outcome = upgraded(menu("a b=1"), menu("b=1 a"), ["m[b]>f[x] m[b].n>k"], standard)
  expect gives(outcome, lists("b a", "").replace(`"m"`, `"k":5,"m"`), "rename_blocked f[x]")
}

test "one decision keeps an item, and drops a setting, that are both renamed into a deleted list" {
  base = lists("b", "c").replace(`"m"`, `"a":1,"m"`)
  site = menu("b").replace(`"m"`, `"a":2,"m"`)
  outcome = upgraded(base, site, ["m[b]>f[x] a>f[c].n"], lists("", "c=1 x"))
  expect gives(outcome, menu("b"), "rename_blocked f")
}

test "a list's conflict shows an item that another conflict leaves in it" {
  site = `{"f":[{"id":"a","n":3}],"m":[{"id":"a","n":2},{"id":"b"}],"n":0}`
  standard = `{"f":[{"id":"a"}],"n":[{"id":"c"}]}`
  outcome = upgraded(lists("a b", ""), site, ["m>n m[a]>f[a] m[b]>n[c]"], standard)
  expect gives(outcome, `{"f":[{"id":"a","n":3}],"n":0}`, "rename_blocked n, rename_blocked f[a]")
  expect outcome.raised[0].conflict.altered[0].1 == config(site).at(path("m"))
}

test "a later version's rename doesn't double an item that stayed" {
  (site, found) =
    each((lists("b a", "c"), "rename_blocked f[x]"), (menu("a b"), "rename_blocked f"))
  outcome = upgraded(lists("a b", "c"), site, ["m[b]>f[x]", "f[x]>m[y]"], lists("a y", "c"))
  expect gives(outcome, site, found)
}

test "a later version's rename doesn't double an item inside one that stayed" {
  base = `{"m":[{"id":"b","sub":[{"id":"s"}]}]}`
  site = base.replace(`]}]`, `]},{"id":"x"}]`)
  outcome = upgraded(base, site, ["m[b]>m[x]", "m[x].sub[s]>m[s]"], menu("x s"))
  expect gives(outcome, site, "rename_blocked m[x]")
}

test "a later version's rename doesn't take the item that was in the way for the one that stayed" {
  outcome = upgraded(
    lists("b=1", "x=2"),
    lists("b=1", "x=2").replace(`"n":2`, `"k":0,"n":2`),
    ["m[b]>f[x]", "f[x]>f[y]"],
    lists("", "y=1"),
  )
  expect gives(outcome, lists("b=1", "y=2").replace(`"n":2`, `"k":0,"n":2`), "rename_blocked f[x]")
}

test "a deleted list comes back with its own items, and without another's deleted one" {
  renames = "m[a]>f[y] m[b]>f[x] f[c]>f[z]"
  decided = upgraded(lists("a b", "c"), menu("b"), [renames], lists("", "x y z"), :take_standard)
  expect gives(decided, lists("", "x z"), "rename_blocked f")
}

test "an item that the client has moved already is merged as the same one, in their place" {
  (site, expected, found) = each(
    (lists("a", "x=1 c"), lists("a", "x=5 c"), ""),
    (lists("a", "x=2 c"), lists("a", "x=2 c"), "both_changed f[x].n"),
    (lists("a", "x c"), lists("a", "x c"), "client_deleted f[x].n"),
  )
  outcome = upgraded(lists("a b=1", "c"), site, ["m[b]>f[x]"], lists("a", "c x=5"))
  expect gives(outcome, expected, found)
  expect outcome.content.deleted == if found.starts_with("client") { [path("f[x].n")] } else { [] }
}

test "an item that the client has moved already follows the renames inside it, and later ones" {
  base = `{"m":[{"id":"b","n":1,"sub":[{"id":"s"},{"id":"t"}]}]}`
  site = `{"m":[{"id":"x","n":2,"sub":[{"id":"u"},{"id":"t"}]}]}`
  versions = ["m[b]>m[x] m[b].n>m[x].k m[b].sub[s]>m[x].sub[u]", "m>nav m[x]>nav[y]"]
  standard = `{"nav":[{"id":"y","k":1,"sub":[{"id":"u","new":0},{"id":"t"}]}]}`
  outcome = upgraded(base, site, versions, standard)
  expect gives(outcome, standard.replace("1", "2")) and outcome.content.deleted == []
}

test "an item that the standard always had at the new path isn't taken for the moved one" {
  expect gives(upgraded(menu("a=1 b=2"), menu("b=2"), ["m[a]>m[b]"], menu("b=1")), menu(""))
}

test "a reversal leaves an item where the client had moved it, and takes back its field's rename" {
  (base, site, renames) = (lists("b=1", ""), lists("", "x=2"), "m[b]>f[x] m[b].n>f[x].k")
  wave = upgraded(base, site, [renames], lists("", "x=1").replace(`"n"`, `"k"`))
  before = customized(base, site)
  current = wave.content.edited(config(lists("", "x=3").replace(`"n"`, `"k"`)))
  expect gives(reversals.undo(before, wave.content, current, wave.legs, Map()), lists("", "x=3"))
}
