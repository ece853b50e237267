// Examples of upgrades. src/drawn/ has the tests on generated ones.
import ./conflicts { Choice }
import ./samples { config, customized, decide_all, gives, menu, path, renamed }

test "a customization follows its setting through several versions" {
  site = customized(`{"a":1,"x":1}`, `{"a":2,"x":1}`)
  renamings = [renamed("a>b x>y"), renamed("b>g.c")]
  outcome = upgrade(config(`{"a":1,"x":1}`), site, renamings, config(`{"g":{"c":1},"y":5}`), Map())
  expect gives(outcome, `{"g":{"c":2},"y":5}`)
}

test "one decision keeps a client's own setting, even if it has the renamed one's value" {
  (base, standard) = (config(`{"a":1}`), config(`{"b":9}`))
  site = customized(`{"a":1}`, `{"a":1,"b":1}`)
  open = upgrade(base, site, [renamed("a>b")], standard, Map())
  (choice, expected) = each((Choice.keep_site, `{"b":1}`), (Choice.take_standard, `{"b":9}`))
  decided = upgrade(base, site, [renamed("a>b")], standard, decide_all(open.raised, choice))
  expect gives(decided, expected, "rename_blocked b") and decided.open_conflicts() == 0
}

test "a place that was kept from one rename can be given up to a later one" {
  (base, standard) = (config(`{"a":1,"c":1}`), config(`{"b":9}`))
  site = customized(`{"a":1,"c":1}`, `{"a":1,"b":2,"c":1}`)
  renamings = [renamed("a>b"), renamed("c>b")]
  [first, second] =
    upgrade(base, site, renamings, standard, Map()).raised else panic("both are blocked")
  decisions = Map.of_pairs([(first.id, Choice.keep_site), (second.id, Choice.take_standard)])
  decided = upgrade(base, site, renamings, standard, decisions)
  expect gives(decided, `{"b":9}`, "rename_blocked b, rename_blocked b")
}

test "a setting that a later version moves into a kept place is still merged" {
  (base, standard) = (`{"a":{"y":0},"c":1}`, config(`{"g":{"c":2,"y":0}}`))
  (value, expected, found) = each(
    ("1", `{"g":{"c":2,"x":0}}`, "rename_blocked g"),
    ("3", `{"g":{"c":3,"x":0}}`, "rename_blocked g, both_changed g.c"),
  )
  site = customized(base, `{"a":{"y":0},"g":{"x":0},"c":` + value + `}`)
  outcome = upgrade(config(base), site, [renamed("a>g"), renamed("c>g.c")], standard, Map())
  expect gives(outcome, expected, found)
}

test "a deleted item is kept out after the standard drops it, renames its list and adds it again" {
  (v1, v2, v3) = (config(menu("a b")), config(menu("a")), config(`{"nav":[{"id":"a"},{"id":"b"}]}`))
  at_v2 = upgrade(v1, customized(menu("a b"), menu("a")), [], v2, Map())
  expect gives(at_v2, menu("a"))

  at_v3 = upgrade(v2, at_v2.content, [renamed("m>nav")], v3, Map())
  expect gives(at_v3, `{"nav":[{"id":"a"}]}`, "item_returns nav[b]")
  expect at_v3.content.deleted == [path("nav[b]")]
  expect gives(upgrade(v3, at_v3.content, [], v3, Map()), `{"nav":[{"id":"a"}]}`)
}

test "a client's own item isn't taken for one that they deleted from a renamed list" {
  (base, standard) = (`{"n":[{"id":"x"}]}`, config(menu("x")))
  site = customized(base, `{"m":[{"id":"x","n":1}],"n":[]}`)
  outcome = upgrade(config(base), site, [renamed("n>m")], standard, Map())
  expect gives(outcome, menu("x=1"), "rename_blocked m")
}

test "an item stays in its renamed list, though the list's new name once had a deleted one" {
  deleted: List<Path> = [path("m[x]"), path("m[x].n")]
  site = Content { config: config(`{"n":[{"id":"x","n":1}]}`), deleted }
  outcome = upgrade(config(`{"n":[{"id":"x"}]}`), site, [renamed("n>m")], config(menu("x")), Map())
  expect gives(outcome, menu("x=1")) and outcome.content.deleted == []
}

test "a rename into an item at a deleted one's path doesn't bring back that one's field unasked" {
  base = config(`{"a":1,"n":[{"id":"x"}]}`)
  site = Content { config: base, deleted: [path("m[x]"), path("m[x].n")] }
  versions = each(["n>m a>m[x].n", ""], ["n>m", "a>m[x].n"])
  outcome =
    upgrade(base, site, versions.map(written => renamed(written)), config(menu("x=1")), Map())
  expect gives(outcome, menu("x"), "setting_returns m[x].n")
}

test "a deleted item doesn't come back in another list by way of a rename of its field" {
  base = menu("b=1")
  standard = config(`{"foot":[{"id":"b","label":2,"n":1},{"id":"c"}],"m":[]}`)
  (site, renamings) = (customized(base, menu("")), [renamed("m[b].n>foot[b].n")])
  open = upgrade(config(base), site, renamings, standard, Map())
  expect gives(open, `{"foot":[{"id":"c"}],"m":[]}`, "rename_blocked foot[b]")
  expect open.content.deleted == [path("m[b]"), path("foot[b].n"), path("foot[b]")]

  decided =
    upgrade(config(base), site, renamings, standard, decide_all(open.raised, :take_standard))
  expect gives(
    decided,
    `{"foot":[{"id":"b","label":2},{"id":"c"}],"m":[]}`,
    "rename_blocked foot[b]",
  )
}

test "a setting that moves into an item that was deleted long ago is shown as the client's" {
  site = Content { config: config(`{"a":2,"m":[]}`), deleted: [path("m[b]")] }
  (base, renamings, standard) = (config(`{"a":1,"m":[]}`), [renamed("a>m[b].n")], menu("b=1"))
  open = upgrade(base, site, renamings, config(standard), Map())
  expect gives(open, menu(""), "rename_blocked m[b]")
  expect open.raised[0].conflict.renamed_from == [path("a")]

  decided =
    upgrade(base, site, renamings, config(standard), decide_all(open.raised, :take_standard))
  expect gives(decided, menu("b=2"), "rename_blocked m[b]")
}

test "a rename only brings back a deleted setting by one decision, which shows all of it" {
  (renaming, standard, taken, kept, found) = each(
    ("a>g", `{"g":{"n":1}}`, `{"g":{"n":2}}`, `{}`, "g"),
    ("a>g.a", `{"g":{"a":{"n":1},"n":0}}`, `{"g":{"a":{"n":2},"n":0}}`, `{}`, "g"),
    ("a.n>h.b g>h", `{"a":{},"h":{"b":1}}`, `{"a":{},"h":{"b":2}}`, `{"a":{}}`, "h"),
  )
  (base, renamings) = (config(`{"a":{"n":1}}`), [renamed(renaming)])
  site = customized(`{"a":{"n":1},"g":{"n":0}}`, `{"a":{"n":2}}`)
  open = upgrade(base, site, renamings, config(standard), Map())
  expect gives(open, kept, "setting_returns {found}")
  expect open.raised[0].conflict.standard == config(taken).at(path(found))
  expect open.raised[0].conflict.renamed_from == renamings[0].paths.map(rename => rename.from)

  decided =
    upgrade(base, site, renamings, config(standard), decide_all(open.raised, :take_standard))
  expect gives(decided, taken, "setting_returns {found}")
}

test "a deleted setting that a blocked rename shows isn't asked about again" {
  (base, standard) = (`{"a":1,"g":{"n":0}}`, `{"h":{"a":1,"n":0}}`)
  (site, renamings) = (customized(base, `{"a":1}`), [renamed("a>g.a"), renamed("g>h")])
  open = upgrade(config(base), site, renamings, config(standard), Map())
  decisions = decide_all(open.raised, :take_standard)
  decided = upgrade(config(base), site, renamings, config(standard), decisions)
  expect gives(decided, standard, "rename_blocked g")
}

test "a kept place that a later version renames to a deleted setting is asked about there" {
  base = config(`{"b":1}`)
  site = customized(`{"a":1,"b":1}`, `{"g":2}`)
  outcome = upgrade(base, site, [renamed("b>g"), renamed("g>a")], config(`{"a":1}`), Map())
  expect gives(outcome, `{}`, "rename_blocked g, setting_returns a")
}

test "a kept place that the standard has since dropped doesn't hide a deletion beside it" {
  base = `{"a":1,"b":1,"m":[]}`
  site = Content { config: config(`{"a":2,"m":[]}`), deleted: [path("m[x]")] }
  renamings = [renamed("a>m[x].n"), renamed("m>g b>g.b")]
  outcome = upgrade(config(base), site, renamings, config(`{"g":{"b":1}}`), Map())
  expect gives(outcome, `{"g":{}}`, "rename_blocked m[x]")
}

test "a list that the client emptied isn't filled again when the standard gives its entries ids" {
  (base, standard) = (`{"m":["a","b"],"n":1}`, menu("a=1 b"))
  site = customized(base, `{"m":[],"n":1}`)
  (renaming, found) = each(("", "both_changed m"), ("n>m[a].n", "rename_blocked m"))
  renamings = [renamed(renaming)]
  open = upgrade(config(base), site, renamings, config(standard), Map())
  expect gives(open, menu(""), found)

  decisions = decide_all(open.raised, :take_standard)
  expect gives(upgrade(config(base), site, renamings, config(standard), decisions), standard, found)
}

test "a deleted setting's rename doesn't hide that both sides changed its new parent" {
  base = `{"a":1,"g":5}`
  site = customized(base, `{"g":6}`)
  outcome = upgrade(config(base), site, [renamed("a>g.a")], config(`{"g":{"a":1}}`), Map())
  expect gives(outcome, `{"g":6}`, "rename_blocked g")
}

test "a rename into a new item doesn't count as the standard reordering its list" {
  base = `{"m":[{"id":"a"},{"id":"b"}],"x":1}`
  (items, expected) = each(
    (`{"id":"b"},{"id":"a"}`, menu("new=1 b a")),
    (
      `{"id":"a"},{"id":"b"},{"id":"new","own":1}`,
      `{"m":[{"id":"a"},{"id":"b"},{"id":"new","n":1,"own":1}]}`,
    ),
  )
  site = customized(base, `{"x":1,"m":[` + items + `]}`)
  outcome = upgrade(config(base), site, [renamed("x>m[new].n")], config(menu("new=1 a b")), Map())
  expect gives(outcome, expected)
}

fn with_phone(items: Str) -> Text { menu(items).replace(`"m":`, `"phone":1,"m":`) }

test "a rename into an item leaves its list's order alone, even if nothing else tells them apart" {
  (own, standard, expected) = each(("a b n", "n=1 a b", "a b n=1"), ("b a", "a b n=1", "b n=1 a"))
  base = with_phone("a b")
  site = customized(base, with_phone(own))
  outcome = upgrade(config(base), site, [renamed("phone>m[n].n")], config(menu(standard)), Map())
  expect gives(outcome, menu(expected))
}

test "a blocked rename into an item leaves its list's order alone" {
  (start, own, choice, expected, found) = each(
    ("n a b", "a b", Choice.take_standard, "n=1 a b", "rename_blocked m[n]"),
    ("a b", "a b n=2", Choice.keep_site, "a b n=2", "rename_blocked m[n].n"),
  )
  (base, standard) = (with_phone(start), config(menu("n=1 a b")))
  (site, renamings) = (customized(base, with_phone(own)), [renamed("phone>m[n].n")])
  decisions = decide_all(upgrade(config(base), site, renamings, standard, Map()).raised, choice)
  expect gives(upgrade(config(base), site, renamings, standard, decisions), menu(expected), found)
}

test "a rename into a new item asks nothing of a client who deleted the group that it's all in" {
  (base, standard) = (`{"g":{"a":1}}`, config(`{"g":` + menu("x=1") + `}`))
  outcome =
    upgrade(config(base), customized(base, `{}`), [renamed("g.a>g.m[x].n")], standard, Map())
  expect gives(outcome, `{}`)
}
