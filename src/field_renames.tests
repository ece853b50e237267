import ./conflicts { Choice }
import ./contents { Content }
import ./reversals
import ./samples { config, customized, gives, menu, path, renamed, summary, upgraded }
import ./upgrades { Outcome }

// A list `m` whose items have `k` where `menu` gives them `n`.
fn with_k(items: Str) -> Text { menu(items).replace(`"n"`, `"k"`) }

test "a field is renamed in every item inside a group, and nowhere else" {
  base = `{"g":{"m":[{"id":"a","n":1}],"n":1},"out":[{"id":"a","n":1}]}`
  own = `{"id":"b","g":{"n":2,"sub":[{"id":"c","n":3}]},"n":4},{"id":"d"}`
  site = base.replace(`[{"id":"a","n":1}],`, `[{"id":"a","n":5},` + own + "],")
  outcome = upgraded(base, site, ["g:n>k"], base.replace(`"n":1}],`, `"k":1}],`))
  expect gives(
    outcome,
    site.replace(`"n":3`, `"k":3`).replace(`"n":4`, `"k":4`).replace(`"n":5`, `"k":5`),
  )
}

test "a field's rename happens at once with the version's others" {
  (renames, standard, expected) = each(
    ("m:n>k m:k>n", `{"m":[{"id":"a","k":1,"n":2}]}`, `{"m":[{"id":"a","k":3,"n":4}]}`),
    (
      "m:n>k m[a].k>m[a].old",
      `{"m":[{"id":"a","k":1,"old":2}]}`,
      `{"m":[{"id":"a","k":3,"old":4}]}`,
    ),
    (
      "m:n>k m[a].n>m[a].own",
      `{"m":[{"id":"a","k":2,"own":1}]}`,
      `{"m":[{"id":"a","k":4,"own":3}]}`,
    ),
    ("m:n>u m[a]>f[x]", `{"f":[{"id":"x","k":2,"u":1}]}`, `{"f":[{"id":"x","k":4,"u":3}]}`),
    ("m:n>u m>f", `{"f":[{"id":"a","k":2,"u":1}]}`, `{"f":[{"id":"a","k":4,"u":3}]}`),
  )
  (base, site) = (`{"m":[{"id":"a","k":2,"n":1}]}`, `{"m":[{"id":"a","k":4,"n":3}]}`)
  expect gives(upgraded(base, site, [renames], standard), expected)
}

test "an item keeps its place in a submenu that's renamed as a field" {
  base = `{"m":[{"id":"a","sub":[{"id":"b","n":1},{"id":"c"}]}]}`
  site = `{"m":[{"id":"a","sub":[{"id":"c"},{"id":"b","n":2}]}]}`
  (standard, expected) = (base.replace(`"b","n"`, `"x","k"`), site.replace(`"b","n"`, `"x","k"`))
  outcome = upgraded(
    base,
    site,
    ["m:sub>kids m:n>k m[a].sub[b]>m[a].kids[x]"],
    standard.replace("sub", "kids"),
  )
  expect gives(outcome, expected.replace("sub", "kids"))
}

test "a client's own field in the way is asked about once, at the item's new path" {
  (choice, value) = each((Choice.keep_site, "3"), (Choice.take_standard, "2"))
  site = `{"m":[{"id":"a","k":3,"n":2}]}`
  outcome = upgraded(menu("a=1"), site, ["m:n>k m[a]>m[x]"], with_k("x=1"), choice)
  expect gives(outcome, with_k("x={value}"), "rename_blocked m[x].k")
  expect outcome.raised[0].conflict.renamed_from == [path("m[a].n")]
}

test "items that are kept from a rename, or were moved already, have their fields renamed" {
  outcome = upgraded(menu("a=1"), menu("a=2 x=3"), ["m:n>k m[a]>m[x]"], with_k("x=1"))
  expect gives(outcome, with_k("a=2 x=3"), "rename_blocked m[x]")

  (site, standard) = (`{"f":[{"id":"x","n":2}]}`, `{"f":[{"id":"x","k":1}]}`)
  moved = upgraded(menu("a=1"), site, ["m:n>k m[a]>f[x]"], standard)
  expect gives(moved, standard.replace("1", "2"))
}

test "remembered deletions follow a field's rename, unless the client has used the new name" {
  (site, deleted) = each(
    (menu("a=1 b"), "m[b].j"),
    (menu("a=1"), "m[b] m[b].j"),
    (`{"m":[{"id":"a","n":1},{"id":"b","k":2}]}`, ""),
  )
  (base, standard) = (config(menu("a=1")), config(with_k("a=1").replace("k", "j")))
  content = Content { config: config(menu("a=1 b=2")) }.edited(config(site))
  outcome = upgrades.upgrade(base, content, [renamed("m:n>k"), renamed("m:k>j")], standard, Map())
  expect outcome.raised == []
    and outcome.content.deleted.map(place => paths.format(place)).join(" ") == deleted
}

test "a field's rename doesn't bring back a deleted setting unasked" {
  content = Content { config: config(menu("a=1 b=2")), deleted: [path("m[b].k")] }
  outcome =
    upgrades.upgrade(config(menu("a=1")), content, [renamed("m:n>k")], config(with_k("a=1")), Map())
  expect gives(outcome, with_k("a=1 b"), "setting_returns m[b].k")
  expect outcome.raised[0].conflict.renamed_from == [path("m[b].n")]
}

// Upgrades `site`, keeping its side of any conflict. It's then edited into `later`, and reversed.
fn reversed(base: Str, site: Str, versions: [Str], standard: Str, later: Str) -> Outcome {
  wave = upgraded(base, site, versions, standard)
  before = customized(base, site)
  reversals.undo(before, wave.content, wave.content.edited(config(later)), wave.legs, Map())
}

test "a reversal takes a field back in new items too, unless it had that name before" {
  base = `{"m":[{"id":"a","n":1},{"id":"b","k":1},{"id":"c"}]}`
  site = each(base, base.replace(`"n":1`, `"n":2`), base.replace(`,"k":1`, ""))
  (versions, name) = each((["m:n>k", ""], `"k"`), (["m:n>k", "m:k>j"], `"j"`))
  (standard, later) = (with_k("a=1 b=1 c"), with_k("a=3 b=4 c=5 d=6"))
  outcome =
    reversed(base, site, versions, standard.replace(`"k"`, name), later.replace(`"k"`, name))
  expect gives(outcome, menu("a=3 b=4 c=5 d=6").replace(`"n":4`, `"k":4`))
}

test "a reversal leaves the name of a field that was kept from a rename" {
  site = `{"m":[{"id":"a","k":3,"n":1}]}`
  outcome = reversed(menu("a=1"), site, ["m:n>k"], with_k("a=1"), with_k("a=4"))
  expect gives(outcome, site.replace("3", "4"))
}

test "a reversal reaches the items that left, and not the ones that they joined" {
  base = `{"f":[{"id":"b","k":1}],"m":[{"id":"a","n":1}]}`
  standard = `{"f":[{"id":"b","k":1},{"id":"x","k":1}],"m":[]}`
  later = `{"f":[{"id":"b","k":2},{"id":"x","k":3},{"id":"c","k":4}],"m":[]}`
  (site, expected) = each(
    (base, `{"f":[{"id":"b","k":2},{"id":"c","k":4}],"m":[{"id":"a","n":3}]}`),
    (standard.replace(`"x","k"`, `"x","n"`), later.replace(`"x","k"`, `"x","n"`)),
  )
  expect gives(reversed(base, site, ["m:n>k m[a]>f[x]"], standard, later), expected)
}

test "a kept place stays kept inside a field that already has a later rename's new name" {
  base = `{"m":[{"id":"i","sub":[{"id":"c","n":1},{"id":"e","n":2}]}]}`
  site = `{"m":[{"id":"i","sub":[{"id":"c","n":1,"own":0}]}]}`
  standard = `{"m":[{"id":"i","sub":[{"id":"c","n":2}]}]}`
  outcome = upgraded(base, site, ["m[i].sub[e]>m[i].sub[c]", "m:kids>sub"], standard)
  expect summary(outcome.raised) == "rename_blocked m[i].sub[c]"
  expect outcome.content.config == config(site)
}
