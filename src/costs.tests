import ./conflicts { Choice }
import ./contents { Content }
import ./samples { config, customized, decide_all, menu, renamed, summary }
import ./tree_json
import ./upgrades { Outcome }

// Each conflict, with a star after those in which `keep_site` is costly.
fn starred(outcome: Outcome) -> Text {
  outcome.raised
    .map(one => summary([one]) + if outcome.costly.has(one.id) { "*" } else { "" })
    .join(", ")
}

// The conflicts that are open at first, for a site that started as `once` and was then `site`.
fn asked(base: Str, once: Str, site: Str, versions: [Str], standard: Str) -> Text {
  content = customized(once, site)
  renamings = versions.map(written => renamed(written))
  starred(upgrades.upgrade(config(base), content, renamings, config(standard), Map()))
}

test "a blocked rename is costly if it would drop something of the client's" {
  base = `{"a":{"m":[{"id":"x"},{"id":"y"}],"n":1}}`
  (site, star) = each(
    (base, ""),
    (`{}`, ""),
    (`{"a":{"m":[{"id":"y"}]}}`, ""),
    (`{"a":{"n":2}}`, "*"),
    (`{"a":{"n":{}}}`, "*"),
    (`{"a":{"own":[]}}`, "*"),
    (`{"a":{"m":[{"id":"own"}]}}`, "*"),
    (`{"a":{"m":[{"id":"y"},{"id":"x"}]}}`, "*"),
  )
  var own = config(site)
  own.put([:setting("b")], :value("0"))
  expect asked(base, base, tree_json.text(own), ["a>b"], base.replace(`"a"`, `"b"`))
    == "rename_blocked b{star}"
}

test "a value isn't lost if the client has set it at the kept place too" {
  (base, site, star) = each(
    (`{"a":{"n":1}}`, `{"a":{"n":2},"b":{"n":2}}`, ""),
    (`{"a":{"n":1}}`, `{"a":{"n":2},"b":{"n":3}}`, "*"),
    (`{"a":{"n":1},"b":{"n":2}}`, `{"a":{"n":2},"b":{"n":2,"own":1}}`, "*"),
  )
  expect asked(base, base, site, ["a>b"], `{"b":{"n":1}}`) == "rename_blocked b{star}"
}

test "a field's blocked rename is costly if the client set that field" {
  (n, star) = each((1, ""), (2, "*"), (3, ""))
  (base, site) = (menu("a=1"), menu(`a=` + "{n}" + `,"k":3`))
  expect asked(base, base, site, ["m:n>k"], base.replace(`"n"`, `"k"`))
    == "rename_blocked m[a].k{star}"
}

test "an item's blocked rename costs nothing, unless the item goes with its list" {
  base = menu("a b")
  expect asked(base, base, menu("a=2 b c"), ["m[a]>m[c]"], menu("c b")) == "rename_blocked m[c]"

  site = base.replace(`{"m"`, `{"n":0,"m"`)
  standard = menu("c b").replace(`"m"`, `"n"`)
  expect asked(base, base, site, ["m>n"], standard) == "rename_blocked n"
  expect asked(base, base, site, ["m>n m[a]>n[c]"], standard) == "rename_blocked n*"
  expect asked(base, base, site, ["m[a]>m[c]", "m>k", "k>n"], standard) == "rename_blocked n*"
  expect asked(base, base, site, ["m>n", "n[a]>n[c]"], standard).starts_with("rename_blocked n*")

  emptied = `{"f":[{"id":"a"}],"n":[{"id":"b"}]}`
  expect asked(base, base, site, ["m>n m[a]>f[a]"], emptied) == "rename_blocked n"
}

test "keeping an item in a list that another conflict drops is costly" {
  base = `{"f":[],"m":[{"id":"a"}]}`
  site = `{"f":[{"id":"a"}],"m":[{"id":"a"}],"n":0}`
  expect asked(base, base, site, ["m>n m[a]>f[a]"], `{"f":[{"id":"a"}],"n":[]}`)
    == "rename_blocked f[a]*, rename_blocked n*"
}

test "a returning setting is costly to leave out if a customization or a renamed item is in it" {
  (site, renames, standard, star) = each(
    ("a=1", "m>n", "a=1", ""),
    ("", "m>n", "a=1", ""),
    ("a=2", "m>n", "a=1", "*"),
    ("a=2", "m>n", "a=2", "*"),
    ("a=1", "m>n m[a]>n[b]", "b=1", "*"),
    ("", "m>n m[a]>n[b]", "b=1", ""),
  )
  once = menu("a=1").replace(`{"m"`, `{"n":0,"m"`)
  expect asked(menu("a=1"), once, menu(site), [renames], menu(standard).replace(`"m"`, `"n"`))
    == "setting_returns n{star}"
}

test "a returning setting is costly to leave out if an earlier version renamed an item in it" {
  base = menu("a")
  once = base.replace(`{"m"`, `{"n":0,"m"`)
  expect asked(base, once, base, ["m[a]>m[b]", "m>n"], menu("b").replace(`"m"`, `"n"`))
    == "setting_returns n*"
}

test "a returning setting is costly to leave out if an engineer has chosen something in it" {
  base = config(`{"g":{"a":1}}`)
  site = Content { config: config(`{"g":{"a":1},"h":0}`) }.edited(config(`{"g":{}}`))
  (renamings, standard) = ([renamed("g>h")], config(`{"h":{"a":2}}`))
  open = upgrades.upgrade(base, site, renamings, standard, Map())
  expect starred(open) == "client_deleted h.a, setting_returns h"

  decisions = decide_all(open.raised[..1], :take_standard)
  expect starred(upgrades.upgrade(base, site, renamings, standard, decisions))
    == "client_deleted h.a, setting_returns h*"
}

test "a conflict is costly if the site's side has a setting that a rename brought back" {
  (base, once) = (`{"phone":1}`, `{"help":0,"phone":1}`)
  expect asked(base, once, `{"phone":2}`, ["phone>help"], `{"help":3}`) == "both_changed help*"
  expect asked(base, base, `{"phone":2}`, ["phone>help"], `{"help":3}`) == "both_changed help"

  expect asked(
    `{"a":1,"b":1}`,
    `{"a":1,"b":1,"g":{"help":0,"own":0}}`,
    `{"a":1,"b":1,"g":{"own":0}}`,
    ["a>g.help", "b>g"],
    `{"g":1}`,
  ) == "rename_blocked g*"
}

// The conflicts once the first has been given `choice`.
fn after_first(base: Str, site: Str, versions: [Str], standard: Str, choice: Choice) -> Text {
  content = customized(base, site)
  renamings = versions.map(written => renamed(written))
  open = upgrades.upgrade(config(base), content, renamings, config(standard), Map())
  decisions = decide_all(open.raised[..1], choice)
  starred(upgrades.upgrade(config(base), content, renamings, config(standard), decisions))
}

test "a later version's blocked rename is costly if it drops what a decision chose" {
  (base, site) = (`{"a":{"n":1},"b":{"k":2,"n":2},"x":0}`, `{"a":{"n":1},"b":{"n":2},"c":3,"x":0}`)
  (later, standard, star) = each(
    ("b>c", `{"c":{"n":1}}`, "*"),
    ("b.n>c", `{"b":{},"c":1}`, "*"),
    ("x>c", `{"b":{"n":1},"c":0}`, ""),
  )
  expect after_first(base, site, ["a>b", later], standard, each(Choice.all))
    == "rename_blocked b, rename_blocked c{star}"
}

test "a list's blocked rename is costly if a decision chose a field in it" {
  site = `{"m":[{"id":"a","k":3,"n":1}],"nav":0}`
  standard = `{"nav":[{"id":"a","k":1}]}`
  expect after_first(menu("a=1"), site, ["m>nav m:n>k"], standard, :take_standard)
    == "rename_blocked nav[a].k, rename_blocked nav*"
}
