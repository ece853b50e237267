import ./conflicts { Choice }
import ./samples { config, decide_all, renamed, summary }
import ./tree_json

fn renamed_pair(base: Str, site: Str, renames: Str, decisions: Decisions = Map()) -> Pair {
  var pair = Pair { base: config(base), site: config(site) }
  pair.rename(renamed(renames), Doubts {}, decisions)
  pair
}

test "a site's value moves with its setting" {
  (base, site, renames, expected) = each(
    (`{"a":1}`, `{"a":2}`, "a>b", `{"b":2}`),
    (`{"a":1,"b":2}`, `{"a":3,"b":4}`, "a>b b>a", `{"a":4,"b":3}`),
    (`{"a":1,"b":2}`, `{"a":3,"b":2}`, "a>b", `{"b":3}`),
    (`{"a":1}`, `{"a":2}`, "a>a.url", `{"a":{"url":2}}`),
    (`{"a":{"url":1}}`, `{"a":{"url":2}}`, "a.url>a", `{"a":2}`),
    (`{"g":{"a":1}}`, `{"g":{"a":2,"x":3}}`, "g>h g.a>h.b", `{"h":{"b":2,"x":3}}`),
    (`{"a":1}`, `{"a":2,"g":{"x":3}}`, "a>g.a", `{"g":{"a":2,"x":3}}`),
    (
      `{"m":[{"id":"i","a":1}]}`,
      `{"m":[{"id":"i","a":2}]}`,
      "m[i].a>m[i].b",
      `{"m":[{"id":"i","b":2}]}`,
    ),
    (`{"a":1}`, `{}`, "a>b", `{}`),
    (`{"m":[{"id":"i","a":1}]}`, `{"m":[]}`, "m[i].a>m[i].b", `{"m":[]}`),
  )
  pair = renamed_pair(base, site, renames)
  expect tree_json.text(pair.site) == expected and pair.raised.is_empty()
}

test "a rename doesn't overwrite or undo a customization without a decision" {
  (base, site, renames, kept, taken, place) = each(
    (`{"a":1}`, `{"a":2,"b":3}`, "a>b", `{"b":3}`, `{"b":2}`, "b"),
    (`{"a":1}`, `{"b":3}`, "a>b", `{"b":3}`, `{}`, "b"),
    (`{"a":1}`, `{"a":2,"g":3}`, "a>g.a", `{"g":3}`, `{"g":{"a":2}}`, "g"),
    (`{"a":1,"g":{"x":1}}`, `{"a":2}`, "a>g.a", `{}`, `{"g":{"a":2,"x":1}}`, "g"),
    (`{"a":1,"b":1,"g":{}}`, `{"a":2,"b":3}`, "a>g.a b>g.b", `{}`, `{"g":{"a":2,"b":3}}`, "g"),
    (`{"g":{"a":1}}`, `{"g":{"a":2},"h":{}}`, "g>h g.a>h.b", `{"h":{}}`, `{"h":{"b":2}}`, "h"),
    (`{"a":{"url":1}}`, `{"a":{"url":1,"x":2}}`, "a.url>a", `{"a":{"x":2}}`, `{"a":1}`, "a"),
  )
  raised = renamed_pair(base, site, renames).raised
  expect summary(raised) == "rename_blocked {place}"
  for (choice, expected) in [(Choice.keep_site, kept), (Choice.take_standard, taken)] {
    expect renamed_pair(base, site, renames, decide_all(raised, choice)).site == config(expected)
  }
}

test "giving up a place doesn't let one of the settings that move there overwrite another" {
  (base, site, renames) = (`{"g":{},"x":1}`, `{"g":{"b":7},"h":3,"x":1}`, "g>h x>h.b")
  decisions = decide_all(renamed_pair(base, site, renames).raised, :take_standard)
  pair = renamed_pair(base, site, renames, decisions)
  expect summary(pair.raised) == "rename_blocked h, rename_blocked h.b"
  expect pair.site == config(`{"h":{"b":7}}`)

  both = renamed_pair(base, site, renames, decide_all(pair.raised, :take_standard))
  expect both.site == config(`{"h":{"b":1}}`)
}

test "blocked renames don't share a decision if it would drop different values" {
  ids = ["7", "8"].map(value => {
    site = `{"h":3,"x":1,"g":{"b":` + value + `}}`
    renamed_pair(`{"g":{},"x":1}`, site, "g>h x>h.b").raised[0].id
  })

  expect ids[0] != ids[1]
}
