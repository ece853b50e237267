import ./conflicts { Choice }
import ./samples { config, decide_all, menu, summary }

fn merged(base: Str, site: Str, standard: Str, decisions: Decisions = Map()) -> Merged {
  merge(config(base), config(site), config(standard), [], decisions)
}

// The result and its conflicts, once each of those has been given `choice`.
fn outcome(base: Str, site: Str, standard: Str, choice: Choice = :keep_site) -> (Text, Text) {
  open = merged(base, site, standard)
  decided = merged(base, site, standard, decide_all(open.raised, choice))
  if choice is :keep_site { expect decided.node == open.node }
  (tree_json.text(decided.node else panic("the root is kept")), summary(decided.raised))
}

test "changes to different settings are combined, at any depth" {
  expect outcome(
    `{"g":{"a":1,"b":1,"c":1,"d":1}}`,
    `{"g":{"a":2,"b":1,"d":1},"x":1}`,
    `{"g":{"a":1,"b":3,"c":1},"y":1}`,
  ) == (`{"g":{"a":2,"b":3},"x":1,"y":1}`, "")
  expect outcome(`{}`, `{"g":{"a":1,"b":1}}`, `{"g":{"b":1,"c":1}}`)
    == (`{"g":{"a":1,"b":1,"c":1}}`, "")
}

test "a conflict goes the way that it's decided" {
  (base, site, standard, found) = each(
    (`{"a":1}`, `{"a":2}`, `{"a":3}`, "both_changed a"),
    (`{"a":1}`, `{"a":null}`, `{"a":3}`, "both_changed a"),
    (`{"a":[1]}`, `{"a":[1,2]}`, `{"a":[1,3]}`, "both_changed a"),
    (`{"a":{"b":1}}`, `{"a":false}`, `{"a":{"b":2}}`, "both_changed a"),
    (`{}`, `{"a":2}`, `{"a":3}`, "both_added a"),
    (`{"a":1}`, `{}`, `{"a":3}`, "client_deleted a"),
    (`{"a":{"b":1}}`, `{"a":{"b":2}}`, `{}`, "standard_removed a"),
  )
  expect outcome(base, site, standard, :keep_site) == (site, found)
  expect outcome(base, site, standard, :take_standard) == (standard, found)
}

test "lists are merged by their items' ids" {
  (base, site, standard, expected) = each(
    ("a=1 b=1", "a=2 b=1", "b=3 a=1", "b=3 a=2"),
    ("a b c", "a c", "a b c d", "a c d"),
    ("a b c", "a x b c", "c a b", "c a x b"),
    ("a b c", "c b a", "a n b c", "c b a n"),
    ("a b", "x a b y", "n a b o", "x n a b y o"),
    ("a b c", "a b x c", "a c", "a x c"),
    ("a b", "x a b", "a b x n", "x a b n"),
    ("a b c", "b a c", "b a", "b a"),
    ("", "x", "n", "x n"),
  )
  expect outcome(menu(base), menu(site), menu(standard)) == (menu(expected), "")
}

test "a conflict in a list leaves the rest of it merged" {
  (base, site, standard, kept, taken, found) = each(
    ("a b=1 c", "a c x", "a b=2 c", "a c x", "a b=2 c x", "client_deleted m[b]"),
    ("a b=1 c", "a b=2 c", "a c n", "a b=2 c n", "a c n", "standard_removed m[b]"),
    ("a b c", "c a b", "a b n", "c a b n", "a b n", "standard_removed m[c]"),
    ("a b c", "b x a c", "a c n b", "b x a c n", "a c n b x", "both_reordered m"),
    ("c a e", "c e a", "a c", "c e a", "a c", "standard_removed m[e], both_reordered m"),
    ("a", "x=1 a", "a x=2", "x=1 a", "x=2 a", "both_added m[x].n"),
  )
  expect outcome(menu(base), menu(site), menu(standard), :keep_site) == (menu(kept), found)
  expect outcome(menu(base), menu(site), menu(standard), :take_standard) == (menu(taken), found)
}

fn conflict_id(base: Str, site: Str, standard: Str) -> Text {
  merged(menu(base), menu(site), menu(standard)).raised[0].id
}

test "conflicts share an id only if they're identical" {
  id = conflict_id("a=1", "a=2", "a=3")
  expect id == conflict_id("a=1", "x a=2", "a=3")
  expect id != conflict_id("a=0", "a=2", "a=3")
  expect id != conflict_id("a=1", `a="2"`, "a=3")
  expect id != conflict_id("a=1", "a=2", "a=4")
  expect id != conflict_id("b=1", "b=2", "b=3")
  expect conflict_id("a b c", "b a c", "a c b") == conflict_id("a b c", "b x a c", "a c b")
}

// Saved decisions are found by these ids, so a change to one would undo them.
expect conflict_id("a=1", "a=2", "a=3") == "638a0fba079fc9c170f3cdf59aa7d046"

type Id = a | b | c | d | e

fn ids(drawn: [Id]) -> List<Text> { Set.of(drawn).keys().map(id => "{id}") }

fn is_before(order: [Text], first: Str, second: Str) -> Bool {
  order.find(first) is some(i) and order.find(second) is some(j) and i < j
}

test "a merged list has the right items, and keeps each pair that the client swapped" (
  drawn: [List<Id>; 3],
) {
  (base, site, standard) = (ids(drawn[0]), ids(drawn[1]), ids(drawn[2]))
  result = merged(menu(base.join(" ")), menu(site.join(" ")), menu(standard.join(" ")))
  some(:list(items, steps)) = result.node?.child(:setting("m")) else panic("the list is kept")
  order = steps.map(step => "{step.label()}")
  expect Set.of(steps) == Set.of(items.keys()) and steps.size == items.size

  for id in ids(Id.all) {
    if site.has(id) != base.has(id) { expect order.has(id) == site.has(id) }
    if site.has(id) == standard.has(id) { expect order.has(id) == site.has(id) }
    if site.has(id) == base.has(id) and result.raised.is_empty() {
      expect order.has(id) == standard.has(id)
    }

    for other in site {
      if is_before(site, id, other) and is_before(base, other, id) {
        expect is_before(order, id, other)
      }
    }
  }
}
