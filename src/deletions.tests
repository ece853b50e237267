import ./samples { config, decide_all, menu, path, summary }

test "an edit records the items that it deletes, and forgets those that it puts back" {
  nested = config(`{"m":[{"id":"a","sub":[{"id":"b"}]},{"id":"c"}],"setting":1}`)
  deleted = after_edit([], nested, config(menu("c")))
  expect deleted == [path("m[a]"), path("m[a].sub[b]")]
  expect after_edit(deleted, config(menu("c")), config(menu("a")))
    == [path("m[a].sub[b]"), path("m[c]")]
}

test "a deleted item only comes back by a decision" {
  (site, standard, deleted) = (config(menu("a")), config(menu("a b c")), [path("m[b]")])
  var held = copy standard, taken = copy standard
  raised = hold_back(edit held, site, deleted, [], Map())
  expect held == config(menu("a c")) and summary(raised) == "item_returns m[b]"

  _ = hold_back(edit taken, site, deleted, [], decide_all(raised, :take_standard))
  expect taken == standard
}

test "an item with a deleted one's id is held back from any list that doesn't have it yet" {
  (footer, found) = each((`[]`, "item_returns footer[b]"), (`[{"id":"b"}]`, ""))
  site = config(`{"m":[],"footer":` + footer + `}`)
  var merged = config(`{"footer":[{"id":"b"}],"m":[]}`)
  expect summary(hold_back(edit merged, site, [path("m[b]")], [], Map())) == found
}

test "an item that's part of another conflict isn't asked about twice" {
  var merged = config(menu("b"))
  expect hold_back(edit merged, config(`{}`), [path("m[b]")], [path("m")], Map()) == []
}
