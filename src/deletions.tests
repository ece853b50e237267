import ./samples { config, decide_all, menu, path, summary }

fn written(deleted: [Path]) -> Text { deleted.map(place => paths.format(place)).join(" ") }

test "an edit records what it deletes, and forgets what it puts back" {
  nested = config(`{"m":[{"id":"a","sub":[{"id":"b"}]},{"id":"c"}],"setting":1}`)
  deleted = after_edit([], nested, config(menu("c")))
  expect written(deleted) == "m[a] m[a].sub m[a].sub[b] setting"
  expect written(outermost_settings(deleted)) == "setting"

  later = after_edit(deleted, config(menu("c")), config(menu("a")))
  expect written(later) == "m[a].sub m[a].sub[b] setting m[c]"
  expect written(outermost_settings(later)) == "m[a].sub setting"
}

test "a deleted item only comes back by a decision" {
  (site, standard, deleted) = (config(menu("a")), config(menu("a b c")), [path("m[b]")])
  var kept = copy standard, taken = copy standard
  raised = ask_about_returns(edit kept, site, deleted, [], Map())
  expect kept == config(menu("a c")) and summary(raised) == "item_returns m[b]"

  _ = ask_about_returns(edit taken, site, deleted, [], decide_all(raised, :take_standard))
  expect taken == standard
}

test "an item with a deleted one's id is kept out of any list that doesn't have it yet" {
  (footer, found) = each((`[]`, "item_returns footer[b]"), (`[{"id":"b"}]`, ""))
  site = config(`{"m":[],"footer":` + footer + `}`)
  var merged = config(`{"footer":[{"id":"b"}],"m":[]}`)
  expect summary(ask_about_returns(edit merged, site, [path("m[b]")], [], Map())) == found
}

test "an item that's part of another conflict isn't asked about twice" {
  var merged = config(menu("b"))
  (base, standard) = (config(menu("b=1")).at(path("m")), merged.at(path("m")))
  conflict = Conflict { path: path("m"), kind: :client_deleted, base, site: none, standard }
  decisions = decide_all([raise(conflict, Map())], :take_standard)
  earlier = [raise(conflict, decisions)]
  expect ask_about_returns(edit merged, config(`{}`), [path("m[b]")], earlier, decisions) == []
}
