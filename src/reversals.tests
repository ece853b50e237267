import ./samples { config, customized, decide_all, gives, menu, path, renamed, summary }

// The legs of a wave that made all the renames of each of `versions`.
fn making_all(versions: [Str]) -> List<Leg> {
  versions.map(written => Leg { renaming: renamed(written) })
}

test "undoing keeps later edits, under their old names" {
  before = customized(`{"a":1,"m":[{"id":"i"}]}`, `{"a":1,"m":[{"id":"i"}],"own":1}`)
  after = Content { config: config(`{"b":1,"n":[{"id":"i"}],"new":1,"own":1}`) }
  wave = making_all(["a>b m>n"])
  current = after.edited(config(`{"b":2,"n":[],"new":1,"own":1}`))
  undone = undo(before, after, current, wave, Map())
  expect gives(undone, `{"a":2,"m":[],"own":1}`) and undone.content.deleted == [path("m[i]")]

  clashing = after.edited(config(`{"b":1,"n":[{"id":"i"}],"new":2,"own":1}`))
  expect summary(undo(before, after, clashing, wave, Map()).raised) == "standard_removed new"
}

test "undoing a rename doesn't slip in an item that was deleted before the wave" {
  before = customized(menu("x=1"), `{}`)
  after = Content { ..before, config: config(`{"b":1}`) }
  wave = making_all(["m[x].n>b"])
  undone = undo(before, after, after.edited(config(`{"b":2}`)), wave, Map())
  expect gives(undone, `{}`, "rename_blocked m[x]")
  outcome = undo(before, after, after.edited(config(`{"b":1,"m":[{"id":"y"}]}`)), wave, Map())
  expect gives(outcome, menu("y"))
}

test "undoing asks nothing about an edit that only passes through a deleted item's id" {
  before = Content { config: config(`{"a":1}`), deleted: [path("n[x]")] }
  after = Content { ..before, config: config(`{"b":1}`) }
  wave = making_all(["a>m[x].n", "m[x].n>b"])
  expect gives(undo(before, after, after.edited(config(`{"b":2}`)), wave, Map()), `{"a":2}`)
}

test "undoing leaves the client's own setting alone where a rename wasn't made" {
  // In the second case, the site skips the version that had the setting.
  (base, site) = each((`{"a":1}`, `{"a":1,"b":1}`), (`{}`, `{"b":1}`))
  (before, renamings) = (customized(base, site), [renamed("a>b")])
  wave = upgrade(config(base), before, renamings, config(`{"b":1}`), Map())
  current = wave.content.edited(config(`{"b":4}`))
  undone = undo(before, wave.content, current, wave.legs, Map())
  expect gives(undone, site.replace(`"b":1`, `"b":4`))
}

test "undoing keeps a deletion whose setting passed through an item with a deleted id" {
  base = config(`{"g":{"b":1},"h":1}`)
  before = Content { config: base, deleted: [path("n[w]")] }
  renamings = [renamed("g>m[w].a"), renamed("m[w].a>h")]
  standard = config(`{"h":{"b":1}}`)
  asked = upgrade(base, before, renamings, standard, Map()).raised
  wave = upgrade(base, before, renamings, standard, decide_all(asked, :take_standard))

  current = wave.content.edited(config(`{"h":{}}`))
  decisions =
    decide_all(undo(before, wave.content, current, wave.legs, Map()).raised, :take_standard)
  expect undo(before, wave.content, current, wave.legs, decisions).content.config
    == config(`{"g":{},"h":1}`)
}
