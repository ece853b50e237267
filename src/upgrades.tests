import json
import ./conflicts { Choice }
import ./drawn/choices { chose_path, gave_up_setting, ids_in, took_item }
import ./drawn/histories { Reversal }
import ./drawn/reorganizations
import ./drawn/trails { is_within, new_place, Wave }
import ./legs { renames_made }
import ./samples {
  all_paths, config, customized, decide_all, gives, holds_value, menu, path, renamed, value_paths,
}

test "a customization follows its setting through several versions" {
  site = customized(`{"a":1,"x":1}`, `{"a":2,"x":1}`)
  renamings = [renamed("a>b x>y"), renamed("b>g.c")]
  outcome = upgrade(config(`{"a":1,"x":1}`), site, renamings, config(`{"g":{"c":1},"y":5}`), Map())
  expect gives(outcome, `{"g":{"c":2},"y":5}`)
}

test "one decision keeps a client's own setting, even if it has the renamed one's value" {
  (base, standard) = (config(`{"a":1}`), config(`{"b":9}`))
  site = customized(`{"a":1}`, `{"a":1,"b":1}`)
  open = upgrade(base, site, [renamed("a>b")], standard, Map())
  (choice, expected) = each((Choice.keep_site, `{"b":1}`), (Choice.take_standard, `{"b":9}`))
  decided = upgrade(base, site, [renamed("a>b")], standard, decide_all(open.raised, choice))
  expect gives(decided, expected, "rename_blocked b") and decided.open_conflicts() == 0
}

test "a place that was kept from one rename can be given up to a later one" {
  (base, standard) = (config(`{"a":1,"c":1}`), config(`{"b":9}`))
  site = customized(`{"a":1,"c":1}`, `{"a":1,"b":2,"c":1}`)
  renamings = [renamed("a>b"), renamed("c>b")]
  [first, second] =
    upgrade(base, site, renamings, standard, Map()).raised else panic("both are blocked")
  decisions = Map.of_pairs([(first.id, Choice.keep_site), (second.id, Choice.take_standard)])
  expect gives(
    upgrade(base, site, renamings, standard, decisions),
    `{"b":9}`,
    "rename_blocked b, rename_blocked b",
  )
}

test "a setting that a later version moves into a kept place is still merged" {
  (base, standard) = (`{"a":{"y":0},"c":1}`, config(`{"g":{"c":2,"y":0}}`))
  (value, expected, found) = each(
    ("1", `{"g":{"c":2,"x":0}}`, "rename_blocked g"),
    ("3", `{"g":{"c":3,"x":0}}`, "rename_blocked g, both_changed g.c"),
  )
  site = customized(base, `{"a":{"y":0},"g":{"x":0},"c":` + value + `}`)
  expect gives(
    upgrade(config(base), site, [renamed("a>g"), renamed("c>g.c")], standard, Map()),
    expected,
    found,
  )
}

test "a deleted item is kept out after the standard drops it, renames its list and adds it again" {
  (v1, v2, v3) = (config(menu("a b")), config(menu("a")), config(`{"nav":[{"id":"a"},{"id":"b"}]}`))
  at_v2 = upgrade(v1, customized(menu("a b"), menu("a")), [], v2, Map())
  expect gives(at_v2, menu("a"))

  at_v3 = upgrade(v2, at_v2.content, [renamed("m>nav")], v3, Map())
  expect gives(at_v3, `{"nav":[{"id":"a"}]}`, "item_returns nav[b]")
  expect at_v3.content.deleted == [path("nav[b]")]
  expect gives(upgrade(v3, at_v3.content, [], v3, Map()), `{"nav":[{"id":"a"}]}`)
}

test "a client's own item isn't taken for one that they deleted from a renamed list" {
  (base, standard) = (`{"n":[{"id":"x"}]}`, config(menu("x")))
  site = customized(base, `{"m":[{"id":"x","n":1}],"n":[]}`)
  expect gives(
    upgrade(config(base), site, [renamed("n>m")], standard, Map()),
    menu("x=1"),
    "rename_blocked m",
  )
}

test "an item stays in its renamed list, though the list's new name once had a deleted one" {
  deleted: List<Path> = [path("m[x]"), path("m[x].n")]
  site = Content { config: config(`{"n":[{"id":"x","n":1}]}`), deleted }
  outcome = upgrade(config(`{"n":[{"id":"x"}]}`), site, [renamed("n>m")], config(menu("x")), Map())
  expect gives(outcome, menu("x=1")) and outcome.content.deleted == []
}

test "a rename into such an item doesn't bring back the deleted one's field unasked" {
  base = config(`{"a":1,"n":[{"id":"x"}]}`)
  site = Content { config: base, deleted: [path("m[x]"), path("m[x].n")] }
  versions = each(["n>m a>m[x].n", ""], ["n>m", "a>m[x].n"])
  expect gives(
    upgrade(base, site, versions.map(written => renamed(written)), config(menu("x=1")), Map()),
    menu("x"),
    "setting_returns m[x].n",
  )
}

test "a deleted item doesn't come back in another list by way of a rename of its field" {
  base = menu("b=1")
  standard = config(`{"foot":[{"id":"b","label":2,"n":1},{"id":"c"}],"m":[]}`)
  (site, renamings) = (customized(base, menu("")), [renamed("m[b].n>foot[b].n")])
  open = upgrade(config(base), site, renamings, standard, Map())
  expect gives(open, `{"foot":[{"id":"c"}],"m":[]}`, "rename_blocked foot[b]")
  expect open.content.deleted == [path("m[b]"), path("foot[b].n"), path("foot[b]")]

  expect gives(
    upgrade(config(base), site, renamings, standard, decide_all(open.raised, :take_standard)),
    `{"foot":[{"id":"b","label":2},{"id":"c"}],"m":[]}`,
    "rename_blocked foot[b]",
  )
}

test "a setting that moves into an item that was deleted long ago is shown as the client's" {
  site = Content { config: config(`{"a":2,"m":[]}`), deleted: [path("m[b]")] }
  (base, renamings, standard) = (config(`{"a":1,"m":[]}`), [renamed("a>m[b].n")], menu("b=1"))
  open = upgrade(base, site, renamings, config(standard), Map())
  expect gives(open, menu(""), "rename_blocked m[b]")
  expect open.raised[0].conflict.renamed_from == [path("a")]

  expect gives(
    upgrade(base, site, renamings, config(standard), decide_all(open.raised, :take_standard)),
    menu("b=2"),
    "rename_blocked m[b]",
  )
}

test "a rename only brings back a deleted setting by one decision, which shows all of it" {
  (renaming, standard, taken, kept, found) = each(
    ("a>g", `{"g":{"n":1}}`, `{"g":{"n":2}}`, `{}`, "g"),
    ("a>g.a", `{"g":{"a":{"n":1},"n":0}}`, `{"g":{"a":{"n":2},"n":0}}`, `{}`, "g"),
    ("a.n>h.b g>h", `{"a":{},"h":{"b":1}}`, `{"a":{},"h":{"b":2}}`, `{"a":{}}`, "h"),
  )
  (base, renamings) = (config(`{"a":{"n":1}}`), [renamed(renaming)])
  site = customized(`{"a":{"n":1},"g":{"n":0}}`, `{"a":{"n":2}}`)
  open = upgrade(base, site, renamings, config(standard), Map())
  expect gives(open, kept, "setting_returns {found}")
  expect open.raised[0].conflict.standard == config(taken).at(path(found))
  expect open.raised[0].conflict.renamed_from == renamings[0].paths.map(rename => rename.from)

  expect gives(
    upgrade(base, site, renamings, config(standard), decide_all(open.raised, :take_standard)),
    taken,
    "setting_returns {found}",
  )
}

test "a deleted setting that a blocked rename shows isn't asked about again" {
  (base, standard) = (`{"a":1,"g":{"n":0}}`, `{"h":{"a":1,"n":0}}`)
  (site, renamings) = (customized(base, `{"a":1}`), [renamed("a>g.a"), renamed("g>h")])
  open = upgrade(config(base), site, renamings, config(standard), Map())
  decisions = decide_all(open.raised, :take_standard)
  expect gives(
    upgrade(config(base), site, renamings, config(standard), decisions),
    standard,
    "rename_blocked g",
  )
}

test "a kept place that a later version renames to a deleted setting is asked about there" {
  base = config(`{"b":1}`)
  site = customized(`{"a":1,"b":1}`, `{"g":2}`)
  expect gives(
    upgrade(base, site, [renamed("b>g"), renamed("g>a")], config(`{"a":1}`), Map()),
    `{}`,
    "rename_blocked g, setting_returns a",
  )
}

test "a kept place that the standard has since dropped doesn't hide a deletion beside it" {
  base = `{"a":1,"b":1,"m":[]}`
  site = Content { config: config(`{"a":2,"m":[]}`), deleted: [path("m[x]")] }
  renamings = [renamed("a>m[x].n"), renamed("m>g b>g.b")]
  expect gives(
    upgrade(config(base), site, renamings, config(`{"g":{"b":1}}`), Map()),
    `{"g":{}}`,
    "rename_blocked m[x]",
  )
}

test "a list that the client emptied isn't filled again when the standard gives its entries ids" {
  (base, standard) = (`{"m":["a","b"],"n":1}`, menu("a=1 b"))
  site = customized(base, `{"m":[],"n":1}`)
  (renaming, found) = each(("", "both_changed m"), ("n>m[a].n", "rename_blocked m"))
  renamings = [renamed(renaming)]
  open = upgrade(config(base), site, renamings, config(standard), Map())
  expect gives(open, menu(""), found)

  decisions = decide_all(open.raised, :take_standard)
  expect gives(upgrade(config(base), site, renamings, config(standard), decisions), standard, found)
}

test "a deleted setting's rename doesn't hide that both sides changed its new parent" {
  base = `{"a":1,"g":5}`
  site = customized(base, `{"g":6}`)
  expect gives(
    upgrade(config(base), site, [renamed("a>g.a")], config(`{"g":{"a":1}}`), Map()),
    `{"g":6}`,
    "rename_blocked g",
  )
}

test "a rename into a new item doesn't count as the standard reordering its list" {
  base = `{"m":[{"id":"a"},{"id":"b"}],"x":1}`
  (items, expected) = each(
    (`{"id":"b"},{"id":"a"}`, menu("new=1 b a")),
    (
      `{"id":"a"},{"id":"b"},{"id":"new","own":1}`,
      `{"m":[{"id":"a"},{"id":"b"},{"id":"new","n":1,"own":1}]}`,
    ),
  )
  site = customized(base, `{"x":1,"m":[` + items + `]}`)
  expect gives(
    upgrade(config(base), site, [renamed("x>m[new].n")], config(menu("new=1 a b")), Map()),
    expected,
  )
}

fn with_phone(items: Str) -> Text { menu(items).replace(`"m":`, `"phone":1,"m":`) }

test "a rename into an item leaves its list's order alone, even if nothing else tells them apart" {
  (own, standard, expected) = each(("a b n", "n=1 a b", "a b n=1"), ("b a", "a b n=1", "b n=1 a"))
  base = with_phone("a b")
  site = customized(base, with_phone(own))
  expect gives(
    upgrade(config(base), site, [renamed("phone>m[n].n")], config(menu(standard)), Map()),
    menu(expected),
  )
}

test "a blocked rename into an item leaves its list's order alone" {
  (start, own, choice, expected, found) = each(
    ("n a b", "a b", Choice.take_standard, "n=1 a b", "rename_blocked m[n]"),
    ("a b", "a b n=2", Choice.keep_site, "a b n=2", "rename_blocked m[n].n"),
  )
  (base, standard) = (with_phone(start), config(menu("n=1 a b")))
  (site, renamings) = (customized(base, with_phone(own)), [renamed("phone>m[n].n")])
  decisions = decide_all(upgrade(config(base), site, renamings, standard, Map()).raised, choice)
  expect gives(upgrade(config(base), site, renamings, standard, decisions), menu(expected), found)
}

test "a rename into a new item asks nothing of a client who deleted the group that it's all in" {
  (base, standard) = (`{"g":{"a":1}}`, config(`{"g":` + menu("x=1") + `}`))
  expect gives(
    upgrade(config(base), customized(base, `{}`), [renamed("g.a>g.m[x].n")], standard, Map()),
    `{}`,
  )
}

test "in any history, a client's value is under its new name unless someone chose to drop it" (
  seed: Int,
) {
  for wave in histories.waves(seed) + histories.settled_waves(seed) {
    for value, place in value_paths(wave.before.config) {
      if wave.base.at(place) == :value(value) { continue }
      expect wave.outcome.content.config.at(wave.destination(place)) == :value(value)
        or gave_up_setting(wave.outcome, value, wave.trail(place))
    }
  }
}

// The numbers in a conflict as it's sent, which in a history are its values.
fn values_shown(raised: Raised) -> List<Text> {
  json.encode(raised.view()).split_in(ascii_set(`:,{}[]`)).map(word => "{word}")
}

test "in any history, a client's value is only dropped if a conflict showed it" (seed: Int) {
  for wave in histories.waves(seed) + histories.settled_waves(seed) {
    kept = value_paths(wave.outcome.content.config)
    shown = wave.outcome.raised.flat_map(values_shown)
    for value, place in value_paths(wave.before.config) {
      expect wave.base.at(place) == :value(value) or kept.has(value) or shown.has(value)
    }
  }
}

test "in any history, what a client deleted is still missing unless someone chose otherwise" (
  seed: Int,
) {
  for wave in histories.waves(seed) {
    for place in all_paths(wave.base) {
      if wave.before.config.at(place) is not none { continue }

      // A skipped version may have replaced the setting, and then only its value can identify it.
      is_same = wave.standard.at(wave.destination(place)) == wave.base.at(place)
      if wave.renamings.size > 1 and not (is_same and wave.base.at(place) is some(:value(_))) {
        continue
      }

      trail = wave.trail(place)

      // If its rename is blocked and not made, what's under the new name is the client's own.
      is_overruled = wave.outcome.raised.any(raised => {
        (raised.takes_standard() or raised.conflict.kind is :rename_blocked)
          and trail.any(stop => is_within(stop, raised.conflict.path))
      })

      expect is_overruled or wave.outcome.content.config.at(wave.destination(place)) is none
    }
  }
}

// A reversal kept another setting at `place`, so the starting version's isn't the one that's there.
fn Wave.is_kept_place(self, place: [Step]) -> Bool {
  for at, name in @trail(place)[..@renamings.size] {
    if paths.is_within(name, retries.of_version(@before.retries, at).unmade) { return true }
  }

  false
}

test "in any history, a client's list or group in a value's place isn't added to unasked" (
  seed: Int,
) {
  for wave in histories.waves(seed) {
    for _, place in value_paths(wave.base) {
      own = wave.before.config.at(place) else continue
      if own is :value(_) or wave.is_kept_place(place) { continue }
      is_asked = wave.outcome.raised.any(raised => {
        around = raised.conflict.renamed_from + [raised.conflict.path]
        wave.trail(place).any(stop => around.any(start => is_within(stop, start)))
      })

      if is_asked { continue }
      merged = wave.outcome.content.config.at(wave.destination(place))
      expect merged is some(node) and all_paths(node).all(inside => own.at(inside) is not none)
    }
  }
}

test "in any history, an old standard's value only stays if someone chose to keep it" (seed: Int) {
  for wave in histories.waves(seed) {
    inherited = value_paths(wave.base)
    for value, place in value_paths(wave.outcome.content.config) {
      old_place = inherited.get(value) else continue
      if wave.before.config.at(old_place) != :value(value) { continue }

      // A decision in a reversal can leave a second copy of a value, which is the client's own.
      is_own_copy = all_paths(wave.before.config).any(other => {
        other != old_place
          and wave.before.config.at(other) == :value(value)
          and wave.destination(other) == place
      })

      if is_own_copy { continue }
      expect wave.standard.at(place) == :value(value) or wave.outcome.raised.any(raised => {
        not raised.takes_standard() and holds_value(raised.conflict.site, value)
      })
    }
  }
}

// The client set, deleted or replaced what's at `place`, and not just something inside it.
fn Wave.is_changed_at(self, place: [Step]) -> Bool {
  match (@base.at(place), @before.config.at(place)) {
    (none | some(:group(_)), some(:group(_))) => false
    (none | some(:list(_, _)), some(:list(_, _))) => false
    (was, own) => was != own
  }
}

// A conflict around `place` went to the site. Its path may be that of any of the wave's versions.
fn Wave.is_kept_at(self, place: [Step]) -> Bool {
  for raised in @outcome.raised {
    if raised.takes_standard() or raised.conflict.kind is :both_reordered { continue }
    for done in 0..=@renamings.size {
      kept = Wave { ..self, renamings: @renamings[done..] }.destination(raised.conflict.path)
      if is_within(place, kept) { return true }
    }
  }

  false
}

test "in any history, the standard's values arrive wherever the client has no say" (seed: Int) {
  for wave in histories.waves(seed) {
    changed = (all_paths(wave.base) + all_paths(wave.before.config))
      .filter(place => wave.is_changed_at(place))
      .map(place => wave.destination(place))
    for value, place in value_paths(wave.standard) {
      expect wave.outcome.content.config.at(place) == :value(value)
        or changed.any(around => is_within(place, around))
        or wave.is_kept_at(place)
    }
  }
}

// This remembers deletions by id alone, so it shares nothing with how the sites remember them.
test "in any history, a deleted item is in no list until someone chooses to have it" (seed: Int) {
  for events in histories.draw(seed) {
    var gone = Set<Step>()
    for event in events {
      outcome = match event {
        :edited(before, after) => {
          gone = gone.union(Set.of(ids_in(before))).difference(Set.of(ids_in(after)))
          continue
        }
        :committed(wave) => wave.outcome
        :reversed(Reversal { wave, outcome: undone, .. }) => {
          // What the wave itself removed is given back, whatever has had its id since. If two lists
          // had the id, that may be just one of their items.
          (had, left) = (ids_in(wave.before.config), ids_in(wave.outcome.content.config))
          removed = had.filter(id => not left.has(id) or had.count(other => other == id) > 1)
          gone = gone.difference(Set.of(removed))
          undone
        }
      }

      for id in ids_in(outcome.content.config) {
        if gone.swap_remove(id) { expect took_item(outcome, id) }
      }
    }
  }
}

// The test above leaves out an id that the site still has in some other list.
test "in any history, no list gets an item with a deleted one's id unless someone chose that" (
  seed: Int,
) {
  for wave in histories.waves(seed) + histories.settled_waves(seed) {
    had = all_paths(wave.before.config).map(place => wave.destination(place))
    for place in all_paths(wave.outcome.content.config) {
      id = place[place.size - 1]
      if id is :item(_) and wave.before.deleted.any(deleted => deleted.last() == id) {
        expect had.has(place) or took_item(wave.outcome, id)
      }
    }
  }
}

test "in any history, a deleted item is remembered under its new name until the site has it" (
  seed: Int,
) {
  for wave in histories.waves(seed) {
    after = wave.outcome.content
    had = all_paths(wave.before.config).map(place => wave.destination(place))
    for deleted in wave.before.deleted {
      place = wave.destination(deleted)
      if after.config.at(place) is none {
        expect after.deleted.has(place)
      } else if paths.is_item(place) {
        expect had.has(place) or took_item(wave.outcome, place[place.size - 1])
      }
    }
  }
}

// What the site has after `count` versions' renames, including what blocked ones were told to add.
fn Wave.paths_after(self, count: Int) -> List<Path> {
  var found = all_paths(@before.config).map(place => @trail(place)[count])
  for raised in @outcome.raised {
    if not (raised.takes_standard() and raised.conflict.kind is :rename_blocked) { continue }
    for inside in all_paths(raised.conflict.standard else continue) {
      for done in 1..count {
        later = Wave { ..self, renamings: @renamings[done..count] }
        found.push(later.destination(raised.conflict.path + inside))
      }
    }
  }

  found
}

// In some version, this field of a deleted item has the name of one that the site has.
fn Wave.is_in_own_item(self, place: [Step]) -> Bool {
  items = @before.deleted.filter(deleted => deleted.last() is some(:item(_)))
  for count, name in @trail(place) {
    is_in_item = items.any(item => is_within(name, @trail(item)[count]))
    if is_in_item and @paths_after(count).has(name) { return true }
  }

  false
}

// Checks that none of the `gone` settings is back unasked, and returns their new names.
fn Wave.follow_gone(self, gone: [Path]) -> List<Path> {
  had = all_paths(@before.config).map(place => @destination(place))
  for place in settings_among(gone) {
    new = @destination(place)
    if @outcome.content.config.at(new) is none { continue }

    // The client's own setting may have that name, or be in an item that has a deleted one's.
    is_own = (had.has(new) and @before.config.at(new) is not none) or @is_in_own_item(place)
    expect is_own or chose_path(@outcome, @trail(place))
  }

  gone.map(place => @destination(place))
}

fn settings_among(all: [Path]) -> Set<Path> {
  Set.of(all.filter(place => place.last() is some(:setting(_))))
}

// The last names of the deletions that a reversal had left for one of the wave's versions.
fn Wave.awaited(self) -> List<Path> {
  var found = List<Path>()
  for at, retry in @before.retries.first_items(@renamings.size) {
    rest = Wave { ..self, renamings: @renamings[at + 1..] }
    found += retry.deleted.map(place => rest.destination(place))
  }

  found
}

// The reversed site's path for what was at `place` after `count` of the wave's versions. It has
// none if the next wave would take that path somewhere else.
fn Reversal.first_name(self, place: [Step], count: Int) -> Path? {
  made = renames_made(@wave.outcome.legs)
  again = @outcome.content.renamings(made)
  var name = copy place
  for at in reverse 0..count {
    older = new_place(made[at].inverse().paths, name)
    if new_place(again[at].paths, older) != name { return none }
    name = older
  }

  name
}

// Where the wave took those of its `gone` and awaited deletions that the next one takes elsewhere.
fn Reversal.left_behind(self, gone: [Path]) -> List<Path> {
  again = Wave { ..@wave, renamings: @outcome.content.renamings(@wave.renamings) }
  by_retry = gone.map(place => again.destination(place)) + again.awaited()
  var found = List<Path>()
  for nth, place in gone.map(first => @wave.destination(first)) + @wave.awaited() {
    if place != by_retry[nth] { found.push(place) }
  }

  found
}

// This keeps its own record of what the client has deleted. src/retries.tests checks those that a
// reversal leaves for a later version.
test "in any history, a site remembers just its deleted settings, and none is back unasked" (
  seed: Int,
) {
  for events in histories.draw_all(seed) {
    var gone = List<Path>(), around_waves = List<(List<Path>, List<Path>)>()
    for event in events {
      content = match event {
        :edited(before, after) => {
          gone = (gone + all_paths(before)).filter(place => after.at(place) is none)
          continue
        }
        :committed(wave) => {
          followed = (wave.follow_gone(gone) + wave.awaited()).filter(
            place => wave.outcome.content.config.at(place) is none
          )
          around_waves.push((gone, followed))
          gone = followed
          wave.outcome.content
        }
        :reversed(reversal) => {
          Reversal { wave, current, outcome } = reversal
          (before, after) = around_waves.pop() else panic("its wave came first")
          back = Wave { ..wave, renamings: wave.back(), before: current, outcome }
          put_back = all_paths(current.config).map(place => back.destination(place))
          for place in settings_among(before) {
            expect outcome.content.config.at(place) is none
              or put_back.has(place)
              or chose_path(outcome, wave.trail(place))
          }

          recent = gone.filter(place => not after.has(place))
          _ = back.follow_gone(recent)
          var since = (recent + reversal.left_behind(before)).filter_map(
            place => reversal.first_name(place, wave.renamings.size)
          )
          for at, retry in wave.before.retries.first_items(wave.renamings.size) {
            since += retry.deleted.filter_map(place => reversal.first_name(place, at + 1))
          }

          if current == wave.outcome.content { since = [] }
          gone = (before + since).filter(place => outcome.content.config.at(place) is none)
          outcome.content
        }
      }

      expect settings_among(content.deleted) == settings_among(gone)
    }
  }
}

// Some version renames the deleted `place` to a setting that the site has had there all along.
fn Wave.meets_own(self, place: [Step]) -> Bool {
  for count, name in @trail(place) {
    if @before.config.at(name) is not none and @trail(name)[..count + 1].all(was => was == name) {
      return true
    }
  }

  false
}

test "in any history, `client_owned` brings back no deleted setting" (seed: Int) {
  for wave in histories.settled_waves(seed) {
    _ = wave.follow_gone(wave.before.deleted.filter(place => not wave.meets_own(place)))
  }
}

test "in any history, `client_owned` settles every conflict of a wave that renames nothing" (
  seed: Int,
) {
  for wave in histories.settled_waves(seed) {
    if wave.renamings.all(renaming => renaming.paths.is_empty()) {
      expect wave.outcome.raised == []
    }
  }
}

test "in any history, a reversal forgets no deletion from before its wave or since" (seed: Int) {
  for reversal in histories.reversals(seed) {
    Reversal { wave, current, outcome } = reversal
    since = current.deleted.filter(place => not wave.outcome.content.deleted.has(place))
    for place in wave.before.deleted
        + since.filter_map(later => reversal.first_name(later, wave.renamings.size)) {
      expect outcome.content.deleted.has(place) == (outcome.content.config.at(place) is none)
    }

    awaited = retries.deleted(outcome.content.retries)
    for place in since.filter(later => reversal.first_name(later, wave.renamings.size) is none) {
      expect wave.trail_back(place).any(name => awaited.has(name))
    }
  }
}

// The wave didn't keep the site's setting, so it only has `value` because the standard does too.
fn Wave.gave_way_to_standard(self, value: Str, place: [Step]) -> Bool {
  gave_up_setting(@outcome, value, @trail(place)) or @outcome.raised.any(raised => {
    raised.takes_standard()
      and raised.conflict.kind is not :rename_blocked
      and holds_value(raised.conflict.standard, value)
  })
}

test "in any history, a reversal takes an edit of a setting back to where that setting was" (
  seed: Int,
) {
  for wave in histories.waves(seed) {
    after = wave.outcome.content
    for value, old_place in value_paths(wave.before.config) {
      place = wave.destination(old_place)
      if after.config.at(place) != :value(value) { continue }
      if wave.gave_way_to_standard(value, old_place) { continue }
      for new in [some(Node.value("0")), none] {
        var edited = copy after.config, expected = copy wave.before.config
        edited.put(place, new)
        expected.put(old_place, new)
        current = after.edited(edited)

        undone = wave.undone(current)
        if undone.raised.is_empty() { expect undone.content.config == expected }

        // Going back by one version, it only asks about a rename, and one of the choices is right.
        if wave.renamings.size > 1 { continue }
        expect undone.raised.all(raised => raised.conflict.kind is :rename_blocked)
        expect undone.raised.all(raised => is_within(place, raised.conflict.path))
        expect undone.raised.is_empty() or Choice.all.any(choice => {
          wave.undone(current, decide_all(undone.raised, choice)).content.config.at(old_place)
            == new
        })
      }
    }
  }
}

test "in any history, a reversal keeps each later value unless someone chose to drop it" (
  seed: Int,
) {
  for reversal in histories.reversals(seed) {
    Reversal { wave, current, outcome } = reversal
    for value, place in value_paths(current.config) {
      if wave.outcome.content.config.at(place) == :value(value) { continue }
      expect holds_value(outcome.content.config, value)
        or gave_up_setting(outcome, value, wave.trail_back(place))
    }
  }
}

test "in any history, a reversal gives back each value that no later edit touched" (seed: Int) {
  for reversal in histories.reversals(seed) {
    Reversal { wave, current, outcome } = reversal
    after = wave.outcome.content.config
    edited = all_paths(after).filter(place => current.config.at(place) != after.at(place))
    for value, place in value_paths(wave.before.config) {
      is_edited = edited.any(later => after.at(later) == :value(value))
      is_kept_over = outcome.raised.any(raised => {
        not raised.takes_standard()
          and (raised.conflict.kind is :rename_blocked
            or (raised.conflict.kind is not :both_reordered
              and is_within(place, raised.conflict.path)))
      })

      expect is_edited or is_kept_over or outcome.content.config.at(place) == :value(value)
    }
  }
}

test "a reversal asks nothing about an addition where neither side of its wave has anything" (
  seed: Int,
) {
  additions = [Node.value("0"), config(`{"own":0}`), :list(Map(), [])]
  for wave in histories.waves(seed) + reorganizations.waves(seed, reorganizations.draw(seed)) {
    (before, after) = (wave.before, wave.outcome.content)
    for place in histories.every_path().keys() + [path("own")] {
      if before.config.at(place) is not none or after.config.at(place) is not none { continue }
      if wave.trail_back(place).any(name => name != place) { continue }
      for addition in additions {
        var edited = copy after.config, expected = copy before.config
        edited.put(place, addition)
        expected.put(place, addition)
        undone = wave.undone(after.edited(edited))
        expect undone.raised == [] and undone.content.config == expected
      }
    }
  }
}
