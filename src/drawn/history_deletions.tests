// What has to hold of a client's deletions in any drawn history of a site.
import ../legs { renames_made }
import ../paths { Path, Step }
import ../retries
import ../samples { all_paths }
import ./choices { chose_path, ids_in, took_item }
import ./histories { Reversal }
import ./trails { is_within, new_place, Wave }

test "in any history, what a client deleted is still missing unless someone chose otherwise" (
  seed: Int,
) {
  for wave in histories.waves(seed) {
    for place in all_paths(wave.base) {
      if wave.before.config.at(place) is not none { continue }

      // A skipped version may have replaced the setting, and then only its value can identify it.
      is_same = wave.standard.at(wave.destination(place)) == wave.base.at(place)
      if wave.renamings.size > 1 and not (is_same and wave.base.at(place) is some(:value(_))) {
        continue
      }

      trail = wave.trail(place)

      // If its rename is blocked and not made, what's under the new name is the client's own.
      is_overruled = wave.outcome.raised.any(raised => {
        (raised.takes_standard() or raised.conflict.kind is :rename_blocked)
          and trail.any(stop => is_within(stop, raised.conflict.path))
      })

      expect is_overruled or wave.outcome.content.config.at(wave.destination(place)) is none
    }
  }
}

// This remembers deletions by id alone, so it shares nothing with how the sites remember them.
test "in any history, a deleted item is in no list until someone chooses to have it" (seed: Int) {
  for events in histories.draw(seed) {
    var gone = Set<Step>()
    for event in events {
      outcome = match event {
        :edited(before, after) => {
          gone = gone.union(Set.of(ids_in(before))).difference(Set.of(ids_in(after)))
          continue
        }
        :committed(wave) => wave.outcome
        :reversed(Reversal { wave, outcome: undone, .. }) => {
          // What the wave itself removed is given back, whatever has had its id since. If two lists
          // had the id, that may be just one of their items.
          (had, left) = (ids_in(wave.before.config), ids_in(wave.outcome.content.config))
          removed = had.filter(id => not left.has(id) or had.count(other => other == id) > 1)
          gone = gone.difference(Set.of(removed))
          undone
        }
      }

      for id in ids_in(outcome.content.config) {
        if gone.swap_remove(id) { expect took_item(outcome, id) }
      }
    }
  }
}

// The test above leaves out an id that the site still has in some other list.
test "in any history, no list gets an item with a deleted one's id unless someone chose that" (
  seed: Int,
) {
  for wave in histories.waves(seed) + histories.settled_waves(seed) {
    had = all_paths(wave.before.config).map(place => wave.destination(place))
    for place in all_paths(wave.outcome.content.config) {
      id = place[place.size - 1]
      if id is :item(_) and wave.before.deleted.any(deleted => deleted.last() == id) {
        expect had.has(place) or took_item(wave.outcome, id)
      }
    }
  }
}

test "in any history, a deleted item is remembered under its new name until the site has it" (
  seed: Int,
) {
  for wave in histories.waves(seed) {
    after = wave.outcome.content
    had = all_paths(wave.before.config).map(place => wave.destination(place))
    for deleted in wave.before.deleted {
      place = wave.destination(deleted)
      if after.config.at(place) is none {
        expect after.deleted.has(place)
      } else if paths.is_item(place) {
        expect had.has(place) or took_item(wave.outcome, place[place.size - 1])
      }
    }
  }
}

// What the site has after `count` versions' renames, including what blocked ones were told to add.
fn Wave.paths_after(self, count: Int) -> List<Path> {
  var found = all_paths(@before.config).map(place => @trail(place)[count])
  for raised in @outcome.raised {
    if not (raised.takes_standard() and raised.conflict.kind is :rename_blocked) { continue }
    for inside in all_paths(raised.conflict.standard else continue) {
      for done in 1..count {
        later = Wave { ..self, renamings: @renamings[done..count] }
        found.push(later.destination(raised.conflict.path + inside))
      }
    }
  }

  found
}

// In some version, this field of a deleted item has the name of one that the site has.
fn Wave.is_in_own_item(self, place: [Step]) -> Bool {
  items = @before.deleted.filter(deleted => deleted.last() is some(:item(_)))
  for count, name in @trail(place) {
    is_in_item = items.any(item => is_within(name, @trail(item)[count]))
    if is_in_item and @paths_after(count).has(name) { return true }
  }

  false
}

// Checks that none of the `gone` settings is back unasked, and returns their new names.
fn Wave.follow_gone(self, gone: [Path]) -> List<Path> {
  had = all_paths(@before.config).map(place => @destination(place))
  for place in settings_among(gone) {
    new = @destination(place)
    if @outcome.content.config.at(new) is none { continue }

    // The client's own setting may have that name, or be in an item that has a deleted one's.
    is_own = (had.has(new) and @before.config.at(new) is not none) or @is_in_own_item(place)
    expect is_own or chose_path(@outcome, @trail(place))
  }

  gone.map(place => @destination(place))
}

fn settings_among(all: [Path]) -> Set<Path> {
  Set.of(all.filter(place => place.last() is some(:setting(_))))
}

// The last names of the deletions that a reversal had left for one of the wave's versions.
fn Wave.awaited(self) -> List<Path> {
  var found = List<Path>()
  for at, retry in @before.retries.first_items(@renamings.size) {
    rest = Wave { ..self, renamings: @renamings[at + 1..] }
    found += retry.deleted.map(place => rest.destination(place))
  }

  found
}

// The reversed site's path for what was at `place` after `count` of the wave's versions. It has
// none if the next wave would take that path somewhere else.
fn Reversal.first_name(self, place: [Step], count: Int) -> Path? {
  made = renames_made(@wave.outcome.legs)
  again = @outcome.content.renamings(made)
  var name = copy place
  for at in reverse 0..count {
    older = new_place(made[at].inverse().paths, name)
    if new_place(again[at].paths, older) != name { return none }
    name = older
  }

  name
}

// Where the wave took those of its `gone` and awaited deletions that the next one takes elsewhere.
fn Reversal.left_behind(self, gone: [Path]) -> List<Path> {
  again = Wave { ..@wave, renamings: @outcome.content.renamings(@wave.renamings) }
  by_retry = gone.map(place => again.destination(place)) + again.awaited()
  var found = List<Path>()
  for nth, place in gone.map(first => @wave.destination(first)) + @wave.awaited() {
    if place != by_retry[nth] { found.push(place) }
  }

  found
}

// This keeps its own record of what the client has deleted. second_tries.tests checks those that a
// reversal leaves for a later version.
test "in any history, a site remembers just its deleted settings, and none is back unasked" (
  seed: Int,
) {
  for events in histories.draw_all(seed) {
    var gone = List<Path>(), around_waves = List<(List<Path>, List<Path>)>()
    for event in events {
      content = match event {
        :edited(before, after) => {
          gone = (gone + all_paths(before)).filter(place => after.at(place) is none)
          continue
        }
        :committed(wave) => {
          followed = (wave.follow_gone(gone) + wave.awaited()).filter(
            place => wave.outcome.content.config.at(place) is none
          )
          around_waves.push((gone, followed))
          gone = followed
          wave.outcome.content
        }
        :reversed(reversal) => {
          Reversal { wave, current, outcome } = reversal
          (before, after) = around_waves.pop() else panic("its wave came first")
          back = Wave { ..wave, renamings: wave.back(), before: current, outcome }
          put_back = all_paths(current.config).map(place => back.destination(place))
          for place in settings_among(before) {
            expect outcome.content.config.at(place) is none
              or put_back.has(place)
              or chose_path(outcome, wave.trail(place))
          }

          recent = gone.filter(place => not after.has(place))
          _ = back.follow_gone(recent)
          var since = (recent + reversal.left_behind(before)).filter_map(
            place => reversal.first_name(place, wave.renamings.size)
          )
          for at, retry in wave.before.retries.first_items(wave.renamings.size) {
            since += retry.deleted.filter_map(place => reversal.first_name(place, at + 1))
          }

          if current == wave.outcome.content { since = [] }
          gone = (before + since).filter(place => outcome.content.config.at(place) is none)
          outcome.content
        }
      }

      expect settings_among(content.deleted) == settings_among(gone)
    }
  }
}

// Some version renames the deleted `place` to a setting that the site has had there all along.
fn Wave.meets_own(self, place: [Step]) -> Bool {
  for count, name in @trail(place) {
    if @before.config.at(name) is not none and @trail(name)[..count + 1].all(was => was == name) {
      return true
    }
  }

  false
}

test "in any history, `client_owned` brings back no deleted setting" (seed: Int) {
  for wave in histories.settled_waves(seed) {
    _ = wave.follow_gone(wave.before.deleted.filter(place => not wave.meets_own(place)))
  }
}

test "in any history, a reversal forgets no deletion from before its wave or since" (seed: Int) {
  for reversal in histories.reversals(seed) {
    Reversal { wave, current, outcome } = reversal
    since = current.deleted.filter(place => not wave.outcome.content.deleted.has(place))
    for place in wave.before.deleted
        + since.filter_map(later => reversal.first_name(later, wave.renamings.size)) {
      expect outcome.content.deleted.has(place) == (outcome.content.config.at(place) is none)
    }

    awaited = retries.deleted(outcome.content.retries)
    for place in since.filter(later => reversal.first_name(later, wave.renamings.size) is none) {
      expect wave.trail_back(place).any(name => awaited.has(name))
    }
  }
}
