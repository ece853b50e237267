// What has to hold of items and their fields in any drawn reorganization of menus.
import random
import ../contents { Content }
import ../reversals
import ../samples { holds_value, path, value_paths }
import ../upgrades { Outcome }
import ./choices { gave_up_shown_value, took_value }
import ./histories
import ./reorganizations { Story, tag, tagged }

// Each story, with a random decision for each conflict.
fn decided_stories(seed: Int) -> List<(Story, Outcome)> {
  var rng = random.new(seed)
  reorganizations.draw(seed).map(story => {
    (story, histories.decided(edit rng, decisions => story.upgraded(decisions)))
  })
}

// The same, where the clients own every path.
fn settled_stories(seed: Int) -> List<(Story, Outcome)> {
  var rng = random.new(seed)
  reorganizations.draw(seed).map(story => {
    (story, histories.settled(edit rng, decisions => story.upgraded(decisions)))
  })
}

test "in any reorganization, a site with just a setting of its own gets the standard's menus" (
  seed: Int,
) {
  for story in reorganizations.draw(seed) {
    var own = story.base(), expected = story.latest()
    own.put(path("own"), :value("0"))
    expected.put(path("own"), :value("0"))
    outcome = Story { ..story, site: Content { config: own } }.upgraded()
    expect outcome.content == Content { config: expected } and outcome.raised == []
  }
}

// Checks that no item is doubled or brought back unasked, and returns the tags of those dropped.
fn Story.dropped_unasked(self, outcome: Outcome) -> List<Text> {
  (base, had, has) = (tagged(@base()), tagged(@site.config), tagged(outcome.content.config))
  for value, places in has {
    is_back = base.has(value) and not had.has(value)
    if places.size > 1 or is_back { expect took_value(outcome, value) }
  }

  had.keys().filter(value => {
    is_removed = base.has(value) and not tagged(@latest()).has(value)
    not (has.has(value) or is_removed or gave_up_shown_value(outcome, value))
  })
}

test "in any reorganization, no item is doubled, dropped or brought back unasked" (seed: Int) {
  for (story, outcome) in decided_stories(seed) { expect story.dropped_unasked(outcome) == [] }
}

// A standard's item that has no rename of its own may go with a list whose rename is blocked.
test "in any reorganization, `client_owned` drops no renamed item, and none of the client's" (
  seed: Int,
) {
  for (story, outcome) in settled_stories(seed) {
    for value in story.dropped_unasked(outcome) {
      expect tagged(story.base()).has(value)
      for at, renaming in story.renamings {
        for rename in renaming.paths {
          expect story.standards[at].at(rename.from + [tag]) != :value(value)
        }
      }
    }
  }
}

test "in any reorganization, a client's value stays in its item unless someone chose to drop it" (
  seed: Int,
) {
  for (story, outcome) in decided_stories(seed) + settled_stories(seed) {
    (inherited, kept) = (value_paths(story.base()), value_paths(outcome.content.config))
    for value, place in value_paths(story.site.config) {
      if inherited.has(value) { continue }
      new_place = kept.get(value) else {
        expect gave_up_shown_value(outcome, value)
        continue
      }

      some(:value(item)) =
        story.site.config.at(place[..place.size - 1] + [tag]) else panic("an item has a tag")

      // If a skipped version removed the item, a later one may have put another at its path.
      if inherited.has(item) and not value_paths(story.latest()).has(item) { continue }
      expect outcome.content.config.at(new_place[..new_place.size - 1] + [tag]) == :value(item)
        or gave_up_shown_value(outcome, item)
    }
  }
}

test "however many renames are blocked, a value is only dropped by a conflict that shows it" (
  seed: Int,
) {
  var rng = random.new(seed)
  for story in reorganizations.draw_crowded(seed) {
    outcomes = [
      histories.decided(edit rng, decisions => story.upgraded(decisions)),
      histories.settled(edit rng, decisions => story.upgraded(decisions)),
    ]
    inherited = value_paths(story.base())
    for outcome in outcomes {
      kept = value_paths(outcome.content.config)
      for value, _ in value_paths(story.site.config) {
        if inherited.has(value) or kept.has(value) { continue }
        expect gave_up_shown_value(outcome, value) or outcome.raised.any(one => {
          one.conflict.kind is :setting_returns
            and not one.takes_standard()
            and holds_value(one.conflict.standard, value)
        })
      }
    }
  }
}

test "in any reorganization, a field's rename reaches just the items inside its group" (seed: Int) {
  for (story, outcome) in decided_stories(seed) {
    [some(rename)] = story.fields else continue
    (base, kept) = (value_paths(story.base()), value_paths(outcome.content.config))
    for value, place in value_paths(story.site.config) {
      if place.last() != rename.from or base.has(value) { continue }
      new_place = kept.get(value) else continue

      // An item that the client has moved already goes by its old path.
      is_ahead = outcome.legs.any(leg => leg.ahead.any(move => place.starts_with(move.to)))
      if is_ahead { continue }
      expect new_place.last()
        == if place.starts_with(rename.within) { rename.to } else { rename.from }
    }
  }
}

test "in any reorganization, a reversal takes an edit back to where its value was" (seed: Int) {
  for (story, wave) in decided_stories(seed) {
    old_places = value_paths(story.site.config)
    for value, place in value_paths(wave.content.config) {
      old_place = old_places.get(value) else continue
      if place.last() == tag or took_value(wave, value) or gave_up_shown_value(wave, value) {
        continue
      }

      var edited = copy wave.content.config, expected = copy story.site.config
      edited.put(place, :value("0"))
      expected.put(old_place, :value("0"))
      current = wave.content.edited(edited)
      undone = reversals.undo(story.site, wave.content, current, wave.legs, Map())
      expect undone.content.config == expected and undone.raised == []
    }
  }
}

test "in any reorganization, skipping versions gives the same items and values as taking each" (
  seed: Int,
) {
  for story in reorganizations.draw(seed) {
    var site = copy story.site, raised = story.upgraded().raised
    for at, renaming in story.renamings {
      outcome =
        upgrades.upgrade(story.standards[at], site, [renaming], story.standards[at + 1], Map())
      site = outcome.content
      raised += outcome.raised
    }

    if raised.is_empty() {
      expect value_paths(story.upgraded().content.config) == value_paths(site.config)
    }
  }
}
