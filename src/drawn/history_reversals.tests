// What has to hold of a reversal in any drawn history of a site.
import ../conflicts { Choice }
import ../paths { Step }
import ../samples { all_paths, config, decide_all, holds_value, path, value_paths }
import ../tree { Node }
import ./choices { gave_up_setting }
import ./histories { Reversal }
import ./reorganizations
import ./trails { Wave, is_within }

// The wave didn't keep the site's setting, so it only has `value` because the standard does too.
fn Wave.gave_way_to_standard(self, value: Str, place: [Step]) -> Bool {
  gave_up_setting(@outcome, value, @trail(place)) or @outcome.raised.any(raised => {
    raised.takes_standard()
      and raised.conflict.kind is not :rename_blocked
      and holds_value(raised.conflict.standard, value)
  })
}

test "in any history, a reversal takes an edit of a setting back to where that setting was" (
  seed: Int,
) {
  for wave in histories.waves(seed) {
    after = wave.outcome.content
    for value, old_place in value_paths(wave.before.config) {
      place = wave.destination(old_place)
      if after.config.at(place) != :value(value) { continue }
      if wave.gave_way_to_standard(value, old_place) { continue }
      for new in [some(Node.value("0")), none] {
        var edited = copy after.config, expected = copy wave.before.config
        edited.put(place, new)
        expected.put(old_place, new)
        current = after.edited(edited)

        undone = wave.undone(current)
        if undone.raised.is_empty() { expect undone.content.config == expected }

        // Going back by one version, it only asks about a rename, and one of the choices is right.
        if wave.renamings.size > 1 { continue }
        expect undone.raised.all(raised => raised.conflict.kind is :rename_blocked)
        expect undone.raised.all(raised => is_within(place, raised.conflict.path))
        expect undone.raised.is_empty() or Choice.all.any(choice => {
          wave.undone(current, decide_all(undone.raised, choice)).content.config.at(old_place)
            == new
        })
      }
    }
  }
}

test "in any history, a reversal keeps each later value unless someone chose to drop it" (
  seed: Int,
) {
  for reversal in histories.reversals(seed) {
    Reversal { wave, current, outcome } = reversal
    for value, place in value_paths(current.config) {
      if wave.outcome.content.config.at(place) == :value(value) { continue }
      expect holds_value(outcome.content.config, value)
        or gave_up_setting(outcome, value, wave.trail_back(place))
    }
  }
}

test "in any history, a reversal gives back each value that no later edit touched" (seed: Int) {
  for reversal in histories.reversals(seed) {
    Reversal { wave, current, outcome } = reversal
    after = wave.outcome.content.config
    edited = all_paths(after).filter(place => current.config.at(place) != after.at(place))
    for value, place in value_paths(wave.before.config) {
      is_edited = edited.any(later => after.at(later) == :value(value))
      is_kept_over = outcome.raised.any(raised => {
        not raised.takes_standard()
          and (raised.conflict.kind is :rename_blocked
            or (raised.conflict.kind is not :both_reordered
              and is_within(place, raised.conflict.path)))
      })

      expect is_edited or is_kept_over or outcome.content.config.at(place) == :value(value)
    }
  }
}

test "a reversal asks nothing about an addition where neither side of its wave has anything" (
  seed: Int,
) {
  additions = [Node.value("0"), config(`{"own":0}`), :list(Map(), [])]
  for wave in histories.waves(seed) + reorganizations.waves(seed, reorganizations.draw(seed)) {
    (before, after) = (wave.before, wave.outcome.content)
    for place in histories.every_path().keys() + [path("own")] {
      if before.config.at(place) is not none or after.config.at(place) is not none { continue }
      if wave.trail_back(place).any(name => name != place) { continue }
      for addition in additions {
        var edited = copy after.config, expected = copy before.config
        edited.put(place, addition)
        expected.put(place, addition)
        undone = wave.undone(after.edited(edited))
        expect undone.raised == [] and undone.content.config == expected
      }
    }
  }
}
