// What has to hold of the client's and the standard's values in any drawn history of a site.
import json
import ../conflicts { Raised }
import ../paths { Step }
import ../retries
import ../samples { all_paths, holds_value, value_paths }
import ./choices { gave_up_setting }
import ./histories
import ./trails { Wave, is_within }

test "in any history, a client's value is under its new name unless someone chose to drop it" (
  seed: Int,
) {
  for wave in histories.waves(seed) + histories.settled_waves(seed) {
    for value, place in value_paths(wave.before.config) {
      if wave.base.at(place) == :value(value) { continue }
      expect wave.outcome.content.config.at(wave.destination(place)) == :value(value)
        or gave_up_setting(wave.outcome, value, wave.trail(place))
    }
  }
}

// The numbers in a conflict as it's sent, which in a history are its values.
fn values_shown(raised: Raised) -> List<Text> {
  json.encode(raised.view()).split_in(ascii_set(`:,{}[]`)).map(word => "{word}")
}

test "in any history, a client's value is only dropped if a conflict showed it" (seed: Int) {
  for wave in histories.waves(seed) + histories.settled_waves(seed) {
    kept = value_paths(wave.outcome.content.config)
    shown = wave.outcome.raised.flat_map(values_shown)
    for value, place in value_paths(wave.before.config) {
      expect wave.base.at(place) == :value(value) or kept.has(value) or shown.has(value)
    }
  }
}

// A reversal kept another setting at `place`, so the starting version's isn't the one that's there.
fn Wave.is_kept_place(self, place: [Step]) -> Bool {
  for at, name in @trail(place)[..@renamings.size] {
    if paths.is_within(name, retries.of_version(@before.retries, at).unmade) { return true }
  }

  false
}

test "in any history, a client's list or group in a value's place isn't added to unasked" (
  seed: Int,
) {
  for wave in histories.waves(seed) {
    for _, place in value_paths(wave.base) {
      own = wave.before.config.at(place) else continue
      if own is :value(_) or wave.is_kept_place(place) { continue }
      is_asked = wave.outcome.raised.any(raised => {
        around = raised.conflict.renamed_from + [raised.conflict.path]
        wave.trail(place).any(stop => around.any(start => is_within(stop, start)))
      })

      if is_asked { continue }
      merged = wave.outcome.content.config.at(wave.destination(place))
      expect merged is some(node) and all_paths(node).all(inside => own.at(inside) is not none)
    }
  }
}

test "in any history, an old standard's value only stays if someone chose to keep it" (seed: Int) {
  for wave in histories.waves(seed) {
    inherited = value_paths(wave.base)
    for value, place in value_paths(wave.outcome.content.config) {
      old_place = inherited.get(value) else continue
      if wave.before.config.at(old_place) != :value(value) { continue }

      // A decision in a reversal can leave a second copy of a value, which is the client's own.
      is_own_copy = all_paths(wave.before.config).any(other => {
        other != old_place
          and wave.before.config.at(other) == :value(value)
          and wave.destination(other) == place
      })

      if is_own_copy { continue }
      expect wave.standard.at(place) == :value(value) or wave.outcome.raised.any(raised => {
        not raised.takes_standard() and holds_value(raised.conflict.site, value)
      })
    }
  }
}

// The client set, deleted or replaced what's at `place`, and not just something inside it.
fn Wave.is_changed_at(self, place: [Step]) -> Bool {
  match (@base.at(place), @before.config.at(place)) {
    (none | some(:group(_)), some(:group(_))) => false
    (none | some(:list(_, _)), some(:list(_, _))) => false
    (was, own) => was != own
  }
}

// A conflict around `place` went to the site. Its path may be that of any of the wave's versions.
fn Wave.is_kept_at(self, place: [Step]) -> Bool {
  for raised in @outcome.raised {
    if raised.takes_standard() or raised.conflict.kind is :both_reordered { continue }
    for done in 0..=@renamings.size {
      kept = Wave { ..self, renamings: @renamings[done..] }.destination(raised.conflict.path)
      if is_within(place, kept) { return true }
    }
  }

  false
}

test "in any history, the standard's values arrive wherever the client has no say" (seed: Int) {
  for wave in histories.waves(seed) {
    changed = (all_paths(wave.base) + all_paths(wave.before.config))
      .filter(place => wave.is_changed_at(place))
      .map(place => wave.destination(place))
    for value, place in value_paths(wave.standard) {
      expect wave.outcome.content.config.at(place) == :value(value)
        or changed.any(around => is_within(place, around))
        or wave.is_kept_at(place)
    }
  }
}

test "in any history, `client_owned` settles every conflict of a wave that renames nothing" (
  seed: Int,
) {
  for wave in histories.settled_waves(seed) {
    if wave.renamings.all(renaming => renaming.paths.is_empty()) {
      expect wave.outcome.raised == []
    }
  }
}
