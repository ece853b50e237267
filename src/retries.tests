// Draws waves that are edited, reversed and tried again.
import random
import ./conflicts { Decisions, Raised }
import ./histories { all_paths, value_paths, values_in, Wave }
import ./paths { Path, Step }
import ./renames { Renaming }
import ./reorganizations
import ./tree { Node }
import ./upgrades { Content, Outcome }

// `again` is `wave` once more, with `keep_site` for each conflict that wasn't decided the first
// time.
data Attempt { wave: Wave, current: Content, undone: Outcome, again: Outcome }

fn Wave.attempt(self, current: Content, undone: Outcome) -> Attempt {
  var decisions = Decisions()
  for one in @outcome.raised { decisions[one.id] = one.choice else continue }
  again = upgrades.upgrade(@base, undone.content, @renamings, @standard, decisions)
  Attempt { wave: self, current, undone, again }
}

fn attempts(seed: Int) -> List<Attempt> {
  var rng = random.new(seed), found = List<Attempt>()
  stories = reorganizations.draw_reusing(seed)
  for wave in histories.reusing_waves(seed) + reorganizations.waves(seed, stories) {
    for _ in 0..3 {
      current = wave.outcome.content.edited(wave.edits(edit rng))
      undone = histories.decided(edit rng, decisions => wave.undone(current, decisions))
      found.push(wave.attempt(current, undone))
    }
  }

  found
}

// They're mostly at the paths that the wave renames. The new values are negative.
fn Wave.edits(self, edit rng: random.Rng) -> Node {
  var config = copy @outcome.content.config
  vacated = @renamings.flat_map(renaming => renaming.paths.map(rename => rename.from))
  for nth in 1..=rng.between(1, 3) {
    existing = all_paths(config)
    reused = existing.filter(place => @returns_to(place) != place)
    places = match rng.below(6) {
      0 => vacated.filter(place => config.room(place) == place.size)
      1..=3 => reused
      else => existing
    }

    var place = rng.choice(places) else continue
    if config.at(place) is not none and rng.chance(0.4) {
      _ = config.detach(place)
      continue
    }

    if config.at(place) is some(:list(_, _)) { place.push(:item("own")) }
    if paths.is_item(place) or config.at(place) is some(:group(_)) { place.push(:setting("own")) }
    config.put(place, :value("-{nth}"))
  }

  config
}

fn trail(renamings: [Renaming], place: [Step]) -> List<Path> {
  var names: List<Path> = [place]
  for renaming in renamings { names += renaming.follow([names[names.size - 1]]) }
  names
}

// Where `place` is after the wave, and as each of its versions is undone.
fn Wave.trail_back(self, place: [Step]) -> List<Path> {
  made = upgrades.renames_made(@renamings, @outcome.skipped, @outcome.detours)
  trail(upgrades.backward(made), place)
}

// Where the renames alone would take `place`, back and then forward again.
fn Wave.returns_to(self, place: [Step]) -> Path {
  trail(@renamings, @trail_back(place)[@renamings.size])[@renamings.size]
}

fn Raised.chosen_side(self) -> Node? {
  if @takes_standard() { @conflict.standard } else { @conflict.site }
}

// Someone chose a side of a conflict that had one of `names`.
fn Outcome.was_told_to_have(self, names: [Path]) -> Bool {
  @raised.any(one => {
    (around, chosen) = (one.conflict.path, one.chosen_side())
    names.any(name => name.starts_with(around) and chosen?.at(name[around.size..]) is not none)
  })
}

test "reversing a wave and trying it again brings back nothing that's deleted, unasked" (
  seed: Int,
) {
  for Attempt { wave, current, undone, again } in attempts(seed) {
    restored = undone.raised.flat_map(one => values_in(one.chosen_side()))
    earlier = wave.before.deleted.map(place => trail(wave.renamings, place)[wave.renamings.size])
    for place in current.deleted {
      // The wave also records what a decision kept out, which the client never had.
      if wave.outcome.content.deleted.has(place) and not earlier.has(place) { continue }
      back = again.content.config.at(place) else continue
      names = wave.trail_back(place)

      // An old item is at that path if it's kept from its rename.
      stays = again.skipped.join([]).any(rename => {
        rename.is_item() and names.any(name => name.starts_with(rename.from))
      })

      if stays and (back is not :value(_) or wave.standard.at(place) != back) { continue }

      // A decision in the reversal only counts if it's about the same setting or item.
      is_same = wave.returns_to(place) == place
        or values_in(wave.outcome.content.config.at(place)).any(value => restored.has(value))
      expect again.was_told_to_have(names) or (is_same and undone.was_told_to_have(names))
    }
  }
}

test "what a reversal was told to keep is at the same path after the next wave" (seed: Int) {
  for Attempt { wave, current, undone, again } in attempts(seed) {
    chosen = undone.raised.flat_map(one => values_in(one.chosen_side()))
    kept = value_paths(undone.content.config)
    for value, place in value_paths(current.config) {
      if not (value.starts_with("-") and chosen.has(value) and kept.has(value)) { continue }

      // A conflict may be holding up one of the renames that lead it back there.
      names = wave.trail_back(place)
      expect again.content.config.at(place) == :value(value) or again.raised.any(one => {
        shown = values_in(one.conflict.standard)
          + one.conflict.altered.flat_map(((_, node)) => values_in(node))
        not one.takes_standard()
          and shown.has(value)
          and names.any(name => name.starts_with(one.conflict.path))
      })
    }
  }
}
