// Draws waves that are edited, reversed and tried again.
import random
import ../conflicts { Decisions }
import ../contents { Content }
import ../paths { Path, Step }
import ../renames { Renaming }
import ../samples { all_paths, value_paths, values_in }
import ../tree { Node }
import ../upgrades { Outcome }
import ./choices { chose_path, chosen_side }
import ./histories
import ./reorganizations
import ./trails { trail, Wave }

// `again` is `wave` once more, with `keep_site` for each conflict that wasn't decided the first
// time.
data Attempt { wave: Wave, current: Content, undone: Outcome, again: Outcome }

fn Wave.attempt(self, current: Content, undone: Outcome) -> Attempt {
  var decisions = Decisions()
  for one in @outcome.raised { decisions[one.id] = one.choice else continue }
  renamings = undone.content.renamings(@renamings)
  again = upgrades.upgrade(@base, undone.content, renamings, @standard, decisions)
  Attempt { wave: self, current, undone, again }
}

fn attempts(seed: Int) -> List<Attempt> {
  var rng = random.new(seed), found = List<Attempt>()
  stories = reorganizations.draw_reusing(seed)
  for wave in histories.reusing_waves(seed) + reorganizations.waves(seed, stories) {
    for _ in 0..3 {
      current = wave.outcome.content.edited(wave.edits(edit rng))
      undone = histories.decided(edit rng, decisions => wave.undone(current, decisions))

      // A client who moves an item back by hand has undone that part of the wave, and loses that.
      if undone.legs.all(leg => leg.ahead.is_empty()) { found.push(wave.attempt(current, undone)) }
    }
  }

  found
}

// They're mostly at the paths that the wave renames. The new values are negative.
fn Wave.edits(self, edit rng: random.Rng) -> Node {
  var config = copy @outcome.content.config
  vacated = @renamings.flat_map(renaming => renaming.paths.map(rename => rename.from))
  for nth in 1..=rng.between(1, 3) {
    existing = all_paths(config)
    reused = existing.filter(place => @returns_to(place) != place)
    places = match rng.below(6) {
      0 => vacated.filter(place => config.room(place) == place.size)
      1..=3 => reused
      else => existing
    }

    var place = rng.choice(places) else continue
    if config.at(place) is not none and rng.chance(0.4) {
      _ = config.detach(place)
      continue
    }

    if config.at(place) is some(:list(_, _)) { place.push(:item("own")) }
    if paths.is_item(place) or config.at(place) is some(:group(_)) { place.push(:setting("own")) }
    config.put(place, :value("-{nth}"))
  }

  config
}

// Where the renames alone would take `place`, back and then forward again.
fn Wave.returns_to(self, place: [Step]) -> Path {
  trail(@renamings, @trail_back(place)[@renamings.size])[@renamings.size]
}

// The last names of what was deleted before the wave, and not just moved as it would have been.
fn Wave.deleted_earlier(self) -> List<Path> {
  moved = Set.of(@outcome.legs.flat_map(leg => leg.ahead.map(move => move.from)))
  @before.deleted.filter_map(place => {
    names = trail(@renamings, place)
    if names.any(name => paths.is_within(name, moved)) { none } else { names[@renamings.size] }
  })
}

// The last paths of what the wave's renames had replaced, and a reversal has given back in
// `config`. Those are other settings than the deleted ones, and stay if the client or a rename
// changes them.
fn Wave.given_back(self, config: Node, renamings: [Renaming]) -> Set<Path> {
  var found = Set<Path>()
  for place in all_paths(config) {
    last = trail(renamings, place)[renamings.size]
    if @before.config.at(place) is none or @trail_back(last)[renamings.size] == place { continue }
    if config.at(place) is not some(:value(_)) or config.at(place) != @base.at(place) {
      found.add(last)
    }
  }

  found
}

// An item around one of `names` was kept from its rename.
fn Outcome.keeps_item(self, names: [Path]) -> Bool {
  @legs
    .flat_map(leg => leg.skipped)
    .any(rename => rename.is_item() and names.any(name => name.starts_with(rename.from)))
}

fn expect_nothing_back(seed: Int) {
  for Attempt { wave, current, undone, again } in attempts(seed) {
    (earlier, renamings) = (wave.deleted_earlier(), undone.content.renamings(wave.renamings))
    replaced = wave.given_back(undone.content.config, renamings)
    restored = undone.raised.flat_map(one => values_in(chosen_side(one)))
    for place in current.deleted {
      // The wave also records what a decision kept out, which the client never had.
      if wave.outcome.content.deleted.has(place) and not earlier.has(place) { continue }
      back = again.content.config.at(place) else continue
      names = wave.trail_back(place)

      if paths.is_within(place, replaced) { continue }

      // The site's own setting is there, if a conflict now stops the rename that had replaced it.
      is_stopped =
        again.legs.flat_map(leg => leg.skipped).any(rename => place.starts_with(rename.to))
      if is_stopped
          and wave.before.config.at(place) is not none
          and undone.content.config.at(place) == wave.before.config.at(place) {
        continue
      }

      // The reversal was told to keep an item there, in a conflict that has it as `renamed_from`.
      if undone.content.config.at(place) is not none
          and undone.keeps_item([place])
          and undone.raised.any(one => not one.takes_standard()) {
        continue
      }

      // An old item is at that path if it's kept from its rename.
      stays = again.keeps_item(names)
      if stays and (back is not :value(_) or wave.standard.at(place) != back) { continue }

      // A decision in the reversal only counts if it's about the same setting or item.
      is_same = trail(renamings, names[renamings.size]).last() == place
        or wave.outcome.legs.any(leg => not leg.ahead.is_empty())
        or values_in(wave.outcome.content.config.at(place)).any(value => restored.has(value))
      expect chose_path(again, names) or (is_same and chose_path(undone, names))
    }
  }
}

test "reversing a wave and trying it again brings back nothing that's deleted, unasked" (
  seed: Int,
) {
  expect_nothing_back(seed)
}

test "a second try brings back nothing in the seeds where an item is kept from going back" {
  expect_nothing_back(each(203, 593, 653, 713, 922, 1130, 1285, 2189, 2886, 3032, 4520))
}

test "what a reversal was told to keep stays there, or goes back to where it was" (seed: Int) {
  for Attempt { wave, current, undone, again } in attempts(seed) {
    chosen = undone.raised
      .filter(one => not one.takes_standard())
      .flat_map(one => values_in(one.conflict.site))
    kept = value_paths(undone.content.config)
    for value, place in value_paths(current.config) {
      if not (value.starts_with("-") and chosen.has(value)) { continue }
      kept_at = kept.get(value) else continue
      if again.content.config.at(kept_at) == :value(value) { continue }

      // The second wave may move an item that the first kept from its rename.
      names = wave.trail_back(place) + trail(undone.content.renamings(wave.renamings), kept_at)
      if wave.outcome.keeps_item(names) and not again.keeps_item(names) { continue }

      // A conflict may be holding up one of the renames that lead it back there.
      expect again.content.config.at(place) == :value(value) or again.raised.any(one => {
        shown = values_in(one.conflict.site)
          + values_in(one.conflict.standard)
          + one.conflict.altered.flat_map(((_, node)) => values_in(node))
        not one.takes_standard()
          and shown.has(value)
          and names.any(name => name.starts_with(one.conflict.path))
      })
    }
  }
}
