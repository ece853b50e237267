import random
import ./conflicts { Choice, Conflict, Decisions }
import ./contents { Content }
import ./drawn/histories
import ./drawn/reorganizations
import ./drawn/trails { Wave }
import ./samples { config, path, renamed, summary, value_paths, values_in }

test "a skipped version's conflict is settled if both its path and its last name are owned" {
  (owned, is_settled) = each(("b c", true), ("b", false), ("c", false), ("x", false))
  site = Content { config: config(`{"a":1,"b":0,"x":1}`) }
  renamings = ["", "a>b", "", "b>c x>b"].map(written => renamed(written))
  var outcome =
    upgrades.upgrade(config(`{"a":1,"x":1}`), site, renamings, config(`{"b":1,"c":1}`), Map())
  settle(edit outcome, Set.of(owned.words().map(word => path(word))))
  expect summary(outcome.raised) == "rename_blocked b"
  expect (outcome.open_conflicts() == 0) == is_settled
}

fn Raised.chosen(self, choice: Choice) -> List<Text> {
  Conflict { kind, site, standard, .. } = @conflict
  if kind is :both_reordered { return [] }
  values_in(if choice is :take_standard { standard } else { site })
}

fn Raised.passed_over(self) -> List<Text> {
  if @takes_standard() { return @chosen(:keep_site) }
  @chosen(:take_standard) + @conflict.altered.flat_map(((_, node)) => values_in(node))
}

// For one that keeps the site's side.
fn Raised.drops(self, value: Text) -> Bool {
  (@conflict.kind is :setting_returns
      or @conflict.renamed_from.any(from => not paths.is_item(from)))
    and @passed_over().has(value)
    and not values_in(@conflict.base).has(value)
}

fn Wave.settled(self, decisions: Decisions) -> Outcome {
  var outcome = upgrades.upgrade(@base, @before, @renamings, @standard, decisions)
  settle(edit outcome, histories.every_path())
  outcome
}

// An engineer decides a few conflicts in turn, whether they're open or settled.
test "what a decision chose is only missing if a conflict that isn't settled shows it" (seed: Int) {
  var rng = random.new(seed)
  for wave in histories.waves(seed)
      + reorganizations.waves(seed, reorganizations.draw_crowded(seed)) {
    // The standard may replace one of its own values, as may the rename of a later version.
    var replaceable = Set.of(values_in(wave.base))
    if wave.renamings.size == 1 {
      replaceable = replaceable.difference(Set.of(values_in(wave.standard)))
    }

    var decisions = Decisions(), outcome = wave.settled(Map())
    for _ in 0..3 {
      latest = rng.choice(outcome.raised.filter(one => not decisions.has(one.id))) else break
      decisions[latest.id] = Choice.all[rng.below(2)]
      outcome = wave.settled(decisions)

      kept = value_paths(outcome.content.config)
      (unsettled, settled) = (
        outcome.raised.filter(one => one.choice is none or decisions.has(one.id)),
        outcome.raised.filter(one => one.choice is not none and not decisions.has(one.id)),
      )

      // A decision can change its own conflict into another, which mustn't be settled against it.
      for decided in if outcome.open_conflicts() == 0 { unsettled + [latest] } else { unsettled } {
        for value in decided.chosen(decisions.get(decided.id) else continue) {
          expect kept.has(value)
            or unsettled.any(one => one.id != decided.id and one.passed_over().has(value))
            or (replaceable.has(value) and not settled.any(one => one.drops(value)))
        }
      }
    }
  }
}
