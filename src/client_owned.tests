import ./samples { config, path, renamed, summary }
import ./upgrades { Content }

test "a skipped version's conflict is settled if both its path and its last name are owned" {
  (owned, is_settled) = each(("b c", true), ("b", false), ("c", false), ("x", false))
  site = Content { config: config(`{"a":1,"b":0,"x":1}`) }
  renamings = ["", "a>b", "", "b>c x>b"].map(written => renamed(written))
  var outcome =
    upgrades.upgrade(config(`{"a":1,"x":1}`), site, renamings, config(`{"b":1,"c":1}`), Map())
  settle(edit outcome, Set.of(owned.words().map(word => path(word))), renamings)
  expect summary(outcome.raised) == "rename_blocked b"
  expect (outcome.open_conflicts() == 0) == is_settled
}
