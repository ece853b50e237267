// These tests break each rule in `State.rules` on purpose. The routes never do, so nothing else
// would notice if a rule were weakened or removed.
import ./samples { config }

fn standard(source: Str) -> Standard {
  Standard {
    config: Frozen.of(config(source)),
    renames: [],
    submitted_by: "eve",
    submitted_at: Moment.epoch(),
  }
}

fn site(revision: Int, version: Int = 1, source: Str = `{"a":1}`) -> Site {
  Site { revision, version, content: Content { config: Frozen.of(config(source)) } }
}

// Two standards, and Ann's site on the first. Eve is the engineer.
fn sample_state() -> State {
  var state = State {}
  state.standards.put(1, standard(`{"a":1}`))
  state.standards.put(2, standard(`{"a":2}`))
  state.sites.put("acme", Private("ann", site(1)))
  state
}

fn is_allowed(user_id: Str, make_edit: fn(edit State), before: State = sample_state()) -> Bool {
  role = if user_id == "eve" { engineer_role } else { 0 }
  var after = copy before, tx = saved_state.fake_tx(user_id, Moment.epoch(), role)
  make_edit(edit after)
  saved_state.run_rules(before, after, edit tx)
  tx.broken_rule is none
}

test "only an engineer adds a standard, and nobody edits one" {
  expect is_allowed("eve", state => state.standards.put(3, standard(`{}`)))
  expect not is_allowed("ann", state => state.standards.put(3, standard(`{}`)))
  expect not is_allowed("eve", state => state.standards.put(2, standard(`{}`)))
}

test "a lead only edits their own sites" {
  expect is_allowed("ann", state => state.sites.put("acme", Private("ann", site(2))))
  expect is_allowed("eve", state => state.sites.put("acme", Private("bo", site(2))))
  expect not is_allowed("bo", state => state.sites.put("acme", Private(each("ann", "bo"), site(2))))
  expect not is_allowed("ann", state => state.sites.put("acme", Private("bo", site(2))))
  expect not is_allowed("ann", state => state.sites.put("new", Private("ann", site(1))))
}

test "each change to a site takes its next revision" {
  expect not is_allowed("eve", state => state.sites.put("acme", Private("ann", site(1, 1, `{}`))))
  expect not is_allowed("eve", state => state.sites.remove("acme"))
}

test "there are at most 500 sites" {
  row = Private("ann", site(1))
  expect is_allowed("eve", state => for i in 2..=500 { state.sites.put("{i}", row) })
  expect not is_allowed("eve", state => for i in 2..=501 { state.sites.put("{i}", row) })
}

test "only an engineer decides a conflict" {
  decision = Decision { choice: :take_standard, by: "eve", at: Moment.epoch() }
  expect is_allowed("eve", state => state.decisions.put((2, "id"), decision))
  expect not is_allowed("ann", state => state.decisions.put((2, "id"), decision))
}

fn approval(by: Str, revision: Int = 1) -> Approval {
  Approval {
    fingerprint: fingerprint("acme", revision, 2, config(`{"a":2}`)),
    by,
    at: Moment.epoch(),
  }
}

test "only its lead approves a site" {
  expect is_allowed("ann", state => state.approvals.put((2, "acme"), approval("ann")))
  other = each("eve", "bo")
  expect not is_allowed(
    other,
    state => state.approvals.put((2, "acme"), approval(each(other, "ann"))),
  )
}
