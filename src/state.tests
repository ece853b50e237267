// These tests break each rule in `State.rules` on purpose. The routes never do, so nothing else
// would notice if a rule were weakened or removed.
import ./samples { config, path, renamed }

fn standard(source: Str) -> Standard {
  Standard {
    config: Frozen.of(config(source)),
    renames: [],
    submitted_by: "eve",
    submitted_at: Moment.epoch(),
  }
}

fn site(revision: Int, version: Int = 1, source: Str = `{"a":1}`) -> Site {
  Site { revision, version, content: pack(Content { config: config(source) }) }
}

// Two standards, and Ann's site on the first. Eve is the engineer.
fn sample_state() -> State {
  var state = State {}
  state.standards.put(1, standard(`{"a":1}`))
  state.standards.put(2, standard(`{"a":2}`))
  state.sites.put("acme", Private("ann", site(1)))
  state
}

fn is_allowed(user_id: Str, make_edit: fn(edit State), before: State = sample_state()) -> Bool {
  role = if user_id == "eve" { engineer_role } else { 0 }
  var after = copy before, tx = saved_state.fake_tx(user_id, Moment.epoch(), role)
  make_edit(edit after)
  saved_state.run_rules(before, after, edit tx)
  tx.broken_rule is none
}

test "only an engineer adds a standard, and nobody edits one" {
  expect is_allowed("eve", state => state.standards.put(3, standard(`{}`)))
  expect not is_allowed("ann", state => state.standards.put(3, standard(`{}`)))
  expect not is_allowed("eve", state => state.standards.put(2, standard(`{}`)))
}

test "a lead only edits their own sites" {
  expect is_allowed("ann", state => state.sites.put("acme", Private("ann", site(2))))
  expect is_allowed("eve", state => state.sites.put("acme", Private("bo", site(2))))
  expect not is_allowed("bo", state => state.sites.put("acme", Private(each("ann", "bo"), site(2))))
  expect not is_allowed("ann", state => state.sites.put("acme", Private("bo", site(2))))
  expect not is_allowed("ann", state => state.sites.put("new", Private("ann", site(1))))
}

test "each change to a site takes its next revision" {
  expect not is_allowed("eve", state => state.sites.put("acme", Private("ann", site(1, 1, `{}`))))
  expect not is_allowed("eve", state => state.sites.remove("acme"))
}

test "there are at most 500 sites" {
  row = Private("ann", site(1))
  expect is_allowed("eve", state => for i in 2..=500 { state.sites.put("{i}", row) })
  expect not is_allowed("eve", state => for i in 2..=501 { state.sites.put("{i}", row) })
}

test "only an engineer decides a conflict" {
  decision = Decision { choice: :take_standard, by: "eve", at: Moment.epoch() }
  expect is_allowed("eve", state => state.decisions.put((2, "id"), decision))
  expect not is_allowed("ann", state => state.decisions.put((2, "id"), decision))
}

fn approval(by: Str, revision: Int = 1) -> Approval {
  Approval {
    fingerprint: fingerprint("acme", revision, 2, site(2, 2, `{"a":2}`).content),
    by,
    at: Moment.epoch(),
  }
}

test "only its lead approves a site" {
  expect is_allowed("ann", state => state.approvals.put((2, "acme"), approval("ann")))
  other = each("eve", "bo")
  expect not is_allowed(
    other,
    state => state.approvals.put((2, "acme"), approval(each(other, "ann"))),
  )
}

test "a site only gets a new standard as its lead approved it" {
  var approved = sample_state(), stale = sample_state(), by_another = sample_state()
  approved.approvals.put((2, "acme"), approval("ann"))
  stale.approvals.put((2, "acme"), approval("ann", revision: 0))
  by_another.approvals.put((2, "acme"), approval("bo"))

  upgraded = Private("ann", site(2, 2, `{"a":2}`))
  expect is_allowed("eve", state => state.sites.put("acme", upgraded), approved)
  expect not is_allowed("ann", state => state.sites.put("acme", upgraded), approved)
  expect not is_allowed(
    "eve",
    state => state.sites.put("acme", Private("ann", site(2, 2, `{"a":3}`))),
    approved,
  )
  for before in [sample_state(), stale, by_another] {
    expect not is_allowed("eve", state => state.sites.put("acme", upgraded), before)
  }
}

fn wave_of(sites: [Text]) -> Wave { Wave { version: 2, sites, by: "eve", at: Moment.epoch() } }

// Acme has been moved to the second standard, and bolt hasn't.
fn state_with_move() -> State {
  var state = sample_state()
  (before, after) = (site(1), site(2, 2, `{"a":2}`))
  state.sites.put("acme", Private("ann", after))
  state.sites.put("bolt", Private("bo", before))
  for name in ["acme", "bolt"] {
    state.moves.put((1, name), Move {
      from_version: 1,
      before: before.content,
      after: after.content,
      approved_by: "ann",
    })
  }

  state
}

test "a wave moves all of its sites, and what it did is never forgotten" {
  before = state_with_move()
  expect is_allowed("eve", state => state.waves.put(1, wave_of(["acme"])), before)
  expect not is_allowed("ann", state => state.waves.put(1, wave_of(["acme"])), before)
  expect not is_allowed("eve", state => state.waves.put(1, wave_of(["acme", "bolt"])), before)
  expect not is_allowed("eve", state => state.waves.put(2, wave_of(["acme"])), before)
  expect not is_allowed("eve", state => state.moves.remove((1, "acme")), before)
}

test "a reversal takes all of its sites back" {
  before = state_with_move()
  reversal = Reversal { by: "eve", at: Moment.epoch(), decisions: Map() }
  expect is_allowed(
    "eve",
    state => state.waves.put(1, Wave { ..wave_of(["bolt"]), reversal }),
    before,
  )
  expect not is_allowed(
    "eve",
    state => state.waves.put(1, Wave { ..wave_of(["acme", "bolt"]), reversal }),
    before,
  )
  expect not is_allowed("ann", state => state.sites.put("acme", Private("ann", site(3))), before)
}

test "only the latest standard is withdrawn, and only if no site is on it" {
  expect is_allowed("eve", state => state.standards.remove(2))
  expect not is_allowed("eve", state => state.standards.remove(2), state_with_move())

  var with_third = sample_state()
  with_third.standards.put(3, standard(`{}`))
  expect not is_allowed("eve", state => state.standards.remove(2), with_third)
}

test "a site that was saved without its deleted settings has deleted those that it lacks" {
  version = config(`{"a":1,"g":{"b":1},"m":[{"id":"x","n":1}]}`)
  content = Content { config: config(`{"a":2,"m":[]}`), deleted: [path("m[x]")] }
  expect pack(content).unpack(version) == content
  expect Packed { ..pack(content), lists_settings: false }.unpack(version).deleted
    == [path("m[x]"), path("g"), path("g.b"), path("m[x].n")]
}

test "a wave's legs read back, and one that was saved without them made every rename" {
  (renamings, content) = ([renamed("a>b"), renamed("m[x]>m[y] m:u>v")], site(1).content)
  legs = [
    Leg { renaming: renamings[0], skipped: renamings[0].paths },
    Leg { renaming: renamings[1], ahead: renamings[1].paths, spared: Set.of(["digest"]) },
  ]
  move = Move(1, content, content, "ann", legs)
  expect move.legs(renamings) == legs

  older = Move { ..move, skipped: [], detours: Frozen.of([]) }
  expect older.legs(renamings) == renamings.map(renaming => Leg { renaming })
}
