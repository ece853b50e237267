// The routes for committing approved sites in waves, and for reversing a wave.
import error
import json { Json }
import server/http { Created, Reply, Request, Response, Staff }
import server/saved_state { Tx }
import server/verbs { Verbs }
import ./access
import ./conflicts { Decisions, Group, Page, Raised }
import ./plans { Rollout }
import ./reversals
import ./sites
import ./state { database, Move, pack, Reversal, State, Wave }

pub fn add_routes(edit router: http.Router<Text>) {
  router.read("GET /waves", list)
  router.write("POST /rollouts/:version/waves", commit)

  router.with(http.Options { max_body: 1 << 20 }, group => {
    group.write("POST /waves/:wave/reversal", reverse_wave)
  })
}

data MoveView is Json { name: Text, from_version: Int, approved_by: Text }
data ReversalView is Json { by: Text, at: Moment, decisions: Decisions }

data WaveView is Json {
  wave: Int,
  version: Int,
  by: Text,
  at: Moment,
  sites: List<MoveView>,
  reversal: ReversalView?,
}

fn view(state: State, number: Int, wave: Wave) -> WaveView {
  moves = state.moves.all().under(number).map(row => {
    Move { from_version, approved_by, .. } = row.value()
    MoveView { name: row.key().1, from_version, approved_by }
  })

  reversal =
    wave.reversal.map(done => ReversalView { by: done.by, at: done.at, decisions: done.decisions })
  WaveView { wave: number, version: wave.version, by: wave.by, at: wave.at, sites: moves, reversal }
}

data Waves is Json { waves: List<WaveView> }

fn list(_: Staff<Text>, request: Request) -> Waves {
  database.read(request, state => {
    Waves { waves: state.waves.all().map(row => view(state, row.key(), row.value())) }
  })
}

type SiteNames = List<Text>
  where 1 <= it.size <= 100 and Set.of(it).size == it.size, "must be 1 to 100 different sites"

data NewWave is Json { sites: SiteNames }

fn commit(caller: Staff<Text>, request: Request, version: Int, new: NewWave) -> Response {
  database.write(request, caller, (state, tx) => {
    rollout = plans.rollout(state.standards, state.decisions, version)
    number = state.waves.size() + 1
    for name in new.sites { commit_site(edit state, tx, rollout, number, name) }

    wave = Wave { version, sites: new.sites, by: tx.user_id, at: tx.now }
    state.waves.insert(number, wave)
    Created(view(state, number, wave)).respond()
  })
}

fn commit_site(edit state: State, tx: Tx, rollout: Rollout, wave: Int, name: Str) {
  if not state.sites.has(name) { fail refusal(name, "no such site", "no_site") }
  var found = access.site(state, access.writer_for(tx), name)
  review = rollout.review(state.standards, found, state.approvals.get((rollout.version, name)))
    else fail refusal(name, "is on this version or a later one", "done")
  status = review.status()
  if status is not :approved { fail refusal(name, "isn't approved", "{status}") }

  approval = review.approval else panic("an approved site has an approval")
  after = review.packed
  move = Move(found.site.version, found.site.content, after, approval.by, review.outcome.legs)
  state.moves.insert((wave, name), move)
  state.approvals.remove((rollout.version, name))
  found.site.version = rollout.version
  found.site.content = after
  sites.save(edit state, edit found)
}

data NewReversal is Json { decisions: Decisions = Map() }
data Undecided is Json { error: Text, message: Text, conflicts: List<Group> }

const max_listed_conflicts = 1_000

fn reverse_wave(caller: Staff<Text>, request: Request, wave: Int, new: NewReversal) -> Response {
  database.write(request, caller, (state, tx) => {
    committed = error.found(state.waves.get(wave))
    if committed.reversal is not none {
      fail error.conflict("The wave has been reversed already.", code: "reversed")
    }

    var applied = Decisions(), open = Page(max_listed_conflicts)
    for name in committed.sites {
      for raised in restore_site(edit state, tx, wave, committed.version, name, new.decisions) {
        if raised.choice is some(choice) {
          applied[raised.id] = choice
        } else {
          open.add(raised, name)
        }
      }
    }

    // The store discards a change that answers 409, so no site is restored.
    groups = open.groups()
    if not groups.is_empty() {
      message = "Edits made since the wave conflict with reversing it. Send a decision for each."
      undecided = Undecided { error: "needs_decisions", message, conflicts: groups }
      return http.json(409, json.encode(undecided))
    }

    reversed = Wave {
      ..committed,
      reversal: Reversal { by: tx.user_id, at: tx.now, decisions: applied },
    }

    state.waves.put(wave, reversed)
    http.json_of(200, view(state, wave, reversed))
  })
}

// Returns the conflicts that it came across.
fn restore_site(
  edit state: State,
  tx: Tx,
  wave: Int,
  version: Int,
  name: Str,
  decisions: Decisions,
) -> List<Raised> {
  var found = access.site(state, access.writer_for(tx), name)
  if found.site.version != version {
    fail refusal(name, "is in a later wave, which has to be reversed first", "later_wave")
  }

  move = state.moves.get((wave, name)) else panic("a wave has a move for each of its sites")
  (earlier, later) = (state.config_of(move.from_version), state.config_of(version))
  before = move.before.unpack(earlier.value)
  renamings = before.renamings(plans.renamings(state.standards, move.from_version, version))
  outcome = reversals.undo(
    before,
    move.after.unpack(later.value),
    found.site.content.unpack(later.value),
    move.legs(renamings),
    decisions,
  )
  found.site.version = move.from_version
  found.site.content = pack(outcome.content)
  sites.save(edit state, edit found)
  outcome.raised
}

fn refusal(site: Str, take reason: error.Sentence, take code: error.Sentence) -> error.Error {
  error.with_field(error.conflict(reason, code), "sites.{site}")
}
