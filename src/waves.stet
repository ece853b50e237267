// The routes for committing approved sites in waves.
import error
import json { Json }
import server/http { Created, Reply, Request, Response, Staff }
import server/saved_state { Tx }
import server/verbs { Verbs }
import ./access
import ./plans { Rollout }
import ./sites
import ./state { database, Move, State, Wave }

pub fn add_routes(edit router: http.Router<Text>) {
  router.read("GET /waves", list)

  // A wave merges all of its sites in one change.
  router.with(http.Options { cpu: 60s }, group => {
    group.write("POST /rollouts/:version/waves", commit)
  })
}

data MoveView is Json { name: Text, from_version: Int, approved_by: Text }
data WaveView is Json { wave: Int, version: Int, by: Text, at: Moment, sites: List<MoveView> }

fn view(state: State, number: Int, wave: Wave) -> WaveView {
  moves = state.moves.all().under(number).map(row => {
    Move { from_version, approved_by, .. } = row.value()
    MoveView { name: row.key().1, from_version, approved_by }
  })

  WaveView { wave: number, version: wave.version, by: wave.by, at: wave.at, sites: moves }
}

data Waves is Json { waves: List<WaveView> }

fn list(_: Staff<Text>, request: Request) -> Waves {
  database.read(request, state => {
    Waves { waves: state.waves.all().map(row => view(state, row.key(), row.value())) }
  })
}

type SiteNames = List<Text>
  where 1 <= it.size <= 100 and Set.of(it).size == it.size, "must be 1 to 100 different sites"

data NewWave is Json { sites: SiteNames }

fn commit(caller: Staff<Text>, request: Request, version: Int, new: NewWave) -> Response {
  database.write(request, caller, (state, tx) => {
    rollout = plans.rollout(state, version)
    number = state.waves.size() + 1
    for name in new.sites { commit_site(edit state, tx, rollout, number, name) }

    wave = Wave { version, sites: new.sites, by: tx.user_id, at: tx.now }
    state.waves.insert(number, wave)
    Created(view(state, number, wave)).respond()
  })
}

fn commit_site(edit state: State, tx: Tx, rollout: Rollout, wave: Int, name: Str) {
  if not state.sites.has(name) { fail refusal(name, "no such site", "no_site") }
  var found = access.site(state, access.writer_for(tx), name)
  review = rollout.review(state, found)
    else fail refusal(name, "is on this version or a later one", "done")
  status = review.status()
  if status is not :approved { fail refusal(name, "isn't approved", "{status}") }

  approval = review.approval else panic("an approved site has an approval")
  after = review.outcome.content
  state.moves.insert((wave, name), Move {
    from_version: found.site.version,
    before: found.site.content,
    after,
    approved_by: approval.by,
  })

  state.approvals.remove((rollout.version, name))
  found.site.version = rollout.version
  found.site.content = after
  sites.save(edit state, edit found)
}

fn refusal(site: Str, take reason: error.Sentence, take code: error.Sentence) -> error.Error {
  error.with_field(error.conflict(reason, code), "sites.{site}")
}
