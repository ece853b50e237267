// The routes for the versions of the standard configuration.
import error
import json { Json, RawJson }
import server/http { Created, Reply, Request, Response, SignedIn, Staff }
import server/verbs { Verbs }
import ./state { database, Standard }
import ./tree_json

pub fn add_routes(edit router: http.Router<Text>) {
  router.read("GET /standards/:version", show)
  router.with(http.Options { max_body: 256 << 10 }, group => group.write("POST /standards", submit))
}

data Submission is Json { config: json.Tree }
data Submitted is Json { version: Int }

fn submit(caller: Staff<Text>, request: Request, submission: Submission) -> Response {
  config = Frozen.of(tree_json.read_config(submission.config))
  database.write(request, caller, (state, tx) => {
    state.last_version += 1
    standard = Standard { config, submitted_by: tx.user_id, submitted_at: tx.now }
    state.standards.insert(state.last_version, standard)
    Created(Submitted { version: state.last_version }).respond()
  })
}

data StandardView is Json {
  version: Int,
  config: RawJson,
  submitted_by: Text,
  submitted_at: Moment,
}

fn show(_: SignedIn<Text>, request: Request, version: Int) -> StandardView {
  database.read(request, state => {
    Standard { config, submitted_by, submitted_at } = error.found(state.standards.get(version))
    StandardView { version, config: tree_json.raw(config.value), submitted_by, submitted_at }
  })
}
