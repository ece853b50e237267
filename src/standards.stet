// The routes for the versions of the standard configuration.
import json { Json }
import server/http { Created, Reply, Request, Response, Staff }
import server/verbs { Verbs }
import ./state { database, Standard }

pub fn add_routes(edit router: http.Router<Text>) { router.write("POST /standards", submit) }

data Submission is Json { config: json.Tree }
data Submitted is Json { version: Int }

fn submit(caller: Staff<Text>, request: Request, submission: Submission) -> Response {
  config = submission.config.json()
  database.write(request, caller, (state, tx) => {
    state.last_version += 1
    standard = Standard { config, submitted_by: tx.user_id, submitted_at: tx.now }
    state.standards.insert(state.last_version, standard)
    Created(Submitted { version: state.last_version }).respond()
  })
}
