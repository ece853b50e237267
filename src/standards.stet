// The routes for the versions of the standard configuration.
import error
import json { Json, RawJson }
import server/http { Created, Reply, Request, Response, SignedIn, Staff }
import server/verbs { Verbs }
import ./access
import ./client_owned
import ./paths
import ./rename_checks { Written }
import ./state { database, Standard }
import ./tree { Node }
import ./tree_json

pub fn add_routes(edit router: http.Router<Text>) {
  router.read("GET /standards", list)
  router.read("GET /standards/:version", show)
  router.write("DELETE /standards/:version", withdraw)
  router.with(http.Options { max_body: 256 << 10 }, group => group.write("POST /standards", submit))
}

// `follows` is the version that the renames were written against, and is left out of the first.
data Submission is Json {
  follows: Int?,
  config: json.Tree,
  renames: List<Written> = [],
  client_owned: List<Text> = [],
}

data Summary is Json { version: Int, submitted_by: Text, submitted_at: Moment }

fn summary(version: Int, standard: Standard) -> Summary {
  Summary { version, submitted_by: standard.submitted_by, submitted_at: standard.submitted_at }
}

fn submit(caller: Staff<Text>, request: Request, submission: Submission) -> Response {
  config = Frozen.of(tree_json.read_config(submission.config))
  database.write(request, caller, (state, tx) => {
    latest = state.latest_version()
    if submission.follows != latest {
      fail error.conflict("`follows` must be the latest standard's version.", code: "not_latest")
    }

    previous = latest.map(version => state.config_of(version)) else Frozen.of(Node.group(Map()))
    of_paths = rename_checks.read_paths(submission.renames, previous.value, config.value)
    standard = Standard {
      field_renames: rename_checks.read_fields(
        submission.renames, of_paths, previous.value, config.value,
      ),
      renames: of_paths,
      client_owned: client_owned.read_all(submission.client_owned, config.value),
      config,
      submitted_by: tx.user_id,
      submitted_at: tx.now,
    }

    state.last_version += 1
    state.standards.insert(state.last_version, standard)
    Created(summary(state.last_version, standard)).respond()
  })
}

// This is how a forgotten rename is put right, since the next standard could no longer name the old
// setting. The version's number isn't used again.
fn withdraw(caller: Staff<Text>, request: Request, version: Int) -> Response {
  database.write(request, caller, (state, tx) => {
    if not state.standards.has(version) { fail error.not_found() }
    if state.latest_version() != version {
      fail error.conflict("Only the latest standard can be withdrawn.", code: "not_latest")
    }

    if access.sites(state, access.writer_for(tx)).any(found => found.site.version == version) {
      fail error.conflict("Some sites are on this standard.", code: "in_use")
    }

    state.standards.remove(version)
    _ = state.decisions.remove_range(:under(version))
    _ = state.approvals.remove_range(:under(version))
    http.empty(204)
  })
}

data Summaries is Json { standards: List<Summary> }

fn list(_: SignedIn<Text>, request: Request) -> Summaries {
  database.read(request, state => {
    Summaries { standards: state.standards.all().map(row => summary(row.key(), row.value())) }
  })
}

data StandardView is Json {
  version: Int,
  config: RawJson,
  renames: List<Written>,
  client_owned: List<Text>,
}

fn show(_: SignedIn<Text>, request: Request, version: Int) -> StandardView {
  database.read(request, state => {
    standard = error.found(state.standards.get(version))
    var written = standard.renames.map(rename => {
      Written { from: paths.format(rename.from), to: paths.format(rename.to) }
    })

    for at, field in standard.field_renames {
      written.insert(at, Written {
        within: paths.format(field.within),
        from: field.from.label(),
        to: field.to.label(),
      })
    }

    StandardView {
      version,
      config: tree_json.raw(standard.config.value),
      renames: written,
      client_owned: standard.client_owned.map(path => paths.format(path)),
    }
  })
}
