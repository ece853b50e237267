// Checks the built server, on real sockets and files.
import exec
import json { Json }
import settings
import web

data Login is Json { name: Text, password: Text }
data Session is Json { token: Text }
data Submitted is Json { version: Int }

// Starts the server, and waits until it says that it's ready.
fn start() -> exec.Child {
  program = settings.program("PROGRAM") else panic("PROGRAM isn't set")
  options = exec.Start {
    output: :pipe,
    error: :inherit,
    overrides: exec.any_environment(),
    settings: [
      exec.EnvVar { name: "ENGINEER_NAME", value: "eve" },
      exec.EnvVar { name: "ENGINEER_PASSWORD", value: "a long password" },
    ],
  }

  :started(server) = exec.start(program, options) else panic("the server didn't start")
  if Exec.stream(server, :output)?.next() is none { panic("the server didn't start") }
  server
}

fn main() {
  url = settings.url("URL") else panic("URL isn't set")
  var api = web.Client { site: web.site(url) }, server = start()
  login = Login { name: "eve", password: "a long password" }
  api.auth = web.bearer_from_secret(api.post_json<Session>("/login", json.encode(login)).token, url)
  _ = api.post_json<Submitted>("/standards", `{"config":{}}`)

  _ = exec.stop(server, :kill, 0s)
  server = start()
  if api.post_json<Submitted>("/standards", `{"follows":1,"config":{}}`).version != 2 {
    panic("the standard is lost")
  }

  if exec.stop(server, :term, 10s) is not :exited(0) { panic("the server didn't stop cleanly") }
}
