// Starts the built server for a script, and calls it.
import exec
import settings
import web

pub const desk_token = "the-help-desk-token"
pub const manager_token = "the-manager-token"

// `memory` is its STET_MEMORY. By default that's all of the machine's.
pub fn start(memory: Str? = none) -> exec.Child {
  program = settings.program("PROGRAM") else panic("PROGRAM isn't set")
  var env: List<exec.Variable> = [
    exec.Variable { name: "DESK_TOKENS", value: "desk:{desk_token}" },
    exec.Variable { name: "MANAGER_TOKENS", value: "manager:{manager_token}" },
  ]

  if memory is some(value) { env.push(exec.Variable { name: "STET_MEMORY", value }) }
  options = exec.Start { output: :pipe, env, overrides: exec.any_environment() }
  :started(server) = exec.start(program, options) else panic("the server didn't start")
  if Exec.stream(server, :output)?.next() is none { panic("the server didn't start") }
  server
}

pub fn client(token: Str) -> web.Client {
  url = settings.url("URL") else panic("URL isn't set")
  web.Client { site: web.site(url), auth: web.bearer_from_secret(token, url) }
}

// Fails unless the server answers with a 2xx.
pub fn send(api: web.Client, method: Str, path: Url, body: Str) {
  _ = api.request(path, web.Request { method, body: :bytes("application/json", body) })
}
