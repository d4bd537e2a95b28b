// Starts and stops the built server for a script, and calls it.
import exec
import json
import settings
import web

pub const desk_token = "the-help-desk-token"
pub const manager_token = "the-manager-token"

// `memory` is its STET_MEMORY. By default that's all of the machine's.
pub fn start(memory: Str? = none) -> exec.Child {
  program = settings.program("PROGRAM") else panic("PROGRAM isn't set")
  var env: List<exec.Variable> = [
    exec.Variable { name: "DESK_TOKENS", value: "desk:{desk_token}" },
    exec.Variable { name: "MANAGER_TOKENS", value: "manager:{manager_token}" },
  ]

  if memory is some(value) { env.push(exec.Variable { name: "STET_MEMORY", value }) }
  options = exec.Start { output: :pipe, env, overrides: exec.any_environment() }
  :started(server) = exec.start(program, options) else panic("the server didn't start")
  if Exec.stream(server, :output)?.next() is none { panic("the server didn't start") }
  server
}

pub fn stop(take server: exec.Child) {
  if exec.stop(server, :term, 10s) is not :exited(0) { panic("the server didn't stop cleanly") }
}

pub fn kill_and_restart(take server: exec.Child) -> exec.Child {
  _ = exec.stop(server, :kill, 0s)
  start()
}

pub fn client(token: Str) -> web.Client {
  url = settings.url("URL") else panic("URL isn't set")
  web.Client { site: web.site(url), auth: web.bearer_from_secret(token, url) }
}

// Returns the body of the answer, which has to have this status. `key` is a retry key.
pub fn send(
  api: web.Client,
  method: Str,
  path: Url,
  body: Str,
  status: Int = 201,
  key: Str? = none,
) -> List<u8> {
  var headers = List<(Str, Str)>()
  if key is some(value) { headers.push(("idempotency-key", value)) }
  call = web.Request { method, headers, body: :bytes("application/json", body) }
  :response(reply) = api.send(path, call) else panic("the server didn't answer")
  if reply.status != status { panic("a call got {reply.status}, and not {status}") }
  reply.body
}

// Opens a request of Sina's in Apia, and returns the body of the answer.
pub fn open_request(api: web.Client, id: Str, at: Str, key: Str? = none) -> List<u8> {
  opening = json.object().put("id", id).put("customer", "sina").put("office", "apia").put("at", at)
  send(api, "POST", "/requests", opening.finish(), key: key)
}
