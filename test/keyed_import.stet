// One desk imports more requests in a day, each with its own retry key, than the server library
// allows by default. Then it retries the first and the last of its posts after a crash.
import exec
import json
import tasks
import web
import ./built_server { client, desk_token, manager_token, send, start }

const requests = 100_001

// Returns the body of the 201.
fn post(desk: web.Client, path: Url, key: Str, body: Str) -> List<u8> {
  call = web.Request {
    method: "POST",
    headers: [("idempotency-key", key)],
    body: :bytes("application/json", body),
  }

  :response(reply) = desk.send(path, call) else panic("the server didn't answer")
  if reply.status != 201 { panic("a post got {reply.status}") }
  reply.body
}

fn open(desk: web.Client, number: Int) -> List<u8> {
  opening = json.object().put("id", "n{number}").put("customer", "sina").put("office", "apia")
  post(desk, "/requests", "k{number}", opening.put("at", "2026-11-19T16:00:00-11:00").finish())
}

fn reply(desk: web.Client) -> List<u8> {
  post(desk, "/requests/n1/events", "reply", `{"kind":"reply","at":"2026-11-19T16:30:00-11:00"}`)
}

fn main() {
  var server = start()
  send(client(manager_token), "PUT", "/offices/apia", `{"utc_offset":"+13:00","hours":{}}`)
  desk = client(desk_token)
  opened = open(desk, 1)
  tasks.each_index(requests - 1, max_tasks: 64, index => { _ = open(desk, index + 2) })
  replied = reply(desk)

  _ = exec.stop(server, :kill, 0s)
  server = start()

  if open(desk, 1) != opened or reply(desk) != replied { panic("a retry got another answer") }
  events = json.parse(desk.get("/requests/n1").body).at("events").items().count()
  if events != 1 { panic("a retry was recorded") }
  waiting = json.parse(desk.get("/waiting?limit=1").body).at("total").int()
  if waiting != requests - 1 { panic("a request is missing") }

  _ = open(desk, requests + 1)
  if exec.stop(server, :term, 10s) is not :exited(0) { panic("the server didn't stop cleanly") }
}
