// One desk imports more requests in a day, each with its own retry key, than the server library
// allows by default. Then it retries the first and the last of its posts after a crash.
import json
import tasks
import web
import ./built_server {
  client, desk_token, kill_and_restart, manager_token, open_request, send, start, stop,
}

const requests = 100_001

fn open(desk: web.Client, number: Int) -> List<u8> {
  open_request(desk, "n{number}", "2026-11-19T16:00:00-11:00", key: "k{number}")
}

fn reply(desk: web.Client) -> List<u8> {
  event = `{"kind":"reply","at":"2026-11-19T16:30:00-11:00"}`
  send(desk, "POST", "/requests/n1/events", event, key: "reply")
}

fn main() {
  var server = start()
  _ = send(client(manager_token), "PUT", "/offices/apia", `{"utc_offset":"+13:00","hours":{}}`)
  desk = client(desk_token)
  opened = open(desk, 1)
  tasks.each_index(requests - 1, max_tasks: 64, index => { _ = open(desk, index + 2) })
  replied = reply(desk)

  server = kill_and_restart(server)

  if open(desk, 1) != opened or reply(desk) != replied { panic("a retry got another answer") }
  events = json.parse(desk.get("/requests/n1").body).at("events").items().count()
  if events != 1 { panic("a retry was recorded") }
  waiting = json.parse(desk.get("/waiting?limit=1").body).at("total").int()
  if waiting != requests - 1 { panic("a request is missing") }

  _ = open(desk, requests + 1)
  stop(server)
}
