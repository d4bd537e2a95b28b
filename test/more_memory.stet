// README.md says that a report or the waiting list is refused when memory is nearly full, and that
// a higher STET_MEMORY cures that. This tries each on a history whose ids alone take 320 MB.
// They're longer than the API allows, so that 40,000 requests stand in for millions.
import json
import web
import ../src/ticket { Event, Ticket }
import ./built_server { client, manager_token, send, start, stop }
import ./saved_history { instant, save_copies }

const requests = 40_000

// The first reply to each request is just in time.
const targets = `{"targets":[{"from":"2026-11-01T00:00:00Z","clock":"office","first_reply":105,"next_reply":240}]}`

// Each has a figure that counts every request once.
const reads: List<(Url, List<Text>)> = [
  ("/reports/totals", ["offices", "1", "responses"]),
  ("/reports/closed-handoffs?limit=1", ["total"]),
  ("/reports/opening-hour", ["best", "waits_shortened"]),
  ("/reports/targets", ["offices", "1", "first_reply", "met"]),
  ("/waiting?limit=1", ["total"]),
]

fn figure(node: json.Node, path: [Text]) -> Int {
  step = path.first() else return node.int()
  figure(if step.to_int() is some(index) { node.item(index) } else { node.at(step) }, path[1..])
}

fn main() {
  var ticket = Ticket("sina", "apia", instant("2026-11-19T16:00:00-11:00"))
  ticket.record(Event { at: instant("2026-11-19T17:30:00-11:00"), action: :handoff("pago-pago") })
  ticket.record(Event { at: instant("2026-11-20T09:45:00-11:00"), action: :reply })
  ticket.record(Event { at: instant("2026-11-20T10:00:00-11:00"), action: :customer_message })
  save_copies(ticket, requests, id_size: 8_000)

  api = client(manager_token)
  var server = start(memory: "300M")
  for (path, _) in reads {
    :response(reply) = api.send(path, web.Request {}) else panic("the server didn't answer")
    is_refused =
      reply.status is 503 | 507 or (reply.status == 500 and reply.body.contains("over_cpu"))
    if not is_refused { panic("it wasn't refused as README.md says") }
  }

  _ = api.get("/healthz")
  stop(server)

  server = start(memory: "16G")
  _ = send(api, "PUT", "/targets", targets, status: 200)
  for (path, field) in reads {
    answer = json.parse(api.get(path).body)
    if figure(answer.root(), field) != requests { panic("a request is missing") }
  }

  stop(server)
}
