// Asks for the first and the last of 1,400,000 closed handoffs, on 200,000 requests.
import json
import ../src/ticket { Event, Ticket }
import ./built_server { client, manager_token, start, stop }
import ./saved_history { id, instant, save_copies }

const requests = 200_000
const id_size = 36

fn main() {
  // Both offices are closed, since it's Sunday in Apia and Saturday in Pago Pago.
  var ticket = Ticket("sina", "apia", instant("2026-11-21T21:00:00Z"))
  for minute in 1..=7 {
    to = if minute % 2 == 1 { "pago-pago" } else { "apia" }
    ticket.record(Event { at: instant("2026-11-21T21:0{minute}:00Z"), action: :handoff(to) })
  }

  save_copies(ticket, requests, id_size)
  server = start(memory: "16G")
  api = client(manager_token)
  for (skip, number, minute) in [(0, 0, 1), (1_399_999, requests - 1, 7)] {
    page = json.parse(
      api.get("/reports/closed-handoffs?from=2026-11-21T00:00:00Z&limit=1&skip={skip}").body
    )
    if page.at("total").int() != 1_400_000 { panic("the total is wrong") }
    if page.at("handoffs").items().count() != 1 { panic("the page isn't one row") }
    row = page.at("handoffs").item(0)
    if row.at("request").text() != id(number, id_size)
        or row.at("at").text() != "2026-11-21T21:0{minute}:00Z" {
      panic("the row is wrong")
    }
  }

  stop(server)
}
