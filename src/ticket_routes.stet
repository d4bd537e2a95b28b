// The routes by which help desks post what happens to a support request, and see who waits.
import error
import json { Json }
import server/http { Request, Response, SignedIn }
import server/verbs { Verbs }
import ./http_limits { whole_history }
import ./ids { Id }
import ./instants { Instant, current_minute, last_minute }
import ./paging { PageQuery }
import ./state { database, State }
import ./ticket { Refusal, Ticket }
import ./ticket_json { EventJson, TicketJson }
import ./waiting { WaitingList }

pub fn add_routes(edit router: http.Router<Text>) {
  router.write("POST /requests", open_ticket)
  router.write("POST /requests/:id/events", add_event)
  router.read("GET /requests/:id", show_ticket)
  router.with(whole_history, group => group.read("GET /waiting", list_waiting))
}

// How far ahead of this server's clock a help desk's may be.
const clock_tolerance = 5m

fn refuse_future(at: Instant, now: Moment) {
  if at.moment() > now + clock_tolerance {
    fail error.bad_request("That time hasn't come yet.", code: "in_the_future")
  }
}

fn refuse_unknown_office(state: State, office: Str) {
  if not state.offices.has(office) {
    fail error.bad_request("No office has that id.", code: "unknown_office")
  }
}

data Opening is Json { id: Id, customer: Id, office: Id, at: Instant }

fn open_ticket(desk: SignedIn<Text>, request: Request, opening: Opening) -> Response {
  database.write(request, desk, (state, tx) => {
    refuse_future(opening.at, tx.now)
    refuse_unknown_office(state, opening.office)
    if state.tickets.has(opening.id) {
      fail error.conflict("A request already has that id.", code: "id_taken")
    }

    state.tickets.insert(opening.id, Ticket(opening.customer, opening.office, opening.at))
    http.json_of(201, opening)
  })
}

fn add_event(desk: SignedIn<Text>, request: Request, id: Id, sent: EventJson) -> Response {
  event = sent.event()
  database.write(request, desk, (state, tx) => {
    var ticket = error.found(state.tickets.get(id))
    refuse_future(event.at, tx.now)
    if event.action is :handoff(to) { refuse_unknown_office(state, to) }
    ticket.record(event) catch refusal { fail conflict_for(refusal) }
    state.tickets.put(id, ticket)
    http.json_of(201, sent)
  })
}

fn conflict_for(refusal: Refusal) -> error.Error {
  match refusal {
    :before_opening => error.conflict("The request was opened later.", code: "before_opening")
    :too_many_events => error.conflict("The request has too many events.", code: "too_many_events")
  }
}

fn show_ticket(_: SignedIn<Text>, request: Request, id: Id) -> TicketJson {
  now = current_minute()
  database.read(request, state => TicketJson.of(state, id, error.found(state.tickets.get(id)), now))
}

data WaitingQuery is http.Query { office: Text?, until: Instant? }

fn list_waiting(
  _: SignedIn<Text>,
  request: Request,
  query: WaitingQuery,
  page: PageQuery,
) -> WaitingList {
  (until, now) = (query.until?.minute() else last_minute, current_minute())
  database.read(request, state => {
    if query.office is some(office) { refuse_unknown_office(state, office) }
    WaitingList.of(state, query.office, until, now, page.skip, page.limit)
  })
}
