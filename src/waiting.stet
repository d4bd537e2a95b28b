// The list of who is waiting, in the order to answer them.
import json { Json }
import ./instants { Instant, Minute }
import ./period { Period }
import ./promise { Promise, TargetJson }
import ./state { State }
import ./ticket { Ticket }
import ./timeline { Wait }

pub data WaitingRow {
  request: Text,
  customer: Text,
  office: Text,
  from: Instant,
  minutes: Int,
  target: TargetJson?,
}

WaitingRow is Json { writes_null = true }

// `total` counts those on every page.
pub data WaitingList is Json { total: Int, waiting: List<WaitingRow> }

// What a row is sorted by. The rest is only worked out for the page, since a long wait's used
// minutes are slow to count.
data Place { due: Minute?, from: Minute, request: Text }

// Lists the waits that were under way as the minute `until` began, leaving out the first `skip`.
pub fn WaitingList.of(
  state: State,
  office: Str?,
  until: Minute,
  now: Minute,
  skip: Size,
  limit: Size,
) -> WaitingList {
  var places = find_all(state, office, until, now)
  places.sort_by(it => (it.due is not none, it.due else 0, it.from, it.request[..]))
  page = places[min(skip, places.size)..].first_items(limit)
  WaitingList {
    total: places.size,
    waiting: page.map(it => describe(state, it.request, until, now)),
  }
}

fn find_all(state: State, office: Str?, until: Minute, now: Minute) -> List<Place> {
  var places = List<Place>()
  Period { from: until, until }.each_ticket(state, (request, ticket) => {
    wait = wait_under_way(ticket, until, now) else return
    if office is some(wanted) and wait.last_office() != wanted { return }
    promise = Promise.of(state, ticket.customer, wait)
    due = if promise is some(it) { it.due_at(state, wait) } else { none }
    places.push(Place { due, from: wait.from, request })
  })

  places
}

// Returns the wait as it stood when the minute `until` began, or as it stands if that's to come.
fn wait_under_way(ticket: Ticket, until: Minute, now: Minute) -> Wait? {
  var waits = timeline.waits(ticket.before(until), min(until, now))
  latest = try waits.pop()
  if latest.ending is :still_waiting { latest } else { none }
}

fn describe(state: State, request: Text, until: Minute, now: Minute) -> WaitingRow {
  ticket = state.tickets.get(request) else panic("only stored requests are listed")
  wait = wait_under_way(ticket, until, now) else panic("only waiting requests are listed")
  WaitingRow {
    request,
    customer: ticket.customer,
    office: wait.last_office(),
    from: Instant.start_of(wait.from),
    minutes: wait.until - wait.from,
    target: TargetJson.of(state, ticket.customer, wait),
  }
}
