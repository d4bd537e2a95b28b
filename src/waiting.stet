// The list of who is waiting, in the order to answer them.
import json { Json }
import ./ids { is_there_once_at_most }
import ./instants { Instant, Minute }
import ./paging { page_of }
import ./period { Period, visit_ticket }
import ./promise { Promise, PromiseJson }
import ./standing { Standing, standing_in }
import ./state { State }
import ./ticket { Ticket }
import ./timeline { Wait }

pub data WaitingRow {
  request: Text,
  customer: Text,
  office: Text,
  from: Instant,
  minutes: Int,
  target: PromiseJson?,
}

WaitingRow is Json { writes_null = true }

// `total` counts those on every page.
pub data WaitingList is Json { total: Int, waiting: List<WaitingRow> }

// Whether its customer was waiting in the minute before `until`, at `office` if that's given.
spec fn was_waiting(ticket: Ticket, office: Str?, until: Int) -> Bool {
  then = standing_in(ticket, until - 1)
  ticket.opened_at.minute() < until
    and then.status is :waiting(_)
    and if office is some(wanted) { then.office == wanted }
}

spec fn is_listed(state: State, request: Text, office: Str?, until: Int) -> Bool {
  state.tickets.row(request) is some(ticket) and was_waiting(ticket, office, until)
}

spec fn WaitingRow.is_true_of(self, state: State, until: Int) -> Bool {
  ticket = state.tickets.row(@request) else return false
  then = standing_in(ticket, until - 1)
  @customer == ticket.customer
    and @office == then.office
    and then.status == :waiting(@from.minute())
    and if @target is some(target) { target.is_fair(@from.minute() + @minutes) }
}

// What a row is sorted by. The rest is only worked out for the page, since a long wait's used
// minutes are slow to count.
data Place { due: Minute?, from: Minute, request: Text }

// Lists the waits that were under way as the minute `until` began, leaving out the first `skip`.
pub fn WaitingList.of(
  state: State,
  office: Str?,
  until: Minute,
  now: Minute,
  skip: Size,
  limit: Size,
) -> WaitingList {
  claim result.total == state.tickets.entries().count(row => was_waiting(row.1, office, until))
  claim result.waiting.size == min(limit, max(0, result.total - skip))
  claim every row in result.waiting { row.is_true_of(state, until) }

  // No page has a request twice, or one that wasn't waiting. A page that has room has all that
  // were.
  claim every request: Text {
    spec times = result.waiting.count(row => row.request == request)
    spec owed = if is_listed(state, request, office, until) { 1 } else { 0 }
    times <= owed and if skip == 0 and result.total <= limit { times == owed }
  }

  var places = find_all(state, office, until, now)
  places.sort_by(it => (it.due is not none, it.due else 0, it.from, it.request[..]))
  page = page_of(places, skip, limit)
  waiting = page.map(it => describe(state, it.request, until, now))

  // Sorting keeps each request's count, and taking a page can only lower it.
  prove every request: Text {
    places.count(it => it.request == request)
      == if is_listed(state, request, office, until) { 1 } else { 0 }
  }

  prove every request: Text {
    page.count(it => it.request == request) <= places.count(it => it.request == request)
  }

  prove every request: Text {
    waiting.count(row => row.request == request) == page.count(it => it.request == request)
  }

  WaitingList { total: places.size, waiting }
}

fn find_all(state: State, office: Str?, until: Minute, now: Minute) -> List<Place> {
  claim every request: Text {
    result.count(it => it.request == request)
      == if is_listed(state, request, office, until) { 1 } else { 0 }
  }

  claim result.size == state.tickets.entries().count(row => was_waiting(row.1, office, until))

  // A period has each ticket that was opened before its end, and not closed for good before its
  // start. So this empty one has those that were alive as `until` began, and only they can wait.
  period = Period { from: until, until }
  ids = period.ticket_ids(state)
  var places = List<Place>()
  for seen, id in ids {
    invariant places.map(it => it.request)
      == ids[..seen].filter(it => is_listed(state, it, office, until))

    visit_ticket(state, id, ticket => {
      if Place.of(state, id, ticket, office, until, now) is some(place) { places.push(place) }
    })
  }

  proof the_index_skips_nobody(state, ids, office, until)
  places
}

// The period's tickets include each one that was waiting as it began, and none comes twice.
proof fn the_index_skips_nobody(state: State, ids: [Text], office: Str?, until: Minute) {
  spec rows = state.tickets.entries()
  spec period = Period { from: until, until }

  require identical(ids, rows.filter(row => period.may_have(row.1)).map(row => row.0))

  spec listed = ids.filter(it => is_listed(state, it, office, until))
  claim listed.size == rows.count(row => was_waiting(row.1, office, until))
  claim every request: Text {
    listed.count(it => it == request)
      == if is_listed(state, request, office, until) { 1 } else { 0 }
  }

  prove every row in rows {
    if was_waiting(row.1, office, until) { period.may_have(row.1) }
  } by {
    standing.nothing_changes_after_the_last_change(
      Standing.at_opening(row.1),
      row.1.events,
      until - 1,
    )
  }

  prove listed.strictly_sorted((a, b) => a < b)
  prove every request: Text { listed.count(it => it == request) <= 1 } by {
    is_there_once_at_most(listed, request)
  }

  prove every request: Text {
    listed.has(request) == is_listed(state, request, office, until)
  }
}

fn Place.of(
  state: State,
  request: Text,
  ticket: Ticket,
  office: Str?,
  until: Minute,
  now: Minute,
) -> Place? {
  claim if ticket.opened_at.minute() < until {
    (result is not none) == was_waiting(ticket, office, until)
  }

  claim if result is some(place) { place.request == request }

  wait = try wait_under_way(ticket, until, now)
  if office is some(wanted) and wait.last_office() != wanted { return none }
  promise = Promise.of(state, ticket.customer, wait)
  due = if promise is some(it) { it.due_at(state, wait) } else { none }
  Place { due, from: wait.from, request }
}

// Returns the wait as it stood when the minute `until` began, or as it stands if that's to come.
fn wait_under_way(ticket: Ticket, until: Minute, now: Minute) -> Wait? {
  spec then = standing_in(ticket, until - 1)
  claim (result is not none) == (then.status is :waiting(_))
  claim if result is some(wait) {
    wait.is_whole() and wait.legs.last()?.standing == then and then.status == :waiting(wait.from)
  }

  var waits = timeline.waits(ticket.before(until), min(until, now))
  latest = try waits.pop()
  if latest.ending is :still_waiting { latest } else { none }
}

fn describe(state: State, request: Text, until: Minute, now: Minute) -> WaitingRow {
  claim result.request == request and result.is_true_of(state, until)

  ticket = state.tickets.get(request) else panic("only stored requests are listed")
  wait = wait_under_way(ticket, until, now) else panic("only waiting requests are listed")
  WaitingRow {
    request,
    customer: ticket.customer,
    office: wait.last_office(),
    from: Instant.start_of(wait.from),
    minutes: wait.until - wait.from,
    target: PromiseJson.of(state, ticket.customer, wait),
  }
}
