// The report of handoffs that landed in a closed office.
import json { Json }
import ./calendar { Calendar, Doors }
import ./instants { Instant, Minute, last_minute }
import ./local_time { Weekday, minutes_per_day }
import ./paging { page_of }
import ./period { Period, visit_ticket }
import ./split { with_office }
import ./state { State }
import ./ticket { Ticket }
import ./timeline

// An office may have no hours at all, so the search for its next opening has to stop somewhere.
const opening_search = 366 * minutes_per_day

data Handoff { request: Text, at: Minute, from: Text, to: Text, customer_waiting: Bool }

// `local_time` and `weekday` are those of the office that it went to.
pub data ClosedHandoff {
  request: Text,
  at: Instant,
  from: Text,
  to: Text,
  customer_waiting: Bool,
  local_time: Text,
  weekday: Weekday,
  reason: Doors,
  opens_at: Instant?,
}

ClosedHandoff is Json { writes_null = true }

// `total` counts those on every page.
pub data ClosedHandoffs is Json { total: Int, handoffs: List<ClosedHandoff> }

// The office was closed at the handoff, and stayed so until `opens_at`, or else for 366 days.
spec fn ClosedHandoff.agrees_with(self, calendar: Calendar) -> Bool {
  at = @at.minute()
  closed_until = @opens_at?.minute() else min(at + 366 * 1440, last_minute)
  not calendar.is_open_at(at)
    and (every minute in at..closed_until { not calendar.is_open_at(minute) })
    and if @opens_at is some(opening) {
      at < opening.minute() < at + 366 * 1440 and calendar.is_open_at(opening.minute())
    }
}

spec fn lands_closed(state: State, to: Text, at: Minute) -> Bool {
  state.offices.row(to) is some(calendar) and not calendar.is_open_at(at)
}

spec fn was_posted(state: State, request: Text, to: Text, at: Minute) -> Bool {
  state.tickets.row(request) is some(ticket) and timeline.has_event(ticket, :handoff(to), at)
}

// Whether `found` has each of this request's handoffs that went to a closed office in the period.
spec fn has_all_of(found: [Handoff], state: State, period: Period, request: Text) -> Bool {
  ticket = state.tickets.row(request) else return true
  every index in 0..ticket.events.size {
    at = ticket.events[index].at.minute()
    if ticket.events[index].action is :handoff(to)
        and timeline.moves_to(ticket, index, to)
        and period.from <= at < period.until
        and lands_closed(state, to, at) {
      any handoff in found {
        handoff.request == request and handoff.to == to and handoff.at == at
      }
    }
  }
}

// Lists them oldest first, leaving out the first `skip`.
pub fn ClosedHandoffs.of(state: State, period: Period, skip: Size, limit: Size) -> ClosedHandoffs {
  claim every listed in result.handoffs {
    period.from <= listed.at.minute() < period.until
      and was_posted(state, listed.request, listed.to, listed.at.minute())
      and state.offices.row(listed.to) is some(calendar)
      and listed.agrees_with(calendar)
  }

  var found = find_all(state, period)
  found.sort_by(handoff => (handoff.at, handoff.request[..]))
  page = page_of(found, skip, limit)
  ClosedHandoffs { total: found.size, handoffs: page.map(handoff => describe(state, handoff)) }
}

spec fn Handoff.belongs(self, state: State, period: Period) -> Bool {
  period.from <= @at < period.until
    and lands_closed(state, @to, @at)
    and was_posted(state, @request, @to, @at)
}

fn find_all(state: State, period: Period) -> List<Handoff> {
  claim every handoff in result { handoff.belongs(state, period) }
  claim every request: Text { has_all_of(result, state, period, request) }

  var found = List<Handoff>()
  ids = period.ticket_ids(state)
  for seen, id in ids {
    invariant every request in ids[..seen] { has_all_of(found, state, period, request) }

    visit_ticket(state, id, ticket => found.append(find_in(state, period, id, ticket)))
  }

  // Each request was either visited, or has no handoff in the period.
  prove every request: Text {
    if state.tickets.row(request) is some(ticket) and period.may_have(ticket) { ids.has(request) }
  }

  prove every request: Text {
    if state.tickets.row(request) is some(ticket) and not period.may_have(ticket) {
      every index in 0..ticket.events.size {
        if ticket.events[index].action is :handoff(to) and timeline.moves_to(ticket, index, to) {
          not period.has(ticket.events[index].at.minute())
        }
      }
    }
  } by {
    if state.tickets.row(request) is some(ticket) { timeline.moves_are_within_the_life(ticket) }
  }

  found
}

fn find_in(state: State, period: Period, id: Text, ticket: Ticket) -> List<Handoff> {
  proved require state.tickets.row(id) is some(stored) and identical(stored, ticket)
  claim every handoff in result { handoff.belongs(state, period) }
  claim has_all_of(result, state, period, id)

  var found = List<Handoff>()
  stretches = timeline.stretches(ticket, now: last_minute)
  for seen, stretch in stretches {
    invariant every done in stretches[..seen] {
      if done.ended_by is some(:handoff(to))
          and period.has(done.until)
          and lands_closed(state, to, done.until) {
        any handoff in found {
          handoff.request == id and handoff.to == to and handoff.at == done.until
        }
      }
    }

    some(:handoff(to)) = stretch.ended_by else continue
    at = stretch.until
    if not period.has(at) or is_open(state, to, at) { continue }
    customer_waiting = stretch.standing.status is :waiting(_)
    found.push(Handoff { request: id, at, from: stretch.standing.office, to, customer_waiting })
  }

  found
}

fn is_open(state: State, office: Str, minute: Minute) -> Bool {
  claim state.offices.row(office) is some(calendar) and result == calendar.is_open_at(minute)

  with_office(state, office, calendar => calendar.run_at(minute).doors is :open)
}

fn describe(state: State, handoff: Handoff) -> ClosedHandoff {
  claim result.at.minute() == handoff.at
    and result.to == handoff.to
    and result.request == handoff.request
  claim state.offices.row(handoff.to) is some(calendar)
    and if not calendar.is_open_at(handoff.at) { result.agrees_with(calendar) }

  Handoff { request, at, from, to, customer_waiting } = handoff
  with_office(state, to, calendar => {
    run = calendar.run_at(at)
    opening = calendar.next_opening(at, min(at + opening_search, last_minute))
    ClosedHandoff {
      request,
      at: Instant.start_of(at),
      from,
      to,
      customer_waiting,
      local_time: "{run.starts}",
      weekday: run.starts.weekday(),
      reason: run.doors,
      opens_at: opening.map(minute => Instant.start_of(minute)),
    }
  })
}
