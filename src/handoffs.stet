// The report of handoffs that landed in a closed office.
import json { Json }
import ./calendar { Calendar, Doors }
import ./instants { Instant, Minute, last_minute }
import ./local_time { Weekday, minutes_per_day }
import ./period { Period }
import ./split { with_office }
import ./state { State }
import ./timeline

// An office may have no hours at all, so the search for its next opening has to stop somewhere.
const opening_search = 366 * minutes_per_day

data Handoff { request: Text, at: Minute, from: Text, to: Text, customer_waiting: Bool }

// `local_time` and `weekday` are those of the office that it went to.
pub data ClosedHandoff {
  request: Text,
  at: Instant,
  from: Text,
  to: Text,
  customer_waiting: Bool,
  local_time: Text,
  weekday: Weekday,
  reason: Doors,
  opens_at: Instant?,
}

ClosedHandoff is Json { writes_null = true }

// `total` counts those on every page.
pub data ClosedHandoffs is Json { total: Int, handoffs: List<ClosedHandoff> }

// The office was closed at the handoff, and stayed so until `opens_at`, or else for 366 days.
spec fn ClosedHandoff.agrees_with(self, calendar: Calendar) -> Bool {
  at = @at.minute()
  closed_until = @opens_at?.minute() else min(at + 366 * 1440, last_minute)
  not calendar.is_open_at(at)
    and (every minute in at..closed_until { not calendar.is_open_at(minute) })
    and if @opens_at is some(opening) {
      at < opening.minute() < at + 366 * 1440 and calendar.is_open_at(opening.minute())
    }
}

spec fn lands_closed(state: State, handoff: Handoff) -> Bool {
  state.offices.row(handoff.to) is some(calendar) and not calendar.is_open_at(handoff.at)
}

// Lists them oldest first, leaving out the first `skip`.
pub fn ClosedHandoffs.of(state: State, period: Period, skip: Size, limit: Size) -> ClosedHandoffs {
  claim every listed in result.handoffs {
    period.from <= listed.at.minute() < period.until
      and state.offices.row(listed.to) is some(calendar)
      and listed.agrees_with(calendar)
  }

  var found = List<Handoff>()
  period.each_ticket(state, (id, ticket) => {
    invariant every handoff in found { period.has(handoff.at) and lands_closed(state, handoff) }

    for stretch in timeline.stretches(ticket, now: last_minute) {
      some(:handoff(to)) = stretch.ended_by else continue
      at = stretch.until
      if not period.has(at) or is_open(state, to, at) { continue }
      customer_waiting = stretch.standing.status is :waiting(_)
      found.push(Handoff { request: id, at, from: stretch.standing.office, to, customer_waiting })
    }
  })

  found.sort_by(handoff => (handoff.at, handoff.request[..]))
  page = found[min(skip, found.size)..].first_items(limit)
  ClosedHandoffs { total: found.size, handoffs: page.map(handoff => describe(state, handoff)) }
}

fn is_open(state: State, office: Str, minute: Minute) -> Bool {
  claim state.offices.row(office) is some(calendar) and result == calendar.is_open_at(minute)

  with_office(state, office, calendar => calendar.run_at(minute).doors is :open)
}

fn describe(state: State, handoff: Handoff) -> ClosedHandoff {
  claim result.at.minute() == handoff.at and result.to == handoff.to
  claim state.offices.row(handoff.to) is some(calendar)
    and if not calendar.is_open_at(handoff.at) { result.agrees_with(calendar) }

  Handoff { request, at, from, to, customer_waiting } = handoff
  with_office(state, to, calendar => {
    run = calendar.run_at(at)
    opening = calendar.next_opening(at, min(at + opening_search, last_minute))
    ClosedHandoff {
      request,
      at: Instant.start_of(at),
      from,
      to,
      customer_waiting,
      local_time: "{run.starts}",
      weekday: run.starts.weekday(),
      reason: run.doors,
      opens_at: opening.map(minute => Instant.start_of(minute)),
    }
  })
}
