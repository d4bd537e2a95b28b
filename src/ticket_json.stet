// A support request as the API shows it.
import error
import json { Json }
import ./ids { Id }
import ./instants { Instant, Minute, last_minute }
import ./promise { PromiseJson }
import ./split { customer_working_minutes, is_customers_count, split_by_office }
import ./standing { Standing, Status, life_end, standing_in }
import ./state { State }
import ./ticket { Action, Event, Ticket }
import ./timeline { Ending, Stretch, Wait }

pub type Kind = customer_message | reply | acknowledgment | handoff | closing | reopening

pub data EventJson is Json { at: Instant, kind: Kind, to: Id? }

pub fn EventJson.event(self) -> Event {
  // Only a reply or a closing can end a wait, so no other kind may be taken for one.
  claim if succeeds { (result.action is :reply) == (@kind is :reply) }
  claim if succeeds { (result.action is :closing) == (@kind is :closing) }
  claim if succeeds { result.at == @at }

  if @to is not none and @kind is not :handoff {
    fail error.with_field(error.bad_request("Only a handoff has `to`."), "to")
  }

  action: Action = match @kind {
    :customer_message => :customer_message
    :reply => :reply
    :acknowledgment => :acknowledgment
    :handoff => :handoff(error.check_field("to", @to, "is needed for a handoff"))
    :closing => :closing
    :reopening => :reopening
  }

  Event { at: @at, action }
}

fn EventJson.of(event: Event) -> EventJson {
  kind: Kind = match event.action {
    :customer_message => :customer_message
    :reply => :reply
    :acknowledgment => :acknowledgment
    :handoff(to) => return EventJson { at: event.at, kind: :handoff, to: to }
    :closing => :closing
    :reopening => :reopening
  }

  EventJson { at: event.at, kind, to: none }
}

pub type StatusJson = waiting | answered | closed

fn StatusJson.of(status: Status) -> StatusJson {
  match status {
    :waiting(_) => :waiting
    :answered => :answered
    :closed => :closed
  }
}

// The part of a wait from when an office got it until that office handed it on, or the wait ended.
pub data LegJson {
  office: Text,
  from: Instant,
  until: Instant,
  working_minutes: Int,
  closed_minutes: Int,
}

// The office held the ticket throughout, and is charged just the minutes in which it was open.
spec fn LegJson.is_true_of(self, state: State, ticket: Ticket) -> Bool {
  (from, until) = (@from.minute(), @until.minute())
  (every minute in from..until { standing_in(ticket, minute).office == @office })
    and state.offices.row(@office) is some(calendar)
    and @working_minutes == calendar.open_count(from, until)
    and @working_minutes + @closed_minutes == until - from
}

fn LegJson.of(state: State, leg: Stretch) -> LegJson {
  claim result.from.minute() == leg.from and result.until.minute() == leg.until
  claim result.working_minutes + result.closed_minutes == leg.until - leg.from
  claim every ticket: Ticket {
    if leg.is_true_of(ticket) { result.is_true_of(state, ticket) }
  }

  split = split_by_office(state, leg.standing.office, leg.from, leg.until)
  LegJson {
    office: leg.standing.office,
    from: Instant.start_of(leg.from),
    until: Instant.start_of(leg.until),
    working_minutes: split.working_minutes,
    closed_minutes: split.closed_minutes,
  }
}

pub data WaitJson {
  from: Instant,
  until: Instant,
  ending: Ending,
  minutes: Int,
  office_working_minutes: Int,
  customer_working_minutes: Int?,
  legs: List<LegJson>,
  target: PromiseJson?,
}

WaitJson is Json { writes_null = true }

// The customer had been waiting since `from` in each of its minutes, which its legs share out.
spec fn WaitJson.is_true_of(self, state: State, ticket: Ticket) -> Bool {
  (from, until) = (@from.minute(), @until.minute())
  (every minute in from..until { standing_in(ticket, minute).status == :waiting(from) })
    and @minutes == until - from
    and @legs.size > 0
    and @legs[0].from.minute() == from
    and (every i in 1..@legs.size { @legs[i - 1].until.minute() == @legs[i].from.minute() })
    and (every leg in @legs { leg.is_true_of(state, ticket) })
    and @minutes == @legs.sum(leg => leg.working_minutes + leg.closed_minutes)
    and @office_working_minutes == @legs.sum(leg => leg.working_minutes)
    and is_customers_count(@customer_working_minutes, state, ticket.customer, from, until)
}

fn WaitJson.of(state: State, customer: Str, wait: Wait) -> WaitJson {
  proved require wait.is_whole()
  claim if result.target is some(target) { target.is_fair(result.until.minute()) }
  claim result.minutes == wait.until - wait.from and result.ending == wait.ending
  claim result.from.minute() == wait.from and result.until.minute() == wait.until
  claim every ticket: Ticket {
    if ticket.customer == customer and wait.is_true_of(ticket) { result.is_true_of(state, ticket) }
  }

  legs = wait.legs.map(leg => LegJson.of(state, leg))
  WaitJson {
    from: Instant.start_of(wait.from),
    until: Instant.start_of(wait.until),
    ending: wait.ending,
    minutes: wait.until - wait.from,
    office_working_minutes: legs.sum(leg => leg.working_minutes),
    customer_working_minutes: customer_working_minutes(state, customer, wait.from, wait.until),
    legs,
    target: PromiseJson.of(state, customer, wait),
  }
}

// A stretch in which nobody owed the customer a reply.
pub data WithCustomerJson {
  from: Instant,
  until: Instant,
  status: StatusJson,
  minutes: Int,
  customer_working_minutes: Int?,
}

WithCustomerJson is Json { writes_null = true }

spec fn WithCustomerJson.is_true_of(self, state: State, ticket: Ticket) -> Bool {
  (from, until) = (@from.minute(), @until.minute())
  (every minute in from..until { standing_in(ticket, minute).status is not :waiting(_) })
    and @minutes == until - from
    and is_customers_count(@customer_working_minutes, state, ticket.customer, from, until)
}

fn WithCustomerJson.of(state: State, customer: Str, stretch: Stretch) -> WithCustomerJson {
  claim result.from.minute() == stretch.from and result.until.minute() == stretch.until

  Stretch { from, until, .. } = stretch
  WithCustomerJson {
    from: Instant.start_of(from),
    until: Instant.start_of(until),
    status: StatusJson.of(stretch.standing.status),
    minutes: until - from,
    customer_working_minutes: customer_working_minutes(state, customer, from, until),
  }
}

pub data TicketJson is Json {
  id: Text,
  customer: Text,
  office: Text,
  status: StatusJson,
  opened_at: Instant,
  minutes: Int,
  waits: List<WaitJson>,
  with_customer: List<WithCustomerJson>,
  events: List<EventJson>,
}

pub fn TicketJson.of(state: State, id: Str, ticket: Ticket, now: Minute) -> TicketJson {
  // Each minute of its life is shown once, in a wait or else as the customer's.
  claim result.minutes == life_end(ticket, now) - ticket.opened_at.minute()
  claim result.minutes
    == result.waits.sum(wait => wait.minutes) + result.with_customer.sum(part => part.minutes)
  claim every minute in ticket.opened_at.minute()..life_end(ticket, now) {
    (any wait in result.waits { wait.from.minute() <= minute < wait.until.minute() })
      or any part in result.with_customer { part.from.minute() <= minute < part.until.minute() }
  }

  claim every wait in result.waits { wait.is_true_of(state, ticket) }
  claim every wait in result.waits {
    if wait.ending is :answered { timeline.has_event(ticket, :reply, wait.until.minute()) }
  }

  claim every wait in result.waits {
    if wait.target is some(target) { target.is_fair(wait.until.minute()) }
  }

  claim result.waits.count(wait => wait.ending is :answered)
    == Standing.at_opening(ticket).answers(ticket.events)
  claim every part in result.with_customer { part.is_true_of(state, ticket) }
  claim result.office == standing_in(ticket, last_minute).office

  stretches = timeline.stretches(ticket, now)
  latest = stretches[stretches.size - 1]
  waits = timeline.waits(ticket, now)
  with_customer = stretches.filter(
    stretch => stretch.standing.status is not :waiting(_) and stretch.from < stretch.until
  )

  prove with_customer.sum(part => part.until - part.from) + stretches.sum(timeline.waited_in)
    == stretches.sum(stretch => stretch.until - stretch.from)
  shown_waits = waits.map(wait => WaitJson.of(state, ticket.customer, wait))
  prove shown_waits.count(wait => wait.ending is :answered)
    == waits.count(wait => wait.ending is :answered)
  shown_parts = with_customer.map(part => WithCustomerJson.of(state, ticket.customer, part))
  prove shown_waits.sum(wait => wait.minutes) == waits.sum(wait => wait.until - wait.from)
  prove shown_parts.sum(part => part.minutes) == with_customer.sum(part => part.until - part.from)
  prove every minute in ticket.opened_at.minute()..life_end(ticket, now) {
    if standing_in(ticket, minute).status is not :waiting(_) {
      any part in with_customer { part.from <= minute < part.until }
    }
  }

  // The same minutes are covered once they're written as times.
  prove every minute in ticket.opened_at.minute()..life_end(ticket, now) {
    if standing_in(ticket, minute).status is :waiting(_) {
      any wait in shown_waits { wait.from.minute() <= minute < wait.until.minute() }
    } else {
      any part in shown_parts { part.from.minute() <= minute < part.until.minute() }
    }
  }

  TicketJson {
    id,
    customer: ticket.customer,
    office: latest.standing.office,
    status: StatusJson.of(latest.standing.status),
    opened_at: ticket.opened_at,
    minutes: latest.until - ticket.opened_at.minute(),
    waits: shown_waits,
    with_customer: shown_parts,
    events: ticket.events.map(event => EventJson.of(event)),
  }
}
