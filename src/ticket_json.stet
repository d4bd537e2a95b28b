// A support request as the API shows it.
import error
import json { Json }
import ./ids { Id }
import ./instants { Instant, Minute }
import ./split { customer_working_minutes, split_by_office }
import ./standing { Status }
import ./state { State }
import ./ticket { Action, Event, Ticket }
import ./timeline { Ending, Stretch, Wait }

pub type Kind = customer_message | reply | acknowledgment | handoff | closing | reopening

pub data EventJson is Json { at: Instant, kind: Kind, to: Id? }

pub fn EventJson.event(self) -> Event {
  if @to is not none and @kind is not :handoff {
    fail error.with_field(error.bad_request("Only a handoff has `to`."), "to")
  }

  action: Action = match @kind {
    :customer_message => :customer_message
    :reply => :reply
    :acknowledgment => :acknowledgment
    :handoff => :handoff(error.check_field("to", @to, "is needed for a handoff"))
    :closing => :closing
    :reopening => :reopening
  }

  Event { at: @at, action }
}

fn EventJson.of(event: Event) -> EventJson {
  kind: Kind = match event.action {
    :customer_message => :customer_message
    :reply => :reply
    :acknowledgment => :acknowledgment
    :handoff(to) => return EventJson { at: event.at, kind: :handoff, to: to }
    :closing => :closing
    :reopening => :reopening
  }

  EventJson { at: event.at, kind, to: none }
}

pub type StatusJson = waiting | answered | closed

fn StatusJson.of(status: Status) -> StatusJson {
  match status {
    :waiting(_) => :waiting
    :answered => :answered
    :closed => :closed
  }
}

// One office's turn in a wait.
pub data LegJson {
  office: Text,
  from: Instant,
  until: Instant,
  working_minutes: Int,
  closed_minutes: Int,
}

fn LegJson.of(state: State, leg: Stretch) -> LegJson {
  split = split_by_office(state, leg.standing.office, leg.from, leg.until)
  LegJson {
    office: leg.standing.office,
    from: Instant.start_of(leg.from),
    until: Instant.start_of(leg.until),
    working_minutes: split.working_minutes,
    closed_minutes: split.closed_minutes,
  }
}

pub data WaitJson {
  from: Instant,
  until: Instant,
  ending: Ending,
  minutes: Int,
  office_working_minutes: Int,
  customer_working_minutes: Int?,
  legs: List<LegJson>,
}

WaitJson is Json { writes_null = true }

fn WaitJson.of(state: State, customer: Str, wait: Wait) -> WaitJson {
  legs = wait.legs.map(leg => LegJson.of(state, leg))
  WaitJson {
    from: Instant.start_of(wait.from),
    until: Instant.start_of(wait.until),
    ending: wait.ending,
    minutes: wait.until - wait.from,
    office_working_minutes: legs.sum(leg => leg.working_minutes),
    customer_working_minutes: customer_working_minutes(state, customer, wait.from, wait.until),
    legs,
  }
}

// A stretch in which nobody owed the customer a reply.
pub data WithCustomerJson {
  from: Instant,
  until: Instant,
  status: StatusJson,
  minutes: Int,
  customer_working_minutes: Int?,
}

WithCustomerJson is Json { writes_null = true }

fn WithCustomerJson.of(state: State, customer: Str, stretch: Stretch) -> WithCustomerJson {
  Stretch { from, until, .. } = stretch
  WithCustomerJson {
    from: Instant.start_of(from),
    until: Instant.start_of(until),
    status: StatusJson.of(stretch.standing.status),
    minutes: until - from,
    customer_working_minutes: customer_working_minutes(state, customer, from, until),
  }
}

// The minutes of `waits` and of `with_customer` add up to `minutes`.
pub data TicketJson is Json {
  id: Text,
  customer: Text,
  office: Text,
  status: StatusJson,
  opened_at: Instant,
  minutes: Int,
  waits: List<WaitJson>,
  with_customer: List<WithCustomerJson>,
  events: List<EventJson>,
}

pub fn TicketJson.of(state: State, id: Str, ticket: Ticket, now: Minute) -> TicketJson {
  stretches = timeline.stretches(ticket, now)
  latest = stretches[stretches.size - 1]
  with_customer = stretches.filter(
    stretch => stretch.standing.status is not :waiting(_) and stretch.from < stretch.until
  )

  TicketJson {
    id,
    customer: ticket.customer,
    office: latest.standing.office,
    status: StatusJson.of(latest.standing.status),
    opened_at: ticket.opened_at,
    minutes: latest.until - ticket.opened_at.minute(),
    waits: timeline.waits(ticket, now).map(wait => WaitJson.of(state, ticket.customer, wait)),
    with_customer: with_customer.map(part => WithCustomerJson.of(state, ticket.customer, part)),
    events: ticket.events.map(event => EventJson.of(event)),
  }
}
