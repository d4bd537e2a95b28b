// A support request and what has happened to it. The code calls it a ticket, since "request" there
// means an HTTP request.
part ticket/order, ticket/room, ticket/continuation, ticket/upgrade

import server/store
import ./instants { Instant, Minute, last_minute }
import ./standing { Standing, is_waiting_after, standing_in }

pub type Action =
  | customer_message
  | reply
  | acknowledgment  // an automatic one
  | handoff(to: Text)
  | closing
  | reopening

pub data Event { at: Instant, action: Action }

// A ticket begins with the customer's first message, which reached `first_office` at `opened_at`.
pub type Ticket {
  pub readonly customer: Text,
  pub readonly first_office: Text,
  pub readonly opened_at: Instant,
  pub readonly events: List<Event> = [],
}
  // Events are in the order that they happened, whatever order they were posted in.
  claim every event in @events { @opened_at.micros <= event.at.micros }
  claim every i in 1..@events.size { @events[i - 1].at.micros <= @events[i].at.micros }

  // A full ticket ends with its closing, so it can't be left waiting for ever.
  claim @events.size <= 1_100
  claim if @events.size == 1_100 { @events.last()?.action is some(:closing) }

pub fn Ticket.new(customer: Str, first_office: Str, opened_at: Instant) -> Ticket {
  Ticket { customer, first_office, opened_at }
}

pub type Refusal = before_opening | too_many_events

// Puts the event in its place in time.
pub fn Ticket.record(edit self, event: Event) {
  spec size = old @events.size
  spec met = (old self).standing_at(event.at)
  spec could_be_a_loop = event.action is :acknowledgment
    or (event.action is :customer_message and met.status is :waiting(_))
  spec is_final = event.action is :closing
    and (old @events.last()?.at else old @opened_at).micros <= event.at.micros
  spec is_final_reply = event.action is :reply
    and old @events.last() == Event { at: event.at, action: :closing }
  claim succeeds
    == (@opened_at.micros <= event.at.micros
      and (size < 999
        or (size < 1_099 and not could_be_a_loop)
        or (size == 1_099 and (is_final or is_final_reply))))

  // Until only the last place is left, no reply is turned away, nor anything else that would have
  // changed who holds the ticket or whether its customer is waiting.
  claim if fails and @opened_at.micros <= event.at.micros and size < 1_099 {
    event.action is not :reply and met.after(event) == met
  }

  // However full it is, a closing that comes after everything else leaves it closed.
  claim if is_final { @events.last()?.action is some(:closing) }

  claim if fails { identical(self, old self) }
  claim if succeeds {
    spec position = place_for(old @events, event)
    @events == (old @events)[..position] + [event] + (old @events)[position..]
  }

  // `State.rules` asks this of every change to a ticket.
  claim if succeeds { @continues(old self) }

  if event.at.micros < @opened_at.micros { fail Refusal.before_opening }
  position = place_for(@events, event)
  if not @has_room_for(event, position) { fail Refusal.too_many_events }
  @events.insert(position, event)
  proof an_insertion_keeps_every_match(old @events, @events, position, @events.size)
}

// The standing that an event at this time would meet, after those that happened no later.
spec fn Ticket.standing_at(self, at: Instant) -> Standing {
  position = @events.count(it => it.at.micros <= at.micros)
  Standing.at_opening(self).during(@events[..position], last_minute)
}

// The ticket without its events from `minute` on.
pub fn Ticket.before(self, minute: Minute) -> Ticket {
  claim result.customer == @customer and result.opened_at == @opened_at
  claim standing_in(result, last_minute) == standing_in(self, minute - 1)

  count = @events.partition_point(event => event.at.minute() < minute)
  proof standing.later_events_change_nothing(Standing.at_opening(self), @events, count, minute - 1)
  Ticket { ..self, events: @events[..count] }
}

// Whether `is_known` is true of each office that has held this.
pub fn Ticket.all_offices(self, is_known: fn(Str) -> Bool) -> Bool {
  is_known(@first_office)
    and @events.all(event => if event.action is :handoff(to) { is_known(to) } else { true })
}
