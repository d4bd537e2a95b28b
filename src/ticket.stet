// A support request and what has happened to it. The code calls it a ticket, since "request" there
// means an HTTP request.
import server/store
import ./instants { Instant, Minute, last_minute }
import ./standing { Standing, is_waiting_after, standing_in }

const max_events = 1_100

// A ticket with this many events takes no more of what a mail loop is made of.
const mail_loop_limit = 999

pub type Action =
  | customer_message
  | reply
  | acknowledgment  // an automatic one
  | handoff(to: Text)
  | closing
  | reopening

pub data Event { at: Instant, action: Action }

// A ticket begins with the customer's first message, which reached `first_office` at `opened_at`.
pub type Ticket {
  pub readonly customer: Text,
  pub readonly first_office: Text,
  pub readonly opened_at: Instant,
  pub readonly events: List<Event> = [],
}
  // Events are in the order that they happened, whatever order they were posted in.
  claim every event in @events { @opened_at.micros <= event.at.micros }
  claim every i in 1..@events.size { @events[i - 1].at.micros <= @events[i].at.micros }

  // A full ticket ends with its closing, so it can't be left waiting for ever.
  claim @events.size <= 1_100
  claim if @events.size == 1_100 { @events.last()?.action is some(:closing) }

pub Ticket is store.Row {
  version = 2

  fn upgrade(take old: TicketV1) -> Ticket {
    claim is_permutation(result.events, old.events)

    var events = List<Event>()
    for seen, event in old.events {
      invariant is_permutation(events, old.events[..seen])

      // Only a reply moves, and only ahead, so a full ticket still ends with its closing.
      invariant if old.events[..seen].last()?.action is some(:closing) {
        events.last()?.action is some(:closing)
      }

      events.insert(place_for(events, event), event)
    }

    Ticket {
      customer: old.customer,
      first_office: old.first_office,
      opened_at: old.opened_at,
      events,
    }
  }
}

// Version 1 kept all of an instant's events in the order that they were posted.
type TicketV1 { customer: Text, first_office: Text, opened_at: Instant, events: List<Event> = [] }
  claim every event in @events { @opened_at.micros <= event.at.micros }
  claim every i in 1..@events.size { @events[i - 1].at.micros <= @events[i].at.micros }
  claim @events.size <= 1_100
  claim if @events.size == 1_100 { @events.last()?.action is some(:closing) }

pub TicketV1 is store.Row

pub fn Ticket.new(customer: Str, first_office: Str, opened_at: Instant) -> Ticket {
  Ticket { customer, first_office, opened_at }
}

// The ticket without its events from `minute` on.
pub fn Ticket.before(self, minute: Minute) -> Ticket {
  claim result.customer == @customer and result.opened_at == @opened_at
  claim standing_in(result, last_minute) == standing_in(self, minute - 1)

  count = @events.partition_point(event => event.at.minute() < minute)
  proof standing.later_events_change_nothing(Standing.at_opening(self), @events, count, minute - 1)
  Ticket { ..self, events: @events[..count] }
}

// Whether `event` is a reply, and the event at `index` is a closing at the same instant that
// nothing undid in that instant.
spec fn overtakes(event: Event, events: [Event], index: Int) -> Bool {
  event.action is :reply
    and events.get(index) == Event { at: event.at, action: :closing }
    and every later in index..events.size {
      if events.get(later) is some(it) and it.at == event.at {
        it.action is not :customer_message | :reopening
      }
    }
}

// An event goes after those that happened no later. But a desk's "reply and close" stamps both
// alike, and either may arrive first, so a reply goes ahead of the closing that would shut it out.
// That only depends on its own instant, so an event that's posted late can't make it wrong.
fn place_for(events: [Event], event: Event) -> Size {
  proved require every i in 1..events.size { events[i - 1].at.micros <= events[i].at.micros }
  spec no_later = events.count(it => it.at.micros <= event.at.micros)
  claim result == no_later or (result < no_later and overtakes(event, events, result))
  claim every i in 0..result { not overtakes(event, events, i) }
  claim result <= events.size
  claim every i in 0..result { events[i].at.micros <= event.at.micros }
  claim every i in result..events.size { event.at.micros <= events[i].at.micros }

  end = events.partition_point(earlier => earlier.at.micros <= event.at.micros)
  if event.action is not :reply { return end }

  var position = end
  for index, earlier in reverse events[..end] {
    if earlier.at != event.at or earlier.action is :customer_message | :reopening { break }
    if earlier.action is :closing { position = index }
  }

  position
}

pub type Refusal = before_opening | too_many_events

// `position` is where the event would go. The last place is kept for a closing that no event
// follows, which a reply may push there by going ahead of it.
fn Ticket.has_room_for(self, event: Event, position: Size) -> Bool {
  require position <= @events.size

  if @events.size < mail_loop_limit { return true }
  if @events.size >= max_events { return false }
  if @events.size == max_events - 1 {
    if event.action is :reply {
      return @events.last() == Event { at: event.at, action: :closing }
    }

    return event.action is :closing and position == @events.size
  }

  match event.action {
    :acknowledgment => false
    :customer_message => not is_waiting_after(self, position)
    :reply | :handoff(_) | :closing | :reopening => true
  }
}

// The standing that an event at this time would meet, after those that happened no later.
spec fn Ticket.standing_at(self, at: Instant) -> Standing {
  position = @events.count(it => it.at.micros <= at.micros)
  Standing.at_opening(self).during(@events[..position], last_minute)
}

// Puts the event in its place in time.
pub fn Ticket.record(edit self, event: Event) {
  spec size = old @events.size
  spec met = (old self).standing_at(event.at)
  spec could_be_a_loop = event.action is :acknowledgment
    or (event.action is :customer_message and met.status is :waiting(_))
  spec is_final = event.action is :closing
    and (old @events.last()?.at else old @opened_at).micros <= event.at.micros
  spec is_final_reply = event.action is :reply
    and old @events.last() == Event { at: event.at, action: :closing }
  claim succeeds
    == (@opened_at.micros <= event.at.micros
      and (size < 999
        or (size < 1_099 and not could_be_a_loop)
        or (size == 1_099 and (is_final or is_final_reply))))

  // Until only the last place is left, no reply is turned away, nor anything else that would have
  // changed who holds the ticket or whether its customer is waiting.
  claim if fails and @opened_at.micros <= event.at.micros and size < 1_099 {
    event.action is not :reply and met.after(event) == met
  }

  // However full it is, a closing that comes after everything else leaves it closed.
  claim if is_final { @events.last()?.action is some(:closing) }

  claim if fails { identical(self, old self) }
  claim if succeeds { is_permutation(@events, old @events + [event]) }
  claim if succeeds {
    spec position = place_for(old @events, event)
    @events == (old @events)[..position] + [event] + (old @events)[position..]
  }

  // `State.rules` asks this of every change to a ticket.
  claim if succeeds { @continues(old self) }

  if event.at.micros < @opened_at.micros { fail Refusal.before_opening }
  position = place_for(@events, event)
  if not @has_room_for(event, position) { fail Refusal.too_many_events }
  @events.insert(position, event)
  proof an_insertion_keeps_every_match(old @events, @events, position, @events.size)
}

// Every figure is worked out from the ticket, so none can depend on which of the two came first.
pub proof fn a_reply_and_a_closing_may_be_posted_in_either_order(ticket: Ticket, at: Instant) {
  require ticket.opened_at.micros <= at.micros and every event in ticket.events { event.at != at }

  // There's room for both. The last place is only for a closing that comes last.
  require ticket.events.size < 1_098
    or (ticket.events.size == 1_098
      and every event in ticket.events { event.at.micros < at.micros })

  spec reply = Event { at, action: :reply }
  spec closing = Event { at, action: :closing }
  claim ticket.with_both(reply, closing) is not none
  claim ticket.with_both(reply, closing) == ticket.with_both(closing, reply)

  // Either way, they end up side by side, with the reply first.
  spec place = ticket.events.count(it => it.at.micros <= at.micros)
  spec (before, after) = (ticket.events[..place], ticket.events[place..])
  prove place_for(ticket.events, reply) == place and place_for(ticket.events, closing) == place
  replied = ticket.with_one(reply) else return
  closed = ticket.with_one(closing) else return
  prove replied.events == before + [reply] + after and closed.events == before + [closing] + after
  prove place_for(replied.events, closing) == place + 1
  prove overtakes(reply, closed.events, place) and place_for(closed.events, reply) == place
}

// The ticket once these have been posted in turn, or none if either is refused.
spec fn Ticket.with_both(self, first: Event, second: Event) -> Ticket? {
  (try @with_one(first)).with_one(second)
}

spec fn Ticket.with_one(self, event: Event) -> Ticket? {
  var ticket = copy self
  ticket.record(event) catch _ { return none }
  ticket
}

// How many of `wanted` are found in turn, from the first, in one pass through `events`.
spec fn matches(wanted: [Event], events: [Event]) -> Int {
  claim 0 <= result <= wanted.size

  last = events.last() else return 0
  found = matches(wanted, events[..events.size - 1])
  if wanted.get(found) == last { found + 1 } else { found }
}

proof fn an_insertion_keeps_every_match(before: [Event], after: [Event], position: Int, seen: Int) {
  require after.size == before.size + 1 and 0 <= position <= before.size and 0 <= seen <= after.size
  require every i in 0..before.size {
    before[i] == after[if i < position { i } else { i + 1 }]
  }

  claim matches(before, after[..seen]) >= if seen <= position { seen } else { seen - 1 }
  decreases seen

  if seen > 0 {
    an_insertion_keeps_every_match(before, after, position, seen - 1)
  }
}

// Whether this is `earlier` with nothing changed, apart from events that were added.
pub fn Ticket.continues(self, earlier: Ticket) -> Bool {
  claim if result {
    every event in earlier.events { @events.has(event) }
  }

  // This only restates the code, so that `record`'s proof can use the lemma above.
  claim result
    == (matches(earlier.events, @events) == earlier.events.size
      and @customer == earlier.customer
      and @first_office == earlier.first_office
      and @opened_at == earlier.opened_at)

  var matched = 0
  for seen, event in @events {
    invariant matched == matches(earlier.events, @events[..seen])
    invariant every i in 0..matched { @events.has(earlier.events[i]) }

    if earlier.events.get(matched) == event { matched += 1 }
  }

  matched == earlier.events.size
    and @customer == earlier.customer
    and @first_office == earlier.first_office
    and @opened_at == earlier.opened_at
}

// Whether `is_known` is true of each office that has held this.
pub fn Ticket.all_offices(self, is_known: fn(Str) -> Bool) -> Bool {
  is_known(@first_office)
    and @events.all(event => if event.action is :handoff(to) { is_known(to) } else { true })
}
