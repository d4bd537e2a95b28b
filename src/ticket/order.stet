// An event's place in a ticket's history, and the proof that a reply and a closing may be posted in
// either order.
part of ticket

// Whether `event` is a reply, and the event at `index` is a closing at the same instant that
// nothing undid in that instant.
spec fn overtakes(event: Event, events: [Event], index: Int) -> Bool {
  event.action is :reply
    and events.get(index) == Event { at: event.at, action: :closing }
    and every later in index..events.size {
      if events.get(later) is some(it) and it.at == event.at {
        it.action is not :customer_message | :reopening
      }
    }
}

// An event goes after those that happened no later. But a desk's "reply and close" stamps both
// alike, and either may arrive first, so a reply goes ahead of the closing that would shut it out.
// That only depends on its own instant, so an event that's posted late can't make it wrong.
fn place_for(events: [Event], event: Event) -> Size {
  proved require every i in 1..events.size { events[i - 1].at.micros <= events[i].at.micros }
  spec no_later = events.count(it => it.at.micros <= event.at.micros)
  claim result == no_later or (result < no_later and overtakes(event, events, result))
  claim every i in 0..result { not overtakes(event, events, i) }
  claim result <= events.size
  claim every i in 0..result { events[i].at.micros <= event.at.micros }
  claim every i in result..events.size { event.at.micros <= events[i].at.micros }

  end = events.partition_point(earlier => earlier.at.micros <= event.at.micros)
  if event.action is not :reply { return end }

  var position = end
  for index, earlier in reverse events[..end] {
    if earlier.at != event.at or earlier.action is :customer_message | :reopening { break }
    if earlier.action is :closing { position = index }
  }

  position
}

// Every figure is worked out from the ticket, so none can depend on which of the two came first.
pub proof fn a_reply_and_a_closing_may_be_posted_in_either_order(ticket: Ticket, at: Instant) {
  require ticket.opened_at.micros <= at.micros and every event in ticket.events { event.at != at }

  // There's room for both. The last place is only for a closing that comes last.
  require ticket.events.size < 1_098
    or (ticket.events.size == 1_098
      and every event in ticket.events { event.at.micros < at.micros })

  spec reply = Event { at, action: :reply }
  spec closing = Event { at, action: :closing }
  claim ticket.with_both(reply, closing) is not none
  claim ticket.with_both(reply, closing) == ticket.with_both(closing, reply)

  // Either way, they end up side by side, with the reply first.
  spec place = ticket.events.count(it => it.at.micros <= at.micros)
  spec (before, after) = (ticket.events[..place], ticket.events[place..])
  prove place_for(ticket.events, reply) == place and place_for(ticket.events, closing) == place
  replied = ticket.with_one(reply) else return
  closed = ticket.with_one(closing) else return
  prove replied.events == before + [reply] + after and closed.events == before + [closing] + after
  prove place_for(replied.events, closing) == place + 1
  prove overtakes(reply, closed.events, place) and place_for(closed.events, reply) == place
}

// The ticket once these have been posted in turn, or none if either is refused.
spec fn Ticket.with_both(self, first: Event, second: Event) -> Ticket? {
  (try @with_one(first)).with_one(second)
}

spec fn Ticket.with_one(self, event: Event) -> Ticket? {
  var ticket = copy self
  ticket.record(event) catch _ { return none }
  ticket
}
