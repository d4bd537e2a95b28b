// How a ticket is saved, and how one that an earlier release saved is converted.
part of ticket

pub Ticket is store.Row {
  version = 2

  fn upgrade(take old: TicketV1) -> Ticket {
    claim is_permutation(result.events, old.events)

    var events = List<Event>()
    for seen, event in old.events {
      invariant is_permutation(events, old.events[..seen])

      // Only a reply moves, and only ahead, so a full ticket still ends with its closing.
      invariant if old.events[..seen].last()?.action is some(:closing) {
        events.last()?.action is some(:closing)
      }

      events.insert(place_for(events, event), event)
    }

    Ticket {
      customer: old.customer,
      first_office: old.first_office,
      opened_at: old.opened_at,
      events,
    }
  }
}

// Version 1 kept all of an instant's events in the order that they were posted.
type TicketV1 { customer: Text, first_office: Text, opened_at: Instant, events: List<Event> = [] }
  claim every event in @events { @opened_at.micros <= event.at.micros }
  claim every i in 1..@events.size { @events[i - 1].at.micros <= @events[i].at.micros }
  claim @events.size <= 1_100
  claim if @events.size == 1_100 { @events.last()?.action is some(:closing) }

pub TicketV1 is store.Row
