// Which events a ticket still takes once it has many.
part of ticket

const max_events = 1_100

// A ticket with this many events takes no more of what a mail loop is made of.
const mail_loop_limit = 999

// `position` is where the event would go. The last place is kept for a closing that no event
// follows, which a reply may push there by going ahead of it.
fn Ticket.has_room_for(self, event: Event, position: Size) -> Bool {
  require position <= @events.size

  if @events.size < mail_loop_limit { return true }
  if @events.size >= max_events { return false }
  if @events.size == max_events - 1 {
    if event.action is :reply {
      return @events.last() == Event { at: event.at, action: :closing }
    }

    return event.action is :closing and position == @events.size
  }

  match event.action {
    :acknowledgment => false
    :customer_message => not is_waiting_after(self, position)
    :reply | :handoff(_) | :closing | :reopening => true
  }
}
