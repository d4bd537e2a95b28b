// Which events a ticket still takes once it has many.
part of ticket

const max_events = 1_100

// A ticket with this many events takes no more of what a mail loop is made of.
const mail_loop_limit = 999

// `position` is where the event would go.
fn Ticket.has_room_for(self, event: Event, position: Size) -> Bool {
  require position <= @events.size

  if @events.size < mail_loop_limit { return true }
  if @events.size >= max_events { return false }
  if @events.size == max_events - 1 { return @may_be_filled_by(event, position) }

  match event.action {
    :acknowledgment => false
    :customer_message => not is_waiting_after(self, position)
    :reply | :handoff(_) | :closing | :reopening => true
  }
}

// A full ticket ends with a closing, at the instant of the event that filled it. So the last place
// goes to a closing that comes last, or to a reply that goes ahead of one.
fn Ticket.may_be_filled_by(self, event: Event, position: Size) -> Bool {
  require position <= @events.size

  last = if position == @events.size { event } else { @events[@events.size - 1] }
  last == Event { at: event.at, action: :closing }
}
