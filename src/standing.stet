// Who holds a ticket and whether its customer is waiting, and how each event changes that.
import ./instants { Minute }
import ./ticket { Action, Event, Ticket }

// While the customer is waiting, the minutes are the office's. The rest are the customer's.
pub type Status = waiting(since: Minute) | answered | closed

pub data Standing { office: Text, status: Status }

pub fn Standing.at_opening(ticket: Ticket) -> Standing {
  Standing { office: ticket.first_office, status: :waiting(ticket.opened_at.minute()) }
}

// Every event has a meaning in every status. Events may be posted out of order, so one that looks
// out of place may only be ahead of the one that explains it.
fn Status.after(self, event: Event) -> Status {
  // Nothing restarts a wait, and only a reply or a closing ends one.
  claim if self is :waiting(_) and event.action is not :reply | :closing { result == self }
  claim if result is :answered { self is :answered or event.action is :reply }
  claim if event.action is :customer_message { result is :waiting(_) }

  match (self, event.action) {
    (_, :closing) => :closed
    (:waiting(_), :reply) => :answered
    (:answered | :closed, :customer_message) | (:closed, :reopening) => :waiting(event.at.minute())
    (_, :customer_message | :reply | :acknowledgment | :handoff(_) | :reopening) => self
  }
}

pub fn Standing.after(self, event: Event) -> Standing {
  Standing {
    office: if event.action is :handoff(to) { to } else { @office },
    status: @status.after(event),
  }
}

// The standing during `minute`, which is what the events up to and in that minute have left.
pub spec fn Standing.during(self, events: [Event], minute: Int) -> Standing {
  last = events.last() else return self
  before = @during(events[..events.size - 1], minute)
  if last.at.minute() <= minute { before.after(last) } else { before }
}

spec fn is_handoff_or_acknowledgment(action: Action) -> Bool {
  action is :handoff(_) | :acknowledgment
}

// Take every handoff and acknowledgment out of a history, and the customer has been waiting for
// just as long at every minute.
pub proof fn handoffs_and_acknowledgments_leave_the_wait_alone(
  start: Standing,
  events: [Event],
  minute: Int,
) {
  spec others = events.filter(event => not is_handoff_or_acknowledgment(event.action))
  claim start.during(events, minute).status == start.during(others, minute).status
}
