// Who holds a ticket and whether its customer is waiting, and how each event changes that.
import ./instants { Minute, last_minute }
import ./ticket { Action, Event, Ticket }

// While the customer is waiting, the minutes are the office's. The rest are the customer's.
pub type Status = waiting(since: Minute) | answered | closed

pub data Standing { office: Text, status: Status }

pub fn Standing.at_opening(ticket: Ticket) -> Standing {
  claim result.office == ticket.first_office
  claim result.status is :waiting(since) and since == ticket.opened_at.minute()

  Standing { office: ticket.first_office, status: :waiting(ticket.opened_at.minute()) }
}

// Every event has a meaning in every status. Events may be posted out of order, so one that looks
// out of place may only be ahead of the one that explains it.
fn Status.after(self, event: Event) -> Status {
  // Nothing restarts a wait, and only a reply or a closing ends one.
  claim if self is :waiting(_) and event.action is not :reply | :closing { result == self }
  claim if result is :answered { self is :answered or event.action is :reply }
  claim if event.action is :customer_message { result is :waiting(_) }

  // A closing, and nothing else, closes a ticket. Only the customer or a reopening starts a wait.
  claim (result is :closed)
    == (event.action is :closing
      or (self is :closed and event.action is not :customer_message | :reopening))
  claim if self is not :waiting(_) and result is :waiting(since) {
    since == event.at.minute()
      and (event.action is :customer_message or (self is :closed and event.action is :reopening))
  }

  claim if self is :closed and event.action is :reopening { result is :waiting(_) }

  match (self, event.action) {
    (_, :closing) => :closed
    (:waiting(_), :reply) => :answered
    (:answered | :closed, :customer_message) | (:closed, :reopening) => :waiting(event.at.minute())
    (_, :customer_message | :reply | :acknowledgment | :handoff(_) | :reopening) => self
  }
}

pub fn Standing.after(self, event: Event) -> Standing {
  Standing {
    office: if event.action is :handoff(to) { to } else { @office },
    status: @status.after(event),
  }
}

// The standing during `minute`, which is what the events up to and in that minute have left.
pub spec fn Standing.during(self, events: [Event], minute: Int) -> Standing {
  last = events.last() else return self
  before = @during(events[..events.size - 1], minute)
  if last.at.minute() <= minute { before.after(last) } else { before }
}

// Whether the ticket's first `count` events leave its customer waiting.
pub fn is_waiting_after(ticket: Ticket, count: Size) -> Bool {
  require count <= ticket.events.size
  spec start = Standing.at_opening(ticket)
  claim result == (start.during(ticket.events[..count], last_minute).status is :waiting(_))

  var status = Standing.at_opening(ticket).status
  for seen, event in ticket.events[..count] {
    invariant status == start.during(ticket.events[..seen], last_minute).status

    status = status.after(event)
  }

  status is :waiting(_)
}

// The minute of the last event that changed the standing, if any did.
pub spec fn Standing.last_change(self, events: [Event]) -> Minute? {
  last = events.last() else return none
  earlier = events[..events.size - 1]
  before = @during(earlier, last_minute)
  if before.after(last) != before { last.at.minute() } else { @last_change(earlier) }
}

// How many of the events are replies that came while the customer was waiting.
pub spec fn Standing.answers(self, events: [Event]) -> Int {
  last = events.last() else return 0
  earlier = events[..events.size - 1]
  is_answer = last.action is :reply and @during(earlier, last_minute).status is :waiting(_)
  @answers(earlier) + if is_answer { 1 } else { 0 }
}

pub spec fn standing_in(ticket: Ticket, minute: Int) -> Standing {
  Standing.at_opening(ticket).during(ticket.events, minute)
}

// A ticket's life ends with its last change if it's closed, and otherwise runs up to `now`.
pub spec fn life_end(ticket: Ticket, now: Minute) -> Minute {
  changed = Standing.at_opening(ticket).last_change(ticket.events) else ticket.opened_at.minute()
  if standing_in(ticket, last_minute).status is :closed { changed } else { max(changed, now) }
}

// If just the first `count` events had happened by `minute`, they alone give its standing.
pub proof fn later_events_change_nothing(
  start: Standing,
  events: [Event],
  count: Int,
  minute: Int,
) {
  require 0 <= count <= events.size
  require every i in 0..events.size { (events[i].at.minute() <= minute) == (i < count) }
  claim start.during(events, minute) == start.during(events[..count], last_minute)
  decreases events.size

  if events.size > 0 {
    later_events_change_nothing(
      start,
      events[..events.size - 1],
      min(count, events.size - 1),
      minute,
    )
  }
}

// So the waiting list can't miss anyone by skipping the tickets whose lives had ended.
pub proof fn nothing_changes_after_the_last_change(start: Standing, events: [Event], minute: Int) {
  require every i in 1..events.size { events[i - 1].at.minute() <= events[i].at.minute() }
  claim if (start.last_change(events) else minute) <= minute {
    start.during(events, minute) == start.during(events, last_minute)
  }

  decreases events.size

  last = events.last() else return
  if last.at.minute() <= minute {
    later_events_change_nothing(start, events, events.size, minute)
  } else {
    nothing_changes_after_the_last_change(start, events[..events.size - 1], minute)
  }
}

spec fn is_handoff_or_acknowledgment(action: Action) -> Bool {
  action is :handoff(_) | :acknowledgment
}

// Take every handoff and acknowledgment out of a history, and the customer has been waiting for
// just as long at every minute.
pub proof fn handoffs_and_acknowledgments_leave_the_wait_alone(
  start: Standing,
  events: [Event],
  minute: Int,
) {
  spec others = events.filter(event => not is_handoff_or_acknowledgment(event.action))
  claim start.during(events, minute).status == start.during(others, minute).status
}

// A ticket is held by the office that it was last handed to, whatever else has happened.
pub proof fn the_last_handoff_names_the_holder(start: Standing, events: [Event], minute: Int) {
  spec latest = events.last_where(it => it.at.minute() <= minute and it.action is :handoff(_))
  claim start.during(events, minute).office
    == if latest?.action is some(:handoff(to)) { to } else { start.office }
}

// A customer who has written is waiting until a reply or a closing comes.
pub proof fn no_message_is_forgotten(start: Standing, events: [Event], minute: Int, index: Size) {
  require index < events.size and events[index].at.minute() <= minute
  require events[index].action is :customer_message
  require every i in index + 1..events.size {
    if events[i].at.minute() <= minute { events[i].action is not :reply | :closing }
  }

  claim start.during(events, minute).status is :waiting(_)
}

// After a reply or a closing, no minute is an office's until a message or a reopening comes.
pub proof fn no_wait_outlasts_its_reply(
  start: Standing,
  events: [Event],
  minute: Int,
  index: Size,
) {
  require index < events.size and events[index].at.minute() <= minute
  require events[index].action is :reply | :closing
  require every i in index + 1..events.size {
    if events[i].at.minute() <= minute { events[i].action is not :customer_message | :reopening }
  }

  claim start.during(events, minute).status is not :waiting(_)
}
