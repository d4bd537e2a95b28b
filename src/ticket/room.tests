// Its customer has been waiting since the opening, and has written this many times more.
fn with_messages(count: Size) -> Ticket {
  var ticket = opened()
  for _ in 0..count {
    ticket.record(event_at("10:00:00", :customer_message)) catch _ { panic("it was refused") }
  }

  ticket
}

test "a mail loop stops at 999 events" {
  var ticket = with_messages(998)
  looped = event_at("11:00:00", each(Action.acknowledgment, Action.customer_message))
  expect ticket.record(looped) succeeds
  expect ticket.record(looped) fails Refusal.too_many_events
  expect ticket.record(
    event_at("11:00:00", each(:reply, :handoff("apia"), :closing, :reopening))
  ) succeeds
}

test "after a mail loop, a message is judged at its own place, to the second" {
  var ticket = with_messages(999)
  ticket.record(event_at("11:00:30", each(:reply, :closing)))
  expect ticket.record(event_at("11:00:29", :customer_message)) fails Refusal.too_many_events
  expect ticket.record(event_at("11:00:30", :acknowledgment)) fails Refusal.too_many_events
  expect ticket.record(event_at("12:00:00", :customer_message)) succeeds

  // This one goes after the event at the same instant, and before the wait that began at noon.
  expect ticket.record(event_at("11:00:30", :customer_message)) succeeds
  expect ticket.record(event_at("11:00:30", :customer_message)) fails Refusal.too_many_events
}

test "a message that was refused ahead of a late reply fits once that reply is posted" {
  var ticket = with_messages(999)
  expect ticket.record(event_at("12:00:00", :customer_message)) fails Refusal.too_many_events
  ticket.record(event_at("11:00:00", :reply))
  expect ticket.record(event_at("12:00:00", :customer_message)) succeeds
}

// It's waiting, and has only its last place left.
fn nearly_full() -> Ticket {
  var ticket = with_messages(999)
  for _ in 0..100 {
    ticket.record(event_at("10:00:00", :handoff("apia"))) catch _ { panic("it was refused") }
  }

  ticket
}

test "a full ticket can still be closed" {
  var ticket = nearly_full()
  expect ticket.record(event_at("11:00:00", :reply)) fails Refusal.too_many_events
  expect ticket.record(event_at("11:00:00", :closing)) succeeds
  expect ticket.record(event_at("11:00:00", :closing)) fails Refusal.too_many_events
}

test "a late closing can't take the last place, which would leave the ticket waiting for ever" {
  var ticket = nearly_full()
  expect ticket.record(event_at("09:59:59", :closing)) fails Refusal.too_many_events
  expect ticket.record(event_at("10:00:00", :closing)) succeeds
}

test "a reply and a closing fit in the last two places, whichever is posted first" {
  var ticket = with_messages(999)
  for _ in 0..99 { ticket.record(event_at("10:00:00", :handoff("apia"))) }
  both = [event_at("11:00:00", :reply), event_at("11:00:00", :closing)]
  first = each(0, 1)
  expect ticket.record(both[first]) succeeds
  expect ticket.record(both[1 - first]) succeeds
  expect ticket.events.last_items(2) == both
}

test "a ticket that an earlier version saved with 1,000 or 1,001 events follows the same rules" {
  messages = List.filled(999, event_at("10:00:00", :customer_message))
  closings = List.filled(each(0, 1), event_at("11:30:00", :closing))
  var ticket = Ticket { ..opened(), events: [event_at("09:59:59", :closing)] + messages + closings }
  expect ticket.record(event_at("11:00:00", :customer_message)) fails Refusal.too_many_events
  expect ticket.record(event_at("11:00:00", :acknowledgment)) fails Refusal.too_many_events
  expect ticket.record(event_at("11:00:00", :reply)) succeeds
  expect ticket.record(event_at("12:00:00", :closing)) succeeds
}
