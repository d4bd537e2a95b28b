import ./samples { instant }

fn opened() -> Ticket { Ticket("sina", "apia", instant("2027-02-22T09:00:00Z")) }

fn at(time_of_day: Str, action: Action) -> Event {
  Event { at: instant("2027-02-22T{time_of_day}Z"), action }
}

test "a late event goes where it happened, to the second, and a tie keeps the order of posting" {
  var ticket = opened()
  ticket.record(at("10:00:30", :reply))
  ticket.record(at("10:00:30", :closing))
  ticket.record(at("10:00:10", :customer_message))
  expect ticket.events.map(event => event.action) == [:customer_message, :reply, :closing]
}

test "nothing happens before the opening" {
  var ticket = opened()
  expect ticket.record(at("08:59:59", :reply)) fails Refusal.before_opening
  expect ticket.record(at("09:00:00", :reply)) succeeds
}

test "a full ticket can still be closed" {
  var ticket = opened()
  for _ in 0..999 { ticket.record(at("10:00:00", :customer_message)) }
  expect ticket.record(at("11:00:00", :reply)) fails Refusal.too_many_events
  expect ticket.record(at("11:00:00", :closing)) succeeds
  expect ticket.record(at("11:00:00", :closing)) fails Refusal.too_many_events
}

test "a late closing can't take the last place, which would leave the ticket waiting for ever" {
  var ticket = opened()
  for _ in 0..999 { ticket.record(at("10:00:00", :customer_message)) }
  expect ticket.record(at("09:59:59", :closing)) fails Refusal.too_many_events
  expect ticket.record(at("10:00:00", :closing)) succeeds
}

test "a ticket that an earlier version left full and waiting can be closed, once" {
  messages = List.filled(999, at("10:00:00", :customer_message))
  var ticket = Ticket { ..opened(), events: [at("09:59:59", :closing)] + messages }
  expect ticket.record(at("11:00:00", :reply)) fails Refusal.too_many_events
  expect ticket.record(at("09:59:59", :closing)) fails Refusal.too_many_events
  expect ticket.record(at("11:00:00", :closing)) succeeds
  expect ticket.record(at("12:00:00", :closing)) fails Refusal.too_many_events
}
