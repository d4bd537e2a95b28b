import ./samples { instant }

fn opened() -> Ticket { Ticket("sina", "apia", instant("2027-02-22T09:00:00Z")) }

fn event_at(time_of_day: Str, action: Action) -> Event {
  Event { at: instant("2027-02-22T{time_of_day}Z"), action }
}

test "a late event goes where it happened, to the second, and a tie keeps the order of posting" {
  var ticket = opened()
  ticket.record(event_at("10:00:30", :reply))
  ticket.record(event_at("10:00:30", :closing))
  ticket.record(event_at("10:00:10", :customer_message))
  expect ticket.events.map(event => event.action) == [:customer_message, :reply, :closing]
}

test "nothing happens before the opening" {
  var ticket = opened()
  expect ticket.record(event_at("08:59:59", :reply)) fails Refusal.before_opening
  expect ticket.record(event_at("09:00:00", :reply)) succeeds
}
