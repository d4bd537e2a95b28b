import random
import ../worlds

test "a ticket that version 1 saved is the same as if its events were posted today" (seed: u64) {
  var rng = random.new(seed), today = opened()
  posted = List.filled_by(
    rng.below(20),
    _ => event_at("10:00:0{rng.below(3)}", worlds.random_action(edit rng)),
  )
  for event in posted { today.record(event) }
  Ticket { customer, first_office, opened_at, .. } = today
  events = posted.sorted_by(event => event.at.micros)
  expect Ticket.upgrade(TicketV1 { customer, first_office, opened_at, events }) == today
}
