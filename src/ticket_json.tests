// Compares the view of a request with the model in model.tests, on random worlds.
import ./model { now, origin, start_of }
import ./worlds { random_world }

test "a request's view agrees with living through it a minute at a time" (seed: u64) {
  world = random_world(seed)
  for number, life in world.lives {
    ticket = world.state.tickets.get("{number}") else panic("each life has its ticket")
    shown = TicketJson.of(world.state, "{number}", ticket, now)
    expect shown.waits == life.waits.map(wait => world.wait(wait))
    expect life.customer_minutes == shown.with_customer.flat_map(part => {
      List.filled_by(part.minutes, index => part.from.minute() - origin + index)
    })

    is_waiting = life.waits.any(wait => wait.ended_by is none)
    expect shown.status
      == if is_waiting { :waiting } else if life.is_closed { :closed } else { :answered }
  }
}

test "an event is shown as it was posted" {
  kind = each(Kind.all)
  sent = EventJson { at: start_of(0), kind, to: if kind is :handoff { "apia" } else { none } }
  expect EventJson.of(sent.event()) == sent
}
