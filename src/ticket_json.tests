// Compares the view of a request with the model in model.tests, on random worlds.
import ./model { ModelWait, World, now, origin }
import ./worlds { random_world }

fn start_of(minute: Int) -> Instant { Instant.start_of(origin + minute) }

fn World.leg(self, office: Str, from: Int, until: Int) -> LegJson {
  ticks = @offices[office][from..until]
  LegJson {
    office,
    from: start_of(from),
    until: start_of(until),
    working_minutes: ticks.count(tick => tick.is_open),
    closed_minutes: ticks.count(tick => not tick.is_open),
  }
}

fn World.wait(self, wait: ModelWait) -> WaitJson {
  legs = List.filled_by(wait.turns.size, turn => {
    (arrived, office) = wait.turns[turn]
    @leg(office, arrived, wait.turns.get(turn + 1)?.0 else wait.until())
  })

  WaitJson {
    from: start_of(wait.from),
    until: start_of(wait.until()),
    ending: match wait.ended_by {
      some(:reply) => :answered
      some(_) => :closed_unanswered
      none => :still_waiting
    },
    minutes: wait.holders.size,
    office_working_minutes: legs.sum(leg => leg.working_minutes),
    customer_working_minutes: @customers.get(wait.customer)
      .map(ticks => { ticks[wait.from..wait.until()].count(tick => tick.is_open) }),
    legs,
    target: @target(wait),
  }
}

test "a request's view agrees with living through it a minute at a time" (seed: u64) {
  world = random_world(seed)
  for number, life in world.lives {
    ticket = world.state.tickets.get("{number}") else panic("each life has its ticket")
    shown = TicketJson.of(world.state, "{number}", ticket, now)
    expect shown.waits == life.waits.map(wait => world.wait(wait))
    expect life.customer_minutes == shown.with_customer.flat_map(part => {
      List.filled_by(part.minutes, index => part.from.minute() - origin + index)
    })

    is_waiting = life.waits.any(wait => wait.ended_by is none)
    expect shown.status
      == if is_waiting { :waiting } else if life.is_closed { :closed } else { :answered }
  }
}

test "an event is shown as it was posted" {
  kind = each(Kind.all)
  sent = EventJson { at: start_of(0), kind, to: if kind is :handoff { "apia" } else { none } }
  expect EventJson.of(sent.event()) == sent
}
