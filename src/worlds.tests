// Random worlds, in which tests compare the program with the model in model.tests.
import random
import ./instants { Instant }
import ./model { Life, Tick, office_ids, origin, world_minutes }
import ./state { State }
import ./ticket { Event, Ticket }

// The same calendars and requests, for the program and for the model. The report is about the
// minutes from `from` up to `until`.
pub data World {
  state: State = State {},
  offices: Map<Text, List<Tick>> = Map(),
  customers: Map<Text, List<Tick>> = Map(),
  lives: List<Life> = [],
  from: Int = 0,
  until: Int = world_minutes,
}

pub const now = origin + world_minutes

pub fn World.random(seed: u64) -> World {
  var rng = random.new(seed), world = World {}
  for id in office_ids {
    calendar = model.random_calendar(edit rng)
    world.offices[id] = model.ticks(calendar)
    world.state.offices.put(id, calendar)
  }

  // The other customer has no calendar.
  sinas = model.random_calendar(edit rng)
  world.customers["sina"] = model.ticks(sinas)
  world.state.customers.put("sina", sinas)

  for number in 0..4 {
    story = model.random_story(edit rng)
    var ticket = Ticket(story.customer, story.office, Instant.start_of(origin + story.opened))
    for post in story.events {
      at = Instant { micros: ((origin + post.minute) * 60 + post.second) * 1_000_000 }
      ticket.record(Event { at, action: post.action })
    }

    world.state.tickets.put("{number}", ticket)
    world.lives.push(model.live(story))
  }

  if rng.below(2) == 0 {
    world.from = model.random_minute(edit rng, world_minutes / 2)
    world.until = world_minutes - model.random_minute(edit rng, world_minutes / 2)
  }

  world
}
