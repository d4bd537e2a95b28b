// Random worlds, in which tests compare the program with the model in model.tests.
import random
import ./instants { Instant }
import ./model { Life, ModelWait, Story, Tick, office_ids, origin, world_minutes }
import ./promise { TargetJson }
import ./state { State }
import ./ticket { Event, Ticket }

// The same calendars and requests, for the program and for the model. The report is about the
// minutes from `from` up to `until`.
pub data World {
  state: State = State {},
  offices: Map<Text, List<Tick>> = Map(),
  customers: Map<Text, List<Tick>> = Map(),
  stories: List<Story> = [],
  lives: List<Life> = [],
  from: Int = 0,
  until: Int = world_minutes,
}

pub const now = origin + world_minutes

pub fn ticket_of(story: Story) -> Ticket {
  var ticket = Ticket(story.customer, story.office, Instant.start_of(origin + story.opened))
  for post in story.events {
    at = Instant { micros: ((origin + post.minute) * 60 + post.second) * 1_000_000 }
    ticket.record(Event { at, action: post.action })
  }

  ticket
}

pub fn World.random(seed: u64) -> World {
  var rng = random.new(seed), world = World {}
  for id in office_ids {
    calendar = model.random_calendar(edit rng)
    world.offices[id] = model.ticks(calendar)
    world.state.offices.put(id, calendar)
  }

  // The other customer has no calendar.
  sinas = model.random_calendar(edit rng)
  world.customers["sina"] = model.ticks(sinas)
  world.state.customers.put("sina", sinas)

  for number in 0..4 {
    story = model.random_story(edit rng)
    world.state.tickets.put("{number}", ticket_of(story))
    world.lives.push(model.live(story))
    world.stories.push(story)
  }

  if rng.below(2) == 0 {
    world.from = model.random_minute(edit rng, world_minutes / 2)
    world.until = world_minutes - model.random_minute(edit rng, world_minutes / 2)
  }

  world.state.targets = model.random_targets(edit rng)
  world
}

// Goes through a wait a minute at a time, and then on for 366 days at its last office.
pub fn World.target(self, wait: ModelWait) -> TargetJson? {
  next_minute = (origin + wait.from + 1) * 60_000_000
  entry = try @state.targets.filter(it => it.from.micros < next_minute).last()
  minutes = if wait.is_first { entry.first_reply } else { entry.next_reply }
  by_customer = entry.clock is :customer and @customers.has(wait.customer)

  // The holder of each used minute.
  var used = List<Text>(), due: Int? = none
  for index, holder in wait.holders {
    ticks = if by_customer { @customers[wait.customer][..] } else { @offices[holder][..] }
    if not ticks[wait.from + index].is_open { continue }
    if used.size == minutes { due = wait.from + index }
    used.push(holder)
  }

  var missed_by: Text? = none, most = 0
  if used.size > minutes {
    for (_, office) in wait.turns {
      held = used[..minutes].count(holder => holder == office)
      if held > most { (missed_by, most) = (office, held) }
    }
  } else {
    last_office = wait.turns[wait.turns.size - 1].1
    calendar = if by_customer {
      @state.customers.get(wait.customer)
    } else {
      @state.offices.get(last_office)
    }

    due = model.look_ahead(calendar else panic("it's stored"), wait.until(), minutes - used.size)
  }

  TargetJson {
    kind: if wait.is_first { :first_reply } else { :next_reply },
    clock: if by_customer { :customer } else { :office },
    minutes,
    used_minutes: used.size,
    due_at: due.map(minute => Instant.start_of(origin + minute)),
    outcome: match wait.ended_by {
      _ if used.size > minutes => :missed
      some(:reply) => :met
      some(_) => :closed
      none => :running
    },
    missed_by,
  }
}
