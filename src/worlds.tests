// Random worlds and their parts, on which tests compare the program with the model in model.tests.
import random
import time
import ./calendar { Calendar, HoursChange, OffsetChange }
import ./instants { Instant, first_minute }
import ./local_time { Shift, UtcOffset, Week }
import ./model { Post, Story, World, now, office_ids, origin, world_days, world_minutes }
import ./state { State }
import ./targets { Target }
import ./ticket { Action, Event, Ticket }

pub fn random_world(seed: u64) -> World {
  var rng = random.new(seed), world = World {}
  for id in office_ids {
    calendar = random_calendar(edit rng)
    world.offices[id] = model.ticks(calendar)
    world.state.offices.put(id, calendar)
  }

  // The other customer has no calendar.
  sinas = random_calendar(edit rng)
  world.customers["sina"] = model.ticks(sinas)
  world.state.customers.put("sina", sinas)

  for number in 0..4 {
    story = random_story(edit rng)
    world.state.tickets.put("{number}", ticket_of(story))
    world.lives.push(model.live(story))
    world.stories.push(story)
  }

  if rng.below(2) == 0 {
    world.from = random_minute(edit rng, world_minutes / 2)
    world.until = world_minutes - random_minute(edit rng, world_minutes / 2)
  }

  world.state.targets = random_targets(edit rng)
  world
}

pub fn ticket_of(story: Story) -> Ticket {
  var ticket = Ticket(story.customer, story.office, Instant.start_of(origin + story.opened))
  for post in story.events {
    at = Instant { micros: ((origin + post.minute) * 60 + post.second) * 1_000_000 }
    ticket.record(Event { at, action: post.action })
  }

  ticket
}

// Most times are on a coarse grid, so that they often meet each other and the ends of shifts.
pub fn random_minute(edit rng: random.Rng, below: Int) -> Int {
  minute = rng.below(below)
  if rng.below(4) == 0 { minute } else { minute / 180 * 180 }
}

fn random_shifts(edit rng: random.Rng) -> List<Shift> {
  List.filled_by(rng.below(3), _ => {
    opens = random_minute(edit rng, 1440)
    Shift { opens, closes: 1440 - random_minute(edit rng, 1440 - opens) }
  })
}

// One week in three has hours on few days or none, so that an office can stay closed for long.
fn random_week(edit rng: random.Rng) -> Week {
  is_quiet = rng.below(3) == 0
  days = List.filled_by(7, _ => {
    if is_quiet and rng.below(5) > 0 { List<Shift>() } else { random_shifts(edit rng) }
  })

  Week {
    monday: days[0],
    tuesday: days[1],
    wednesday: days[2],
    thursday: days[3],
    friday: days[4],
    saturday: days[5],
    sunday: days[6],
  }
}

fn random_offset(edit rng: random.Rng) -> UtcOffset {
  UtcOffset { minutes: [-660, -570, 0, 720, 765, 780, 840][rng.below(7)] }
}

// Each kind of change comes at most once in this many days, which keeps the changes in order.
const days_per_change = 4

pub fn random_calendar(edit rng: random.Rng) -> Calendar {
  var calendar = Calendar { utc_offset: random_offset(edit rng), hours: random_week(edit rng) }
  for day in 0..world_days by days_per_change {
    if rng.below(2) == 0 {
      at = Instant.start_of(origin + day * 1440 + random_minute(edit rng, days_per_change * 1440))
      calendar.offset_changes.push(OffsetChange { at, utc_offset: random_offset(edit rng) })
    }

    if rng.below(3) == 0 {
      from = random_date(edit rng, day)
      calendar.hours_changes.push(HoursChange { from, hours: random_week(edit rng) })
    }

    if rng.below(2) == 0 { calendar.holidays.add(random_date(edit rng, day)) }
  }

  calendar
}

fn random_date(edit rng: random.Rng, first_day: Int) -> time.Date {
  time.Date.from_day_number(origin / 1440 + first_day + rng.below(days_per_change))
}

// Most targets are short enough to be missed, and some outlast the world.
fn random_targets(edit rng: random.Rng) -> List<Target> {
  var targets = List<Target>()
  for day in 0..world_days by days_per_change {
    if rng.below(4) == 0 { continue }
    minute = origin + day * 1440 + random_minute(edit rng, 1440)
    targets.push(Target {
      from: Instant { micros: (minute * 60 + rng.below(2) * 59) * 1_000_000 },
      clock: if rng.below(2) == 0 { :office } else { :customer },
      first_reply: random_length(edit rng),
      next_reply: random_length(edit rng),
    })
  }

  targets
}

fn random_length(edit rng: random.Rng) -> Int {
  max(1, random_minute(edit rng, [400, 400, 2_000, 100_000][rng.below(4)]))
}

pub fn random_action(edit rng: random.Rng) -> Action {
  match rng.below(10) {
    0 | 1 => :customer_message
    2 | 3 => :reply
    4 => :acknowledgment
    5 => :closing
    6 => :reopening
    else => :handoff(office_ids[rng.below(3)])
  }
}

// A story's events fall within half a day, four days or the whole world. One in four is at the same
// instant as the one that was posted before it.
fn random_story(edit rng: random.Rng) -> Story {
  length = [720, 4 * 1440, world_minutes - 1440][rng.below(3)]
  opened = random_minute(edit rng, world_minutes - length)
  var events = List.filled_by(rng.below(12), _ => {
    action = random_action(edit rng)
    Post { minute: opened + random_minute(edit rng, length), second: rng.below(2) * 59, action }
  })

  for index in 1..events.size {
    if rng.below(4) == 0 {
      events[index] = Post { ..events[index - 1], action: events[index].action }
    }
  }

  customer = if rng.below(4) == 0 { "tavita" } else { "sina" }
  Story { customer, office: office_ids[rng.below(3)], opened, events }
}

// Hands the request to any office and straight back, at the start, the end or the middle of one of
// its waits or legs. A story's own events are at second 0 or 59, so none comes between the two.
pub fn with_round_trip(story: Story, edit rng: random.Rng) -> Story {
  minutes = [story.opened] + story.events.map(post => post.minute)
  minute = max(story.opened, minutes[rng.below(minutes.size)] - rng.below(2) * rng.below(600))
  (out, back) = [(0, 0), (0, 58), (59, 59)][rng.below(3)]
  latest = story.events
    .sorted_by(post => (post.minute, post.second))
    .last_where(post => post.action is :handoff(_) and (post.minute, post.second) <= (minute, out))
  holder = if latest?.action is some(:handoff(to)) { to } else { story.office }
  trip = [
    Post { minute, second: out, action: :handoff(office_ids[rng.below(3)]) },
    Post { minute, second: back, action: :handoff(holder) },
  ]

  Story { ..story, events: story.events + trip }
}

// Requests that were opened in 2000, passed between the offices, and answered in 2027.
pub fn random_backlog(seed: u64) -> State {
  var rng = random.new(seed), state = State {}
  for id in office_ids { state.offices.put(id, random_calendar(edit rng)) }
  for number in 0..4 {
    opened = first_minute + rng.below(365 * 1440)
    var ticket = Ticket("sina", office_ids[rng.below(3)], Instant.start_of(opened))
    for _ in 0..rng.below(4) {
      at = Instant.start_of(opened + rng.below(origin - opened))
      ticket.record(Event { at, action: :handoff(office_ids[rng.below(3)]) })
    }

    ticket.record(Event { at: Instant.start_of(now - 1), action: :reply })
    state.tickets.put("{number}", ticket)
  }

  from = Instant.start_of(first_minute)
  state.targets = [Target { from, clock: :office, first_reply: 100_000, next_reply: 100_000 }]
  state
}
