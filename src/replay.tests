import random
import ./instants { Instant }
import ./model { ModelWait, Tick, office_ids, origin }
import ./ticket { Event, Ticket }
import ./timeline
import ./worlds

// The worlds of 16 days are shorter than a block. This wait has their calendars' changes in the
// middle of it.
test "a wait of several blocks is replayed as the model does it, a minute at a time" (seed: u64) {
  set_time_limit(120s)
  var rng = random.new(seed), state = State {}, offices = Map<Text, List<Tick>>()
  opened = origin - block_minutes - worlds.random_minute(edit rng, block_minutes)
  length = 3 * block_minutes
  for id in office_ids {
    calendar = worlds.random_calendar(edit rng)
    offices[id] = List.filled_by(length, minute => model.tick(calendar, opened - origin + minute))
    state.offices.put(id, calendar)
  }

  var ticket = Ticket("sina", "apia", Instant.start_of(opened))
  for _ in 0..rng.below(4) {
    at = Instant.start_of(opened + worlds.random_minute(edit rng, length))
    ticket.record(Event { at, action: :handoff(office_ids[rng.below(3)]) })
  }

  whole = timeline.waits(ticket, now: opened + length)[0]
  legs = whole.legs
  wait = ModelWait {
    customer: "sina",
    from: 0,
    legs: legs.map(leg => (leg.from - opened, leg.standing.office)),
    holders: legs.flat_map(leg => List.filled(leg.until - leg.from, leg.standing.office)),
  }

  jobs = jobs_in(state, whole)
  var blocks = Blocks()
  for _ in 0..12 {
    (office, hour) = (office_ids[rng.below(3)], rng.below(168))
    expect minutes_saved(state, edit blocks, jobs, office, hour)
      == length - model.answered_with(offices, wait, office, hour)
  }
}
