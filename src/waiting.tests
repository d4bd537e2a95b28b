import tasks
import ./instants { first_minute, last_minute }
import ./model { origin }
import ./samples { history, minute, state_with }
import ./totals { Totals }
import ./worlds { random_world }

test "the waiting list agrees with living through each request, and with the totals" (seed: u64) {
  set_time_limit(120s)
  world = random_world(seed)
  an_events_minute = world.stories[0].events.first()?.minute else world.stories[0].opened
  for after in [world.until, an_events_minute, an_events_minute + 1, last_minute - origin] {
    (until, expected) = (origin + after, world.waiting_at(after))
    expect WaitingList.of(world.state, none, until, model.now, skip: 0, limit: 9)
      == WaitingList { total: expected.size, waiting: expected }
    expect WaitingList.of(world.state, none, until, model.now, skip: 1, limit: 2) == WaitingList {
      total: expected.size,
      waiting: expected[min(1, expected.size)..].first_items(2),
    }

    for totals in Totals.of(world.state, Period { from: first_minute, until }, model.now).offices {
      own = WaitingList.of(world.state, totals.office, until, model.now, skip: 0, limit: 9)
      expect own.waiting == expected.filter(row => row.office == totals.office)
      expect own.total == totals.still_waiting
    }
  }
}

test "events from a clock that's a little ahead count, unless they're from `until` on" {
  ticket = history("apia", "2027-02-22T09:00:00Z", [
    ("2027-02-22T10:02:00Z", :handoff("pago-pago")),
    ("2027-02-22T10:04:00Z", :reply),
  ])

  state = state_with([ticket])
  now = minute("2027-02-22T10:00:00Z")
  (ahead, expected) = each((0, "apia 60"), (2, "apia 60"), (4, "pago-pago 62"), (5, ""))
  listed = WaitingList.of(state, none, now + ahead, now, skip: 0, limit: 9).waiting
  expect listed.map(row => "{row.office} {row.minutes}").join(",") == expected
}

test "rows that tie are in the order of their ids" {
  ticket = history("apia", "2027-02-22T09:00:30Z", [])
  var state = state_with([ticket, history("apia", "2027-02-22T09:00:00Z", [])])
  state.tickets.put("10", ticket)
  listed = WaitingList.of(state, none, last_minute, model.now, skip: 0, limit: 9).waiting
  expect listed.map(row => row.request) == ["1", "10", "2"]
}

test "closed requests cost the waiting list no time and no memory" {
  var state = state_with([history("apia", "2027-02-22T09:00:00Z", [])])
  closed = history("apia", "2027-02-22T09:00:00Z", [("2027-02-22T10:00:00Z", :closing)])
  for number in 0..20_000 { state.tickets.put("{number.zero_pad(100)}", closed) }

  // Just reading each of them 1,000 times would take several times as long.
  tasks.isolated(limits: tasks.Limits { cpu: :total(200ms), memory: 1 << 20 }, () => {
    for _ in 0..1_000 {
      expect WaitingList.of(state, none, last_minute, model.now, skip: 0, limit: 9).total == 1
    }
  })
}
