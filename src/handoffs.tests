import ./samples { all_time, history, instant, state_with }
import ./worlds { random_world }

// When Suva is said to open, after a handoff to it at `at`.
fn opening_after(at: Str) -> Instant? {
  state = state_with([history("apia", "2027-02-01T00:00:00Z", [(at, :handoff("suva"))])])
  ClosedHandoffs.of(state, all_time, skip: 0, limit: 1).handoffs[0].opens_at
}

test "an opening is found if it's under 366 days away" {
  expect opening_after("2027-02-22T09:01:00+12:00") == instant("2028-02-23T09:00:00+12:00")
  expect opening_after("2027-02-22T09:00:00+12:00") is none
}

test "the closed handoffs agree with looking at each handoff" (seed: u64) {
  world = random_world(seed)
  expected = world.closed_handoffs()
  expect ClosedHandoffs.of(world.state, world.period(), skip: 0, limit: 100).handoffs == expected

  var paged = List<ClosedHandoff>()
  for skip in 0..=expected.size by 3 {
    page = ClosedHandoffs.of(world.state, world.period(), skip, limit: 3)
    expect page.total == expected.size
    paged.extend(page.handoffs)
  }

  expect paged == expected
}
