import ./instants { first_minute }
import ./samples { apia, history, instant, read_calendar }

// When an office that first opens on 2028-02-23 is said to open, after a handoff to it at `at`.
fn opening_after(at: Str) -> Instant? {
  hours = `[{"from":"2028-02-23","hours":{"wednesday":["09:00-17:00"]}}]`
  suva = read_calendar("\{\"utc_offset\":\"+12:00\",\"hours\":\{},\"hours_changes\":{hours}}")
  var state = State {}
  state.offices.put("apia", apia())
  state.offices.put("suva", suva)
  state.tickets.put("1", history("apia", "2027-02-01T00:00:00Z", [(at, :handoff("suva"))]))
  all_time = Period { from: first_minute, until: last_minute }
  ClosedHandoffs.of(state, all_time, skip: 0, limit: 1).handoffs[0].opens_at
}

test "an opening is found if it's under 366 days away" {
  expect opening_after("2027-02-22T09:01:00+12:00") == instant("2028-02-23T09:00:00+12:00")
  expect opening_after("2027-02-22T09:00:00+12:00") is none
}
