// The time and the memory that the four reports take.
import tasks
import ./handoffs { ClosedHandoffs }
import ./instants { Instant, first_minute }
import ./model { now, origin }
import ./opening_hour { Advice }
import ./period { Period }
import ./samples { all_time, state_with }
import ./staffing { Staffing }
import ./target_report { OfficeTargets, TargetReport }
import ./ticket { Ticket }
import ./totals { OfficeTotals, Totals }
import ./worlds

test "no report takes long over a backlog of the longest waits" (seed: u64) {
  set_time_limit(120s)
  state = worlds.random_backlog(seed)
  tasks.isolated(limits: tasks.Limits { cpu: :total(400ms) }, () => {
    _ = Totals.of(state, all_time, now)
    _ = ClosedHandoffs.of(state, all_time, skip: 0, limit: 1_000)
    _ = Advice.of(state, all_time, now, Staffing {})
    _ = TargetReport.of(state, all_time, now)
  })
}

test "a report on an early period needs no memory for the requests that came after it" {
  var state = state_with([])
  for number in 0..20_000 {
    state.tickets.put("{number.zero_pad(100)}", Ticket("sina", "apia", Instant.start_of(origin)))
  }

  earlier = Period { from: first_minute, until: origin }
  offices = state.offices.all().keys()
  tasks.isolated(limits: tasks.Limits { memory: 1 << 20 }, () => {
    expect Totals.of(state, earlier, now).offices == offices.map(office => OfficeTotals { office })
    expect ClosedHandoffs.of(state, earlier, skip: 0, limit: 1).total == 0
    expect Advice.of(state, earlier, now, Staffing {}).best is none
    expect TargetReport.of(state, earlier, now).offices
      == offices.map(office => OfficeTargets { office })
  })
}
