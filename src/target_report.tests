import ./instants { first_minute, last_minute }
import ./model { now, office_ids }
import ./samples { all_time }
import ./worlds { random_world }

test "the targets report agrees with looking at each wait, however its period is cut" (seed: u64) {
  set_time_limit(120s)
  world = random_world(seed)
  counted = world.counted_waits()
  var periods: List<Period> = [world.period(), all_time]
  for wait in counted {
    periods.push(Period { from: first_minute, until: wait.at })
    periods.push(Period { from: wait.at, until: wait.at + 1 })
    periods.push(Period { from: wait.at + 1, until: last_minute })
  }

  for period in periods {
    expect TargetReport.of(world.state, period, now).offices
      == office_ids.map(office => model.targets_for(office, counted, period))
  }
}
