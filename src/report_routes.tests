// Compares each report with the model in model.tests, on random worlds.
import random
import tasks
import time
import ./handoffs { ClosedHandoff }
import ./local_time { Shift, Weekday }
import ./model { ModelHandoff, ModelWait, World, now, office_ids, origin }
import ./opening_hour { Suggestion }
import ./promise { ReplyKind }
import ./staffing { Days, WholeHours }
import ./ticket { Ticket }
import ./samples { all_time, state_with }
import ./target_report { Counts, OfficeTargets }
import ./totals { OfficeTotals, Tally }
import ./worlds { random_world }

fn World.period(self) -> Period { Period { from: origin + @from, until: origin + @until } }

fn World.has(self, minute: Int) -> Bool { @from <= minute < @until }

fn World.waits(self) -> List<ModelWait> { @lives.flat_map(life => life.waits) }

fn World.count_minute(self, edit tally: Tally, office: Str, customer: Str, minute: Int) {
  tally.minutes += 1
  if @offices[office][minute].is_open {
    tally.working_minutes += 1
  } else {
    tally.closed_minutes += 1
  }

  match @customers.get(customer) {
    some(ticks) => if ticks[minute].is_open { tally.customer_working_minutes += 1 }
    none => tally.customer_unknown_minutes += 1
  }
}

fn World.totals_for(self, office: Str) -> OfficeTotals {
  var totals = OfficeTotals { office }
  for wait in @waits() {
    for index, holder in wait.holders {
      minute = wait.from + index
      if holder == office and @has(minute) {
        @count_minute(edit totals.held, office, wait.customer, minute)
      }

      if holder == office and minute == @until - 1 { totals.still_waiting += 1 }
    }

    if wait.turns.last()?.1 != office or not @has(wait.until()) { continue }
    if wait.ended_by is some(:closing) { totals.closed_unanswered += 1 }
    if wait.ended_by is some(:reply) {
      totals.responses += 1
      totals.longest_response_minutes = max(totals.longest_response_minutes, wait.holders.size)
      for index, holder in wait.holders {
        @count_minute(edit totals.response_time, holder, wait.customer, wait.from + index)
      }
    }
  }

  totals
}

test "the totals agree with counting each minute" (seed: u64) {
  world = random_world(seed)
  totals = Totals.of(world.state, world.period(), now)
  expect totals.offices == office_ids.map(office => world.totals_for(office))
  expect totals.with_customer_minutes
    == world.lives.sum(life => life.customer_minutes.count(minute => world.has(minute)))
}

fn World.describe(self, request: Int, handoff: ModelHandoff) -> ClosedHandoff {
  ModelHandoff { minute, from, to, customer_waiting } = handoff
  calendar = @state.offices.get(to) else panic("every office has a calendar")
  local = model.on_clock(calendar, minute)
  (date, clock) = (time.date(local), time.time_of_day(local))
  ClosedHandoff {
    request: "{request}",
    at: Instant.start_of(origin + minute),
    from,
    to,
    customer_waiting,
    local_time: "{date} {clock.hour.zero_pad(2)}:{clock.minute.zero_pad(2)}",
    weekday: Weekday.all[date.weekday() - 1],
    reason: if calendar.holidays.has(date) { :holiday } else { :outside_hours },
    opens_at: model.next_opening(calendar, minute).map(it => Instant.start_of(origin + it)),
  }
}

test "the closed handoffs agree with looking at each handoff" (seed: u64) {
  world = random_world(seed)
  var expected = List<ClosedHandoff>()
  for request, life in world.lives {
    for handoff in life.handoffs {
      if world.has(handoff.minute) and not world.offices[handoff.to][handoff.minute].is_open {
        expected.push(world.describe(request, handoff))
      }
    }
  }

  expected.sort_by(handoff => handoff.at.micros)
  expect ClosedHandoffs.of(world.state, world.period(), skip: 0, limit: 100).handoffs == expected

  var paged = List<ClosedHandoff>()
  for skip in 0..=expected.size by 3 {
    page = ClosedHandoffs.of(world.state, world.period(), skip, limit: 3)
    expect page.total == expected.size
    paged.extend(page.handoffs)
  }

  expect paged == expected
}

// Each hour that an office could add, by the hour of the week and then by office.
fn World.hours_to_add(self) -> List<Suggestion> {
  answered = @waits().filter(wait => wait.ended_by is some(:reply) and @has(wait.until()))
  var tried = List<Suggestion>()
  for office in office_ids {
    calendar = @state.offices.get(office) else panic("every office has a calendar")
    for hour in model.hours_to_add(calendar) {
      saved = answered.map(wait => wait.until() - model.answered_with(@offices, wait, office, hour))
      tried.push(Suggestion {
        office,
        weekday: Weekday.all[hour / 24],
        hours: Shift { opens: hour % 24 * 60, closes: hour % 24 * 60 + 60 },
        minutes_saved: saved.sum(),
        waits_shortened: saved.count(it => it > 0),
      })
    }
  }

  tried.sorted_by(it => (Int(it.weekday), it.hours.opens, it.office[..]))
}

// Each office's most helpful of these hours. The sort is stable, so ties keep their order.
fn advice_among(hours: [Suggestion]) -> Advice {
  var by_office = List<Suggestion>()
  for hour in hours.sorted_by(it => -it.minutes_saved) {
    if by_office.all(it => it.office != hour.office) { by_office.push(hour) }
  }

  Advice { best: by_office.first_where(it => it.minutes_saved > 0), by_office }
}

test "the opening hour agrees with trying every allowed hour at every office" (seed: u64) {
  set_time_limit(120s)
  world = random_world(seed)
  tried = world.hours_to_add()
  expect Advice.of(world.state, world.period(), now)
    == advice_among(tried.filter(it => it.minutes_saved > 0))

  var rng = random.new(seed)
  for round in 0..20 {
    days = List.filled_by(1 + rng.below(7), _ => Weekday.all[rng.below(7)])
    first = rng.below(24)
    last = first + 1 + rng.below(24 - first)
    (has_days, has_hours) = (round % 3 != 0, round % 3 != 1)
    staffing = Staffing {
      days: if has_days { Days.read(days.map(day => day.name).join(",")) } else { none },
      hours: if has_hours {
        WholeHours.read("{first.zero_pad(2)}:00-{last.zero_pad(2)}:00")
      } else {
        none
      },
    }

    expect Advice.of(world.state, world.period(), now, staffing)
      == advice_among(tried.filter(it => {
        (not has_days or days.has(it.weekday))
          and (not has_hours or first <= it.hours.opens / 60 < last)
      }))
  }
}

test "a handoff that's handed straight back within its minute changes no advice" (seed: u64) {
  world = random_world(seed)
  var rng = random.new(seed), state = copy world.state
  for staffing in [Staffing {}, Staffing { days: Days.read(Weekday.all[rng.below(7)].name) }] {
    expected = Advice.of(world.state, world.period(), now, staffing)
    for _ in 0..3 {
      for number, story in world.stories {
        state.tickets.put("{number}", worlds.ticket_of(worlds.with_round_trip(story, edit rng)))
      }

      expect Advice.of(state, world.period(), now, staffing) == expected
    }
  }
}

test "the targets report agrees with looking at each wait, however its period is cut" (seed: u64) {
  set_time_limit(120s)
  world = random_world(seed)

  // The minute that each wait counts in, its office and its target.
  counted = world.waits().filter_map(wait => {
    target = try world.target(wait)
    match target.outcome {
      :met => (origin + wait.until(), wait.turns[wait.turns.size - 1].1, target)
      :missed => ((try target.due_at).minute(), try target.missed_by, target)
      :closed | :running => none
    }
  })

  var periods: List<Period> = [world.period(), all_time]
  for (minute, _, _) in counted {
    periods.push(Period { from: first_minute, until: minute })
    periods.push(Period { from: minute, until: minute + 1 })
    periods.push(Period { from: minute + 1, until: last_minute })
  }

  for period in periods {
    expect TargetReport.of(world.state, period, now).offices == office_ids.map(office => {
      own = counted
        .filter(it => period.from <= it.0 < period.until and it.1 == office)
        .map(it => it.2)
      counts = ReplyKind.all.map(kind => Counts {
        met: own.count(it => it.kind == kind and it.outcome is :met),
        missed: own.count(it => it.kind == kind and it.outcome is :missed),
      })

      OfficeTargets { office, first_reply: counts[0], next_reply: counts[1] }
    })
  }
}

test "no report takes long over a backlog of the longest waits" (seed: u64) {
  set_time_limit(120s)
  state = worlds.random_backlog(seed)
  tasks.isolated(limits: tasks.Limits { cpu: :total(400ms) }, () => {
    _ = Totals.of(state, all_time, now)
    _ = ClosedHandoffs.of(state, all_time, skip: 0, limit: 1_000)
    _ = Advice.of(state, all_time, now)
    _ = TargetReport.of(state, all_time, now)
  })
}

test "a report on an early period needs no memory for the requests that came after it" {
  var state = state_with([])
  for number in 0..20_000 {
    state.tickets.put("{number.zero_pad(100)}", Ticket("sina", "apia", Instant.start_of(origin)))
  }

  earlier = Period { from: first_minute, until: origin }
  offices = state.offices.all().keys()
  tasks.isolated(limits: tasks.Limits { memory: 1 << 20 }, () => {
    expect Totals.of(state, earlier, now).offices == offices.map(office => OfficeTotals { office })
    expect ClosedHandoffs.of(state, earlier, skip: 0, limit: 1).total == 0
    expect Advice.of(state, earlier, now).best is none
    expect TargetReport.of(state, earlier, now).offices
      == offices.map(office => OfficeTargets { office })
  })
}
