import random
import ./instants { last_minute }
import ./model { advice_among, now }
import ./replay { Blocks }
import ./samples { all_time, history, never_open, nine_to_five, read_calendar, state_with }
import ./staffing { Days, WholeHours }
import ./ticket { Action, Ticket }
import ./timeline
import ./worlds { random_world }

fn advice(state: State) -> List<Text> {
  after_every_event = samples.minute("2027-03-01T00:00:00Z")
  Advice.of(state, all_time, after_every_event, Staffing {}).by_office.map(it => {
    "{it.office} {it.weekday.name} {it.hours}: {it.minutes_saved} in {it.waits_shortened}"
  })
}

// Half an hour's work, which came ten minutes before the weekend.
fn late_on_friday() -> Ticket {
  history("apia", "2027-02-19T16:50:00+13:00", [("2027-02-22T09:20:00+13:00", :reply)])
}

test "an hour that saves a weekend beats one that more waits pass through" {
  early = history("apia", "2027-02-22T08:00:00+13:00", [("2027-02-22T09:05:00+13:00", :reply)])
  expect advice(state_with([late_on_friday(), early, early]))
    == ["apia friday 17:00-18:00: 3840 in 1"]
}

test "a long wait gains the extra hour in every week" {
  // Two weeks and 150 minutes of work, which would end at 17:30 on the third Friday, 66 hours
  // sooner.
  ticket = history("apia", "2027-02-05T17:00:00+13:00", [("2027-02-22T11:30:00+13:00", :reply)])
  expect advice(state_with([ticket])) == ["apia friday 17:00-18:00: 3960 in 1"]
}

test "an earlier handoff is no help if the next office is closed anyway" {
  // Apia's Monday morning is Sunday morning in Pago Pago.
  ticket = history("apia", "2027-02-22T07:00:00+13:00", [
    ("2027-02-22T09:10:00+13:00", :handoff("pago-pago")),
    ("2027-02-22T09:00:00-11:00", :reply),
  ])

  expect advice(state_with([ticket])) == ["pago-pago sunday 09:00-10:00: 1430 in 1"]
}

test "the extra hour isn't worked on a holiday" {
  ticket = history("apia", "2027-02-22T10:00:00+13:00", [("2027-02-23T09:00:00+13:00", :reply)])
  var state = state_with([ticket])
  state.offices.put("apia", read_calendar(nine_to_five("+13:00", `"holidays":["2027-02-22"],`)))
  expect advice(state) == ["apia tuesday 00:00-01:00: 540 in 1"]
}

test "a holiday takes the extra hour out of just its own week" {
  // Had the hour been worked on the second Friday too, the reply would have come that evening.
  ticket = history("apia", "2027-02-05T17:00:00+13:00", [("2027-02-15T10:30:00+13:00", :reply)])
  var state = state_with([ticket])
  state.offices.put("apia", read_calendar(nine_to_five("+13:00", `"holidays":["2027-02-12"],`)))
  jobs = replay.jobs_in(state, timeline.waits(ticket, last_minute)[0])
  friday_at_five = 4 * 24 + 17
  var blocks = Blocks()
  expect replay.minutes_saved(state, edit blocks, jobs, "apia", friday_at_five) == 60
}

test "offices are listed by the minutes saved, and by id if they have the same hour" {
  events: List<(Str, Action)> = [("2027-02-22T09:20:00+13:00", :reply)]
  in_auckland = history("auckland", "2027-02-19T16:50:00+13:00", events)
  expect advice(state_with([in_auckland, late_on_friday()]))
    == ["apia friday 17:00-18:00: 3840 in 1", "auckland friday 17:00-18:00: 3840 in 1"]
  expect advice(state_with([late_on_friday(), in_auckland, in_auckland]))
    == ["auckland friday 17:00-18:00: 7680 in 2", "apia friday 17:00-18:00: 3840 in 1"]
}

test "of two offices' hours that help equally, the earlier in the week comes first" {
  friday = history("apia", "2027-02-19T08:00:00+13:00", [("2027-02-19T09:00:00+13:00", :reply)])
  monday = history("auckland", "2027-02-22T08:00:00+13:00", [("2027-02-22T09:00:00+13:00", :reply)])
  expect advice(state_with([friday, monday]))
    == ["auckland monday 08:00-09:00: 60 in 1", "apia friday 08:00-09:00: 60 in 1"]
}

test "an office that is retired or always open gives way to the next" {
  in_auckland =
    history("auckland", "2027-02-22T08:00:00+13:00", [("2027-02-22T09:00:00+13:00", :reply)])
  var state = state_with([late_on_friday(), in_auckland])
  always = Weekday.all.map(day => "\"{day.name}\":[\"12:00-24:00\",\"00:00-13:00\"]").join(",")
  change = "\"hours_changes\":[\{\"from\":\"9998-12-31\",\"hours\":\{{each("", always)}}}],"
  state.offices.put("apia", read_calendar(nine_to_five("+13:00", change)))
  expect advice(state) == ["auckland monday 08:00-09:00: 60 in 1"]
}

test "an office that has never had hours gets no suggestion" {
  var state = state_with([late_on_friday()])
  state.offices.put("apia", never_open())
  expect advice(state).is_empty()
}

test "no hour is suggested without an answered wait that ran into closed time" {
  opened_at = "2027-02-19T10:00:00+13:00"
  expect advice(state_with([
    history("apia", opened_at, [("2027-02-19T11:00:00+13:00", :reply)]),
    history("apia", opened_at, [("2027-02-22T11:00:00+13:00", :closing)]),
    history("apia", opened_at, [("2027-02-22T11:00:00+13:00", :acknowledgment)]),
  ])).is_empty()
}

test "the opening hour agrees with trying every allowed hour at every office" (seed: u64) {
  set_time_limit(120s)
  world = random_world(seed)
  tried = world.suggestions()
  expect Advice.of(world.state, world.period(), now, Staffing {})
    == advice_among(tried.filter(it => it.minutes_saved > 0))

  var rng = random.new(seed)
  for round in 0..20 {
    days = List.filled_by(1 + rng.below(7), _ => Weekday.all[rng.below(7)])
    first = rng.below(24)
    last = first + 1 + rng.below(24 - first)
    (has_days, has_hours) = (round % 3 != 0, round % 3 != 1)
    staffing = Staffing {
      days: if has_days { Days.read(days.map(day => day.name).join(",")) } else { none },
      hours: if has_hours {
        WholeHours.read("{first.zero_pad(2)}:00-{last.zero_pad(2)}:00")
      } else {
        none
      },
    }

    expect Advice.of(world.state, world.period(), now, staffing)
      == advice_among(tried.filter(it => {
        (not has_days or days.has(it.weekday))
          and (not has_hours or first <= it.hours.opens / 60 < last)
      }))
  }
}

test "a handoff that's handed straight back within its minute changes no advice" (seed: u64) {
  world = random_world(seed)
  var rng = random.new(seed), state = copy world.state
  for staffing in [Staffing {}, Staffing { days: Days.read(Weekday.all[rng.below(7)].name) }] {
    expected = Advice.of(world.state, world.period(), now, staffing)
    for _ in 0..3 {
      for number, story in world.stories {
        state.tickets.put("{number}", worlds.ticket_of(worlds.with_round_trip(story, edit rng)))
      }

      expect Advice.of(state, world.period(), now, staffing) == expected
    }
  }
}
