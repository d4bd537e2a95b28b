// The report of the opening hour that would help most.
import json
import server/scenarios
import ./helpers {
  add_auckland, advised, change_pago_pagos_hours, close_example, desk, hand_off, manager, open,
  post, post_example, with_example, with_offices,
}

with scenarios

test "a manager is told the opening hour that would help most" {
  with_offices(() => {
    add_auckland()
    expect manager().get("/reports/opening-hour").body == `{"best":null,"by_office":[]}`
    post_example()
    close_example()

    // Pago Pago needed 45 minutes, so the half hour that was left of 17:00-18:00 wouldn't do.
    advice = manager().get("/reports/opening-hour")
    expect advice.json_at("best")
      == `{"office":"pago-pago","weekday":"thursday","hours":"18:00-19:00","minutes_saved":900,"waits_shortened":1}`
    expect advice.int_at("by_office.size") == 1
    expect manager().get("/reports/opening-hour?from=2026-11-21T00:00:00Z").json_at("best")
      == "null"
    expect manager().get("/reports/opening-hour?until=2026-11-20T20:45:00Z").json_at("best")
      == "null"
    expect desk().get("/reports/opening-hour").status() == 403
  })
}

// Nine to five from Monday to Friday, and these shifts too on Thursday.
fn usual_week_and(more_on_thursday: [Str]) -> Text {
  usual: List<Str> = ["09:00-17:00"]
  var week = json.object().put("thursday", usual + more_on_thursday)
  for day in ["monday", "tuesday", "wednesday", "friday"] { week = week.put(day, usual) }
  week.finish()
}

// All time, and a period that ends before any of these tests' changes of hours.
const periods: List<Text> = ["", "until=2026-11-25T00:00:00Z"]

test "once an office works the advised hour, its next best is advised, whatever the period" {
  period = each(periods)
  with_example(() => {
    change_pago_pagos_hours([("2026-12-01", usual_week_and(["18:00-19:00"]))])
    expect advised(period) == ["pago-pago thursday 19:00-20:00: 840 in 1"]
  })
}

test "an hour that two planned shifts cover isn't advised, and one that's a minute short is" {
  period = each(periods)
  with_example(() => {
    change_pago_pagos_hours([("2030-01-07", usual_week_and(["18:00-18:30", "18:30-19:00"]))])
    expect advised(period) == ["pago-pago thursday 19:00-20:00: 840 in 1"]
    change_pago_pagos_hours([("2030-01-07", usual_week_and(["18:00-18:59"]))])
    expect advised(period) == ["pago-pago thursday 18:00-19:00: 900 in 1"]
  })
}

test "an hour that an office has stopped working is advised again" {
  period = each(periods)
  with_example(() => {
    change_pago_pagos_hours([
      ("2026-12-01", usual_week_and(["18:00-19:00"])),
      ("2026-12-15", usual_week_and([])),
    ])

    expect advised(period) == ["pago-pago thursday 18:00-19:00: 900 in 1"]
  })
}

test "a retired office isn't advised to open, and keeps its past totals" {
  with_example(() => {
    november = "/reports/totals?from=2026-11-01T00:00:00Z&until=2026-12-01T00:00:00Z"
    before = manager().get(november)
    change_pago_pagos_hours([("2026-12-01", "\{}")])
    expect manager().get("/reports/opening-hour").body == `{"best":null,"by_office":[]}`
    expect before.status() == 200 and manager().get(november).body == before.body
  })
}

test "an office that no hour would help has a row once days or hours are given" {
  with_example(() => {
    thursday = "pago-pago thursday 18:00-19:00: 900 in 1"
    expect advised("") == [thursday]
    expect advised("days=&hours=") == [thursday]
    expect advised("hours=07:00-19:00") == [thursday, "apia monday 07:00-08:00: 0 in 0"]
    expect advised("days=&hours=00:00-24:00") == [thursday, "apia monday 00:00-01:00: 0 in 0"]
  })
}

test "the opening hour is chosen from the days or the hours that are given" {
  with_example(() => {
    expect advised("hours=07:00-18:00")
      == ["pago-pago friday 07:00-08:00: 120 in 1", "apia monday 07:00-08:00: 0 in 0"]
    expect advised("days=friday")
      == ["pago-pago friday 00:00-01:00: 540 in 1", "apia friday 00:00-01:00: 0 in 0"]
  })
}

test "a manager can ask what one hour would save at each office" {
  with_example(() => {
    expect advised("days=thursday&hours=17:00-18:00")
      == ["pago-pago thursday 17:00-18:00: 30 in 1", "apia thursday 17:00-18:00: 0 in 0"]
    expect advised("days=thursday&hours=23:00-24:00")
      == ["pago-pago thursday 23:00-24:00: 600 in 1", "apia thursday 23:00-24:00: 0 in 0"]
  })
}

test "if no allowed hour would help, each office has the earliest, and none is best" {
  with_example(() => {
    expect advised("days=sunday,saturday,sunday")
      == ["apia saturday 00:00-01:00: 0 in 0", "pago-pago saturday 00:00-01:00: 0 in 0"]
    expect advised("hours=07:00-19:00&from=2026-12-01T00:00:00Z")
      == ["apia monday 07:00-08:00: 0 in 0", "pago-pago monday 07:00-08:00: 0 in 0"]
  })
}

test "a wait that began on a day that isn't allowed still counts for the hours that are" {
  with_example(() => {
    expect open("2", "apia", "2026-11-21T10:00:00+13:00").status() == 201
    expect post("2", "reply", "2026-11-23T09:30:00+13:00").status() == 201
    thursday = "pago-pago thursday 18:00-19:00: 900 in 1"
    monday = "apia monday 07:00-08:00: 120 in 1"
    expect advised("") == ["apia saturday 10:00-11:00: 2820 in 1", thursday]
    expect advised("days=monday,tuesday,wednesday,thursday,friday&hours=07:00-19:00")
      == [thursday, monday]
    expect advised("days=friday,monday&hours=07:00-09:00")
      == [monday, "pago-pago friday 07:00-08:00: 120 in 1"]
  })
}

test "days and hours that make no sense are refused, and the field is named" {
  with_example(() => {
    for (field, values) in [
      ("days", ["Monday", "mon", "monday,", "%20", "monday&days=friday"]),
      ("hours", ["07:30-19:00", "19:00-07:00", "07:00-07:00", "07:00-25:00", "7-19"]),
    ] {
      for value in values {
        refused = manager().get("/reports/opening-hour?{field}={value}")
        expect refused.status() == 400 and refused.text_at("field") == field
      }
    }

    expect desk().get("/reports/opening-hour?days=monday").status() == 403
  })
}

test "a row never has an hour that's already worked, even if that leaves an office without one" {
  with_example(() => {
    expect advised("days=monday&hours=09:00-18:00")
      == ["apia monday 17:00-18:00: 0 in 0", "pago-pago monday 17:00-18:00: 0 in 0"]
    expect advised("days=monday&hours=09:00-17:00").is_empty()

    change_pago_pagos_hours([("2030-01-07", usual_week_and(["18:00-19:00"]))])
    expect advised("days=thursday&hours=18:00-19:00") == ["apia thursday 18:00-19:00: 0 in 0"]
  })
}

test "a retired office has no row, whichever days and hours are given" {
  with_example(() => {
    change_pago_pagos_hours([("2026-12-01", "\{}")])
    expect advised("hours=07:00-19:00") == ["apia monday 07:00-08:00: 0 in 0"]
  })
}

// Hands the example's request to Apia and back, on Pago Pago's Friday morning.
fn undo_a_handoff(out_at: Str, back_at: Str) {
  expect hand_off("1", "apia", "2026-11-20T{out_at}-11:00").status() == 201
  expect hand_off("1", "pago-pago", "2026-11-20T{back_at}-11:00").status() == 201
}

test "a handoff that's undone within its minute leaves the advice alone, and is still shown" {
  with_example(() => {
    undo_a_handoff("09:44:00", each("09:44:00", "09:44:59"))
    expect advised("") == ["pago-pago thursday 18:00-19:00: 900 in 1"]
    expect desk().get("/requests/1").int_at("waits.0.legs.size") == 4
    expect manager().get("/reports/closed-handoffs").int_at("total") == 2
  })
}

test "an office that held a wait into the next minute takes its turn in the replay" {
  with_example(() => {
    undo_a_handoff("09:43:59", "09:44:00")
    expect advised("") == ["apia saturday 09:00-10:00: 1 in 1"]
  })
}

test "the office that replies takes its turn, even within the minute that it got the wait" {
  with_example(() => {
    expect open("2", "pago-pago", "2026-11-26T17:30:00-11:00").status() == 201
    expect hand_off("2", "apia", "2026-11-27T09:45:00-11:00").status() == 201
    expect post("2", "reply", "2026-11-27T09:45:30-11:00").status() == 201
    expect advised("from=2026-11-24T00:00:00Z").is_empty()
  })
}
