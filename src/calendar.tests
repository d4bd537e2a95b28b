import ./samples { apia, auckland, auckland_winter, minute, nine_to_five, pago_pago, read_calendar }

fn worked(calendar: Calendar, from: Str, until: Str) -> Int {
  calendar.working_minutes(minute(from), minute(until))
}

test "Monday in Apia is Sunday in Pago Pago, and Saturday is Friday" {
  expect worked(apia(), "2027-02-22T00:00:00+13:00", "2027-02-23T00:00:00+13:00") == 480
  expect worked(pago_pago(), "2027-02-22T00:00:00+13:00", "2027-02-23T00:00:00+13:00") == 0
  expect worked(apia(), "2027-02-27T00:00:00+13:00", "2027-02-28T00:00:00+13:00") == 0
  expect worked(pago_pago(), "2027-02-27T00:00:00+13:00", "2027-02-28T00:00:00+13:00") == 480
}

test "each weekday has its own hours, week after week" {
  days = ["monday", "tuesday", "wednesday", "thursday", "friday", "saturday", "sunday"]
  open_day = each(0..7)
  hours = "\{\"{days[open_day]}\":[\"09:00-17:00\"]}"
  calendar = read_calendar("\{\"utc_offset\":\"+13:00\",\"hours\":{hours}}")
  monday = minute("2027-02-22T00:00:00+13:00")
  for day in 0..14 {
    midnight = monday + day * 1440
    expect calendar.working_minutes(midnight, midnight + 1440)
      == if day % 7 == open_day { 480 } else { 0 }
  }
}

test "the opening minute is worked, and the closing minute isn't" {
  expect worked(apia(), "2027-02-22T08:59:00+13:00", "2027-02-22T09:00:00+13:00") == 0
  expect worked(apia(), "2027-02-22T09:00:00+13:00", "2027-02-22T09:01:00+13:00") == 1
  expect worked(apia(), "2027-02-22T16:59:00+13:00", "2027-02-22T17:01:00+13:00") == 1
}

test "a holiday is a date on the office's own clock" {
  closed = read_calendar(nine_to_five("-11:00", `"holidays":["2027-02-23"],`))
  expect worked(closed, "2027-02-23T00:00:00-11:00", "2027-02-24T00:00:00-11:00") == 0
  expect worked(closed, "2027-02-22T00:00:00-11:00", "2027-02-25T00:00:00-11:00") == 960
}

test "hours follow the clock when summer time ends" {
  expect worked(auckland(), "2027-04-02T09:00:00+13:00", "2027-04-02T10:00:00+13:00") == 60
  expect worked(auckland(), "2027-04-05T09:00:00+13:00", "2027-04-05T10:00:00+13:00") == 0
  expect worked(auckland(), "2027-04-05T09:00:00+12:00", "2027-04-05T10:00:00+12:00") == 60
}

test "an hour that the clock repeats is worked twice" {
  nights = read_calendar(
    "\{" + auckland_winter + `"utc_offset":"+13:00","hours":{"sunday":["00:00-06:00"]}}`
  )

  expect worked(nights, "2027-04-03T00:00:00Z", "2027-04-05T00:00:00Z") == 7 * 60
}

test "Apia never worked Friday 30 December 2011, which it skipped to cross the date line" {
  crossing = `"offset_changes":[{"at":"2011-12-30T00:00:00-10:00","utc_offset":"+14:00"}],`
  samoa = read_calendar(nine_to_five("-10:00", crossing))
  expect worked(samoa, "2011-12-26T00:00:00-10:00", "2012-01-02T00:00:00+14:00") == 4 * 480
}

test "new hours leave earlier days as they were" {
  change = `"hours_changes":[{"from":"2027-02-23","hours":{"tuesday":["10:00-11:00"]}}],`
  shorter = read_calendar(nine_to_five("+13:00", change))
  expect worked(shorter, "2027-02-22T00:00:00+13:00", "2027-02-23T00:00:00+13:00") == 480
  expect worked(shorter, "2027-02-23T00:00:00+13:00", "2027-03-02T00:00:00+13:00") == 60
}

test "shifts that overlap, in any order, count once" {
  busy = read_calendar(
    `{"utc_offset":"+00:00","hours":{"monday":["13:00-24:00","09:00-12:00","11:00-12:30"]}}`
  )

  expect worked(busy, "2027-02-22T00:00:00Z", "2027-03-01T00:00:00Z") == 11 * 60 + 210
}

test "changes have to be in order" {
  for changes in [
    `"hours_changes":[{"from":"2027-02-23","hours":{}},{"from":"2027-02-23","hours":{}}],`,
    `"offset_changes":[{"at":"2027-02-23T00:00:00Z","utc_offset":"+01:00"},{"at":"2027-02-22T00:00:00Z","utc_offset":"+02:00"}],`,
  ] {
    expect json.decode<Calendar>(nine_to_five("+13:00", changes)) fails json.Error { .. }
  }
}

test "the next opening is after the weekend and the clock change" {
  (friday, end) = (minute("2027-04-02T17:00:00+13:00"), minute("2027-05-01T00:00:00Z"))
  monday = minute("2027-04-05T09:00:00+12:00")
  expect auckland().next_opening(friday, end) == monday
  expect auckland().next_opening(friday, monday) is none
}

// Whether a calendar may have this field, with that many items in its list.
fn may_have(field: Str, count: Int, item: fn(Int) -> Text) -> Bool {
  list = List.filled_by(count, item).join(",")
  json.try_decode<Calendar>(nine_to_five("+13:00", "\"{field}\":[{list}],")) is not none
}

fn date(days: Int) -> Text { "{time.Date.from_day_number(20_000 + days)}" }

test "a calendar's lists may reach their limits, and not pass them" {
  over = each(0, 1)
  expect may_have("holidays", 2_000 + over, days => "\"{date(days)}\"") == (over == 0)
  expect may_have("hours_changes", 100 + over, days => {
    "\{\"from\":\"{date(days)}\",\"hours\":\{}}"
  }) == (over == 0)

  expect may_have("offset_changes", 200 + over, days => {
    "\{\"at\":\"{date(days)}T00:00:00Z\",\"utc_offset\":\"+12:00\"}"
  }) == (over == 0)

  shifts = List.filled(8 + over, `"09:00-17:00"`).join(",")
  expect (json.try_decode<Week>("\{\"monday\":[{shifts}]}") is not none) == (over == 0)
}
