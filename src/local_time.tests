test "an offset reads back as it was written" (offset: UtcOffset) {
  expect UtcOffset.read("{offset}") == offset
}

test "a shift reads back as it was written" (shift: Shift) { expect Shift.read("{shift}") == shift }

expect UtcOffset.read("+13:00") == UtcOffset { minutes: 780 }
expect UtcOffset.read("-09:30") == UtcOffset { minutes: -570 }
expect UtcOffset.read(each("13:00", "+13", "+1:00", "+24:00", "+12:60", "-+1:00", "")) is none

expect Shift.read("22:00-24:00") == Shift { opens: 1320, closes: 1440 }
expect Shift.read(each("22:00-06:00", "09:00-09:00", "09:00-24:01", "9:00-17:00", "09:00")) is none

test "a local time's weekday is its date's" (local: LocalTime) {
  expect Int(local.weekday()) + 1 == local.date().weekday()
}
