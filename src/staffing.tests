test "days read back as they were written" (days: Days) { expect Days.read("{days}") == days }

expect Days.read(each("monday,friday", "friday,monday,friday"))
  == Days { weekdays: Set.of([Weekday.monday, Weekday.friday]) }

expect Days.read(each("Monday", "mon", "monday,", ",monday", "monday, friday", ",", "")) is none

test "every range of whole hours is read, if it ends after it starts" {
  for first in 0..=25 {
    for last in 0..=25 {
      text = "{first.zero_pad(2)}:00-{last.zero_pad(2)}:00"
      if first < last <= 24 {
        hours = WholeHours { range: Shift { opens: first * 60, closes: last * 60 } }
        expect WholeHours.read(text) == hours and "{hours}" == text
      } else {
        expect WholeHours.read(text) is none
      }
    }
  }
}

expect WholeHours.read(each("07:30-19:00", "07:00-18:59", "7-19", "07:00-09:00,17:00-19:00"))
  is none

test "an hour is allowed on one of the days, from the start of the range up to its end" {
  staffing = Staffing { days: Days.read("friday"), hours: WholeHours.read("07:00-09:00") }
  for weekday in Weekday.all {
    for hour in 0..24 {
      shift = Shift { opens: hour * 60, closes: hour * 60 + 60 }
      expect staffing.allows(weekday, shift) == (weekday is :friday and hour is 7 | 8)
      expect Staffing { days: staffing.days }.allows(weekday, shift) == (weekday is :friday)
      expect Staffing { hours: staffing.hours }.allows(weekday, shift) == (hour is 7 | 8)
      expect Staffing {}.allows(weekday, shift)
    }
  }
}
