// What a local clock shows: offsets from UTC, and the times of day and weekdays of working hours.
import json { Json }
import time

pub const minutes_per_day = 1440
pub const hours_per_week = 168

// A time of day, in minutes after midnight. The last one is the midnight that ends the day.
pub type ClockTime = Int where 0 <= it <= minutes_per_day

pub type Weekday = monday | tuesday | wednesday | thursday | friday | saturday | sunday

// An hour of the week, counted from the start of Monday.
pub type WeekHour = Int where 0 <= it < hours_per_week

// A minute as a local clock shows it, counted from the start of 1970 on that clock.
pub data LocalTime { minutes: Int } where 0 <= minutes < 2_932_896 * minutes_per_day

pub fn LocalTime.date(self) -> time.Date { time.Date.from_day_number(@minutes / minutes_per_day) }

pub fn LocalTime.time_of_day(self) -> ClockTime { @minutes % minutes_per_day }

// 1970 began on a Thursday.
pub fn LocalTime.weekday(self) -> Weekday { Weekday.all[(@minutes / minutes_per_day + 3) % 7] }

pub fn LocalTime.minute_of_week(self) -> Int { Int(@weekday()) * minutes_per_day + @time_of_day() }

pub LocalTime is Shown {
  fn text(self) -> Text { "{@date()} {clock_text(@time_of_day())}" }
}

fn read_clock_time(text: Str) -> ClockTime? {
  (hour_text, minute_text) = text.cut(':')
  if hour_text.size != 2 or minute_text?.size != 2 { return none }
  hour = try u8.of(try hour_text.to_u64())
  minute = try u8.of(try (try minute_text).to_u64())
  if minute < 60 { ClockTime.of(Int(hour) * 60 + minute) } else { none }
}

fn clock_text(minutes: Int) -> Text { "{(minutes / 60).zero_pad(2)}:{(minutes % 60).zero_pad(2)}" }

// How far a clock is ahead of UTC, written as +13:00 or -11:00.
pub data UtcOffset { minutes: time.Offset }

pub UtcOffset is Shown {
  fn text(self) -> Text {
    (if @minutes < 0 { "-" } else { "+" }) + clock_text(@minutes.abs())
  }
}

pub UtcOffset is FromText {
  misfit = "must be an offset such as +13:00 or -11:00"

  fn read(text: Str) -> UtcOffset? {
    minutes = if text.strip_prefix("-") is some(behind) {
      0 - (try read_clock_time(behind))
    } else {
      try read_clock_time(try text.strip_prefix("+"))
    }

    UtcOffset { minutes: try time.Offset.of(minutes) }
  }
}

// Working hours within one day, written as 09:00-17:00. The minute at `closes` isn't part of it.
pub data Shift { opens: ClockTime, closes: ClockTime } where opens < closes

pub Shift is Shown {
  fn text(self) -> Text { "{clock_text(@opens)}-{clock_text(@closes)}" }
}

pub Shift is FromText {
  misfit = "must be hours within one day, such as 09:00-17:00 or 22:00-24:00"

  fn read(text: Str) -> Shift? {
    (first, second) = text.cut('-')
    opens = try read_clock_time(first)
    closes = try read_clock_time(try second)
    if opens < closes { Shift { opens, closes } } else { none }
  }
}

pub type Shifts = List<Shift> where it.size <= 8, "must have at most 8 shifts"

// The working hours of an ordinary week. A day with no shifts is a day off.
pub data Week is Json {
  monday: Shifts = [],
  tuesday: Shifts = [],
  wednesday: Shifts = [],
  thursday: Shifts = [],
  friday: Shifts = [],
  saturday: Shifts = [],
  sunday: Shifts = [],
}

pub fn Week.shifts_on(self, weekday: Weekday) -> [Shift] {
  match weekday {
    :monday => @monday
    :tuesday => @tuesday
    :wednesday => @wednesday
    :thursday => @thursday
    :friday => @friday
    :saturday => @saturday
    :sunday => @sunday
  }
}
