// When an office or a customer is at work.
import json { Json }
import time
import ./instants { Instant, Minute }
import ./local_time { ClockTime, LocalTime, Shift, UtcOffset, Week, Weekday, minutes_per_day }

// The clocks change at this instant, as they do for daylight saving.
pub data OffsetChange { at: Instant, utc_offset: UtcOffset }

// New weekly hours apply from this local date, so that earlier waits keep the hours that they had.
pub data HoursChange { from: time.Date, hours: Week }

type OffsetChanges = List<OffsetChange>
  where it.size <= 200, "must have at most 200 changes",
    every i in 1..it.size { it[i - 1].at.minute() < it[i].at.minute() }, "must be in order"

type HoursChanges = List<HoursChange>
  where it.size <= 100, "must have at most 100 changes",
    every i in 1..it.size { it[i - 1].from < it[i].from }, "must be in order"

type Holidays = Set<time.Date> where it.size <= 2_000, "must have at most 2,000 dates"

// `utc_offset` and `hours` apply until their first change.
pub data Calendar is Json {
  utc_offset: UtcOffset,
  offset_changes: OffsetChanges = [],
  hours: Week,
  hours_changes: HoursChanges = [],
  holidays: Holidays = Set(),
}

// What it means to be open. The code below is proved to agree with this, a run at a time. It calls
// none of the code's helpers, since a slip in one would then be on both sides of the proof.
pub spec fn Calendar.is_open_at(self, minute: Int) -> Bool {
  if Minute.of(minute) is none { return false }
  local = @local_minute(minute)
  @is_open_on(local / 1440, local % 1440)
}

// What its clock shows, in minutes from the start of 1970.
pub spec fn Calendar.local_minute(self, minute: Int) -> Int {
  clock_change = @offset_changes.last_where(change => change.at.minute() <= minute)
  minute + (clock_change?.utc_offset else @utc_offset).minutes
}

// `day` is counted from Thursday 1 January 1970, on the calendar's own clock.
spec fn Calendar.is_open_on(self, day: Int, time_of_day: Int) -> Bool {
  date = time.Date.from_day_number(day)
  week = @hours_changes.last_where(change => change.from <= date)?.hours else @hours
  shifts = match day % 7 {
    0 => week.thursday
    1 => week.friday
    2 => week.saturday
    3 => week.sunday
    4 => week.monday
    5 => week.tuesday
    else => week.wednesday
  }

  not @holidays.has(date) and is_covered(shifts, time_of_day)
}

spec fn is_covered(shifts: [Shift], time_of_day: Int) -> Bool {
  any shift in shifts { shift.opens <= time_of_day < shift.closes }
}

pub spec fn Calendar.open_count(self, from: Int, until: Int) -> Int {
  range_list(from, until).count(minute => @is_open_at(minute))
}

spec fn Calendar.is_holiday_at(self, minute: Int) -> Bool {
  @holidays.has(time.Date.from_day_number(@local_minute(minute) / 1440))
}

// Whether it's closed at `minute`, and would be open if its ordinary week had this hour too.
// Hour 0 starts Monday, and 1970 began 72 hours into a week.
pub spec fn Calendar.gains(self, hour: Int, minute: Int) -> Bool {
  if Minute.of(minute) is none { return false }
  not @is_open_at(minute)
    and not @is_holiday_at(minute)
    and (@local_minute(minute) / 60 + 72) % 168 == hour
}

// Whether its latest hours, which may not have begun yet, have this minute of this weekday.
pub spec fn Calendar.plans_to_work(self, weekday: Weekday, time_of_day: Int) -> Bool {
  week = @hours_changes.last()?.hours else @hours
  shifts = match weekday {
    :monday => week.monday
    :tuesday => week.tuesday
    :wednesday => week.wednesday
    :thursday => week.thursday
    :friday => week.friday
    :saturday => week.saturday
    :sunday => week.sunday
  }

  is_covered(shifts, time_of_day)
}

// Whether its latest hours have some working time, but not all of these hours.
pub spec fn Calendar.could_add(self, weekday: Weekday, hours: Shift) -> Bool {
  is_in_service = any day: Weekday {
    any minute in 0..1440 { @plans_to_work(day, minute) }
  }

  is_in_service and any minute in hours.opens..hours.closes { not @plans_to_work(weekday, minute) }
}

pub type Doors = open | outside_hours | holiday

// Some minutes in a row, within one local day and on one offset, in which nothing opens or closes.
pub data Run { doors: Doors, starts: LocalTime, minutes: Int } where 1 <= minutes <= minutes_per_day

// Returns the run that starts at `minute`.
pub fn Calendar.run_at(self, minute: Minute) -> Run {
  claim every later: Minute {
    if minute <= later < minute + result.minutes { @is_open_at(later) == (result.doors is :open) }
  }

  claim result.starts.minutes == @local_minute(minute)
  claim result.starts.minute_of_week() + result.minutes <= 168 * 60
  claim every later: Minute {
    if minute <= later < minute + result.minutes {
      every hour: Int {
        @gains(hour, later)
          == (result.doors is :outside_hours
            and hour * 60 <= result.starts.minute_of_week() + later - minute < hour * 60 + 60)
      }
    }
  }

  changes_made = @offset_changes.partition_point(change => change.at.minute() <= minute)
  offset = if changes_made == 0 {
    @utc_offset
  } else {
    @offset_changes[changes_made - 1].utc_offset
  }

  local = LocalTime { minutes: minute + offset.minutes }
  (doors, until) = @doors_at(local)
  var minutes = until - local.time_of_day()
  if @offset_changes.get(changes_made) is some(next) {
    minutes = min(minutes, next.at.minute() - minute)
  }

  Run { doors, starts: local, minutes }
}

// Also returns a later time of that day, until which they stay so.
fn Calendar.doors_at(self, local: LocalTime) -> (Doors, ClockTime) {
  claim local.time_of_day() < result.1
  claim (result.0 is :holiday) == @holidays.has(local.date())
  claim every later in local.time_of_day()..result.1 {
    @is_open_on(local.minutes / 1440, later) == (result.0 is :open)
  }

  date = local.date()
  if @holidays.has(date) { return (:holiday, minutes_per_day) }

  changes_made = @hours_changes.partition_point(change => change.from <= date)
  week = if changes_made == 0 { @hours } else { @hours_changes[changes_made - 1].hours }
  doors_in(week.shifts_on(local.weekday()), local.time_of_day())
}

// The shifts may overlap, and be in any order.
fn doors_in(shifts: [Shift], now: ClockTime) -> (Doors, ClockTime) {
  claim if now < minutes_per_day { now < result.1 }
  claim result.0 is not :holiday
  claim every later in now..result.1 { is_covered(shifts, later) == (result.0 is :open) }

  var next_opening: ClockTime = minutes_per_day
  for shift in shifts {
    if shift.opens <= now < shift.closes { return (:open, shift.closes) }
    if now < shift.opens { next_opening = min(next_opening, shift.opens) }
  }

  (:outside_hours, next_opening)
}

// Counts the working minutes from `from` up to, but not including, `until`.
pub fn Calendar.working_minutes(self, from: Minute, until: Minute) -> Int {
  require from <= until
  claim result == @open_count(from, until)

  var minute = from, total = 0
  while minute < until {
    invariant from <= minute <= until and total == @open_count(from, minute)

    run = @run_at(minute)
    minutes = min(run.minutes, until - minute)
    if run.doors is :open { total += minutes }
    minute += minutes
  }

  total
}

// Returns the first working minute from `from` up to `until`, if there is one.
pub fn Calendar.next_opening(self, from: Minute, until: Minute) -> Minute? {
  claim if result is some(opening) { from <= opening < until and @is_open_at(opening) }
  claim every minute in from..(result else until) { not @is_open_at(minute) }

  var minute = from
  while minute < until {
    run = @run_at(minute)
    if run.doors is :open { return minute }
    minute += min(run.minutes, until - minute)
  }

  none
}

// Returns the working minute that comes after `work` others from `from`, if it's before `until`.
pub fn Calendar.working_minute_after(self, work: Int, from: Minute, until: Minute) -> Minute? {
  require work >= 0 and from <= until
  claim if result is some(found) {
    from <= found < until and @is_open_at(found) and @open_count(from, found) == work
  } else {
    @open_count(from, until) <= work
  }

  var minute = from, left = work
  while minute < until {
    invariant from <= minute <= until and 0 <= left and left == work - @open_count(from, minute)

    run = @run_at(minute)
    minutes = min(run.minutes, until - minute)
    if run.doors is :open {
      if left < minutes { return minute + left }
      left -= minutes
    }

    minute += minutes
  }

  none
}

// Whether adding these hours would lengthen its latest week. A retired office has none to lengthen.
pub fn Calendar.can_extend(self, weekday: Weekday, hours: Shift) -> Bool {
  claim result == @could_add(weekday, hours)

  week = if @hours_changes.last() is some(change) { change.hours } else { @hours }
  workday = Weekday.all.first_where(day => not week.shifts_on(day).is_empty()) else return false
  prove @plans_to_work(workday, week.shifts_on(workday)[0].opens)  // So it's in service.

  shifts = week.shifts_on(weekday)
  for minute in hours.opens..hours.closes {
    if not shifts.any(shift => shift.opens <= minute < shift.closes) { return true }
  }

  false
}
