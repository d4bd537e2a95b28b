// How long an office could work in a span of time, with or without one more hour each week.
import ./calendar { Calendar }
import ./instants { Minute }
import ./local_time { WeekHour, hours_per_week }

// `gained` has, for each hour of the week, the minutes that opening at that hour would add.
pub data Capacity { open: Int = 0, gained: [Int; hours_per_week] = [0; hours_per_week] }

pub spec fn gained_count(calendar: Calendar, hour: Int, from: Int, until: Int) -> Int {
  range_list(from, until).count(minute => calendar.gains(hour, minute))
}

pub spec fn Capacity.is_true_of(self, calendar: Calendar, from: Int, until: Int) -> Bool {
  @open == calendar.open_count(from, until)
    and every hour in 0..168 { @gained[hour] == gained_count(calendar, hour, from, until) }
}

pub fn Capacity.of(calendar: Calendar, from: Minute, until: Minute) -> Capacity {
  require from <= until
  claim result.is_true_of(calendar, from, until)

  var capacity = Capacity {}, minute = from
  while minute < until {
    invariant from <= minute <= until and capacity.is_true_of(calendar, from, minute)

    run = calendar.run_at(minute)
    minutes = min(run.minutes, until - minute)
    prove every hour in 0..168 {
      gained_count(calendar, hour, from, minute + minutes)
        == gained_count(calendar, hour, from, minute)
          + if run.doors is :outside_hours {
            overlap(hour, run.starts.minute_of_week(), minutes)
          } else {
            0
          }
    } by {
      grows_by_overlap(
        calendar,
        hour,
        from,
        minute,
        minutes,
        run.starts.minute_of_week(),
        run.doors is :outside_hours,
      )
    }

    match run.doors {
      :open => capacity.open += minutes
      :outside_hours => capacity.add_gain(run.starts.minute_of_week(), minutes)
      :holiday => {}
    }

    minute += minutes
  }

  capacity
}

// How many of some minutes, which start at the minute `first` of the week, are in this hour.
spec fn overlap(hour: Int, first: Int, minutes: Int) -> Int {
  max(0, min(first + minutes, hour * 60 + 60) - max(first, hour * 60))
}

// A run adds to an hour's count just the minutes that it has in that hour.
proof fn grows_by_overlap(
  calendar: Calendar,
  hour: Int,
  from: Int,
  start: Int,
  minutes: Int,
  first: Int,
  is_gain: Bool,
) {
  require from <= start and minutes >= 0
  require every minute in start..start + minutes {
    calendar.gains(hour, minute)
      == (is_gain and hour * 60 <= first + minute - start < hour * 60 + 60)
  }

  claim gained_count(calendar, hour, from, start + minutes)
    == gained_count(calendar, hour, from, start)
      + if is_gain { overlap(hour, first, minutes) } else { 0 }
  decreases minutes

  if minutes > 0 {
    grows_by_overlap(calendar, hour, from, start, minutes - 1, first, is_gain)
  }
}

// Shares out some minutes, which start at the minute `first` of the week, among their hours.
fn Capacity.add_gain(edit self, first: Int, minutes: Int) {
  require 0 <= first and 1 <= minutes <= hours_per_week * 60 - first
  claim @open == old @open
  claim every hour in 0..168 {
    @gained[hour] == (old @gained)[hour] + overlap(hour, first, minutes)
  }

  end = first + minutes
  for hour in first / 60..end.ceil_div(60) {
    // The hours before this one have had their share.
    invariant every other in 0..168 {
      @gained[other]
        == (old @gained)[other] + if other < hour { overlap(other, first, minutes) } else { 0 }
    }

    @gained[hour] += min(end, hour * 60 + 60) - max(first, hour * 60)
  }
}

pub fn Capacity.minutes_with(self, extra: WeekHour?) -> Int {
  if extra is some(hour) { @open + @gained[hour] } else { @open }
}
