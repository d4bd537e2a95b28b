// How long an office could work in a span of time, with or without one more hour each week.
import ./calendar { Calendar }
import ./instants { Minute }
import ./local_time { WeekHour, hours_per_week }

// `gained` has, for each hour of the week, the minutes that opening at that hour would add.
pub data Capacity { open: Int = 0, gained: [Int; hours_per_week] = [0; hours_per_week] }

pub fn Capacity.of(calendar: Calendar, from: Minute, until: Minute) -> Capacity {
  var capacity = Capacity {}, minute = from
  while minute < until {
    run = calendar.run_at(minute)
    minutes = min(run.minutes, until - minute)
    match run.doors {
      :open => capacity.open += minutes
      :outside_hours => capacity.add_gain(run.starts.minute_of_week(), minutes)
      :holiday => {}
    }

    minute += minutes
  }

  capacity
}

// Shares out some minutes, which start at the minute `first` of the week, among their hours.
fn Capacity.add_gain(edit self, first: Int, minutes: Int) {
  end = first + minutes
  for hour in first / 60..end.ceil_div(60) {
    @gained[hour] += min(end, hour * 60 + 60) - max(first, hour * 60)
  }
}

pub fn Capacity.minutes_with(self, extra: WeekHour?) -> Int {
  if extra is some(hour) { @open + @gained[hour] } else { @open }
}
