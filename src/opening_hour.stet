// The report of the opening hour that would help most. It chooses among the hours that
// src/gains.stet has measured.
import json { Json }
import ./calendar { Calendar }
import ./gains { Gain, WeekGains, measure_gains, no_gains }
import ./ids { is_there_once_at_most }
import ./instants { Minute }
import ./local_time { Shift, WeekHour, Weekday, hours_per_week }
import ./period { Period }
import ./split { with_office }
import ./staffing { Staffing }
import ./state { State }

// `weekday` and `hours` are on the office's own clock, as a manager would add them to its calendar.
pub data Suggestion {
  office: Text,
  weekday: Weekday,
  hours: Shift,
  minutes_saved: Int,
  waits_shortened: Int,
}

// `by_office` has each office's best hour, with the most helpful first. An hour that saves nothing
// is only listed if days or hours were given, and is never `best`.
pub data Advice { best: Suggestion?, by_office: List<Suggestion> }
Advice is Json { writes_null = true }

pub fn Advice.of(state: State, period: Period, now: Minute, staffing: Staffing) -> Advice {
  claim every other in result.by_office {
    if result.best is some(best) { not other.beats(best) } else { other.minutes_saved <= 0 }
  }

  claim every i in 1..result.by_office.size {
    not result.by_office[i].beats(result.by_office[i - 1])
  }

  claim if result.best is some(best) { best == result.by_office.first() and best.minutes_saved > 0 }

  // No manager is told to open at an hour that's already worked, or at an office that's retired.
  claim every advised in result.by_office {
    state.offices.row(advised.office) is some(calendar)
      and calendar.could_add(advised.weekday, advised.hours)
  }

  // Nor at a time that they couldn't staff.
  claim every advised in result.by_office { staffing.covers(advised.weekday, advised.hours) }

  // Every figure is measured without knowing which days and hours were asked for.
  claim every advised in result.by_office {
    advised.has_figures_from(measure_gains(state, period, now).get(advised.office) else no_gains)
  }

  // An office has one row at most, and no allowed hour would have saved more there. With either
  // setting, it has a row if it has any hour to add.
  claim every office: Text { result.by_office.count(it => it.office == office) <= 1 }
  claim every office: Text {
    if state.offices.row(office) is some(calendar) {
      spec week_gains = measure_gains(state, period, now).get(office) else no_gains
      needs_no_row(calendar, week_gains, staffing) or any advised in result.by_office {
        advised.office == office and advised.saves_most(calendar, week_gains, staffing)
      }
    }
  }

  measured = measure_gains(state, period, now)
  offices = state.offices.all().keys()
  var by_office = offices.filter_map(office => {
    with_office(state, office, calendar => {
      best_hour(office, calendar, measured.get(office) else no_gains, staffing)
    })
  })

  prove every office: Text { offices.count(it => it == office) <= 1 } by {
    is_there_once_at_most(offices, office)
  }

  prove every office: Text {
    by_office.count(it => it.office == office) <= offices.count(it => it == office)
  }

  prove every office: Text {
    if state.offices.row(office) is not none { offices.has(office) }
  }

  prove every office in offices {
    if state.offices.row(office) is some(calendar) {
      spec week_gains = measured.get(office) else no_gains
      needs_no_row(calendar, week_gains, staffing) or any advised in by_office {
        advised.office == office and advised.saves_most(calendar, week_gains, staffing)
      }
    }
  }

  by_office.sort_by(it => (-it.minutes_saved, Int(it.weekday), it.hours.opens, it.office[..]))
  best = if by_office.first() is some(first) and first.minutes_saved > 0 { first } else { none }
  Advice { best, by_office }
}

// This picks among the allowed hours that the office could add. Of those that help equally, it
// picks the first in the week.
fn best_hour(
  office: Str,
  calendar: Calendar,
  week_gains: WeekGains,
  staffing: Staffing,
) -> Suggestion? {
  claim if result is some(best) {
    best.saves_most(calendar, week_gains, staffing)
  } else {
    needs_no_row(calendar, week_gains, staffing)
  }

  claim if result is some(best) {
    best.office == office
      and calendar.could_add(best.weekday, best.hours)
      and staffing.covers(best.weekday, best.hours)
  }

  claim if result is some(best) {
    (best.minutes_saved > 0 or staffing.days is not none or staffing.hours is not none)
      and best.has_figures_from(week_gains)
  }

  claim if result is some(best) {
    every earlier in 0..Int(best.weekday) * 24 + best.hours.opens / 60 {
      if could_add_hour(calendar, staffing, earlier) {
        week_gains[earlier].minutes_saved < best.minutes_saved
      }
    }
  }

  var best: Suggestion? = none
  for hour, Gain { minutes_saved, waits_shortened } in week_gains {
    invariant every seen in 0..hour {
      if could_add_hour(calendar, staffing, seen) {
        if best is some(leader) {
          week_gains[seen].minutes_saved <= leader.minutes_saved
        } else {
          week_gains[seen].minutes_saved <= 0 and not staffing.is_given()
        }
      }
    }

    if minutes_saved <= 0 and not staffing.is_given() { continue }
    if best is some(earlier) and minutes_saved <= earlier.minutes_saved { continue }
    weekday = Weekday.all[hour / 24]
    hours = Shift { opens: hour % 24 * 60, closes: (hour % 24 + 1) * 60 }
    if staffing.allows(weekday, hours) and calendar.can_extend(weekday, hours) {
      best = Suggestion { office, weekday, hours, minutes_saved, waits_shortened }
    }
  }

  best
}

// The rule for choosing between two hours, as NOTES.md gives it.
spec fn Suggestion.beats(self, other: Suggestion) -> Bool {
  if @minutes_saved != other.minutes_saved { return @minutes_saved > other.minutes_saved }
  if @weekday != other.weekday { return Int(@weekday) < Int(other.weekday) }
  if @hours.opens != other.hours.opens { return @hours.opens < other.hours.opens }
  @office < other.office
}

spec fn Suggestion.has_figures_from(self, week_gains: WeekGains) -> Bool {
  gain = week_gains[Int(@weekday) * 24 + @hours.opens / 60]
  @minutes_saved == gain.minutes_saved and @waits_shortened == gain.waits_shortened
}

spec fn could_add_hour(calendar: Calendar, staffing: Staffing, hour: WeekHour) -> Bool {
  weekday = Weekday.all[hour / 24]
  hours = Shift { opens: hour % 24 * 60, closes: hour % 24 * 60 + 60 }
  staffing.covers(weekday, hours) and calendar.could_add(weekday, hours)
}

// Without either setting, only an hour that helps is worth a row. With one, any hour is.
spec fn needs_no_row(calendar: Calendar, week_gains: WeekGains, staffing: Staffing) -> Bool {
  every hour in 0..hours_per_week {
    if could_add_hour(calendar, staffing, hour) {
      week_gains[hour].minutes_saved <= 0 and staffing.days is none and staffing.hours is none
    }
  }
}

spec fn Suggestion.saves_most(
  self,
  calendar: Calendar,
  week_gains: WeekGains,
  staffing: Staffing,
) -> Bool {
  every hour in 0..hours_per_week {
    if could_add_hour(calendar, staffing, hour) { week_gains[hour].minutes_saved <= @minutes_saved }
  }
}

pub proof fn an_hour_saves_the_same_whatever_it_is_chosen_from(
  state: State,
  period: Period,
  now: Minute,
  one: Staffing,
  other: Staffing,
  a: Suggestion,
  b: Suggestion,
) {
  require Advice.of(state, period, now, one).by_office.has(a)
  require Advice.of(state, period, now, other).by_office.has(b)
  require a.office == b.office and a.weekday == b.weekday and a.hours == b.hours
  claim a.minutes_saved == b.minutes_saved and a.waits_shortened == b.waits_shortened
}
