// The days and hours that a manager could staff, from which the opening hour is chosen.
import server/http
import ./local_time { Shift, Weekday }

// Written as monday,friday.
pub data Days { weekdays: Set<Weekday> } where not weekdays.is_empty()

pub Days is Shown {
  fn text(self) -> Text {
    Weekday.all.filter(day => @weekdays.has(day)).map(day => day.name).join(",")
  }
}

pub Days is FromText {
  misfit = "must be weekdays with commas between them, such as monday,friday"

  fn read(text: Str) -> Days? {
    var weekdays = Set<Weekday>()
    for name in text.split(',') { weekdays.add(try Weekday.from_name(name)) }
    Days { weekdays }
  }
}

// Written as 07:00-19:00.
pub data WholeHours { range: Shift } where range.opens % 60 == 0 and range.closes % 60 == 0

pub WholeHours is Shown {
  fn text(self) -> Text { "{@range}" }
}

pub WholeHours is FromText {
  misfit = "must be whole hours within one day, such as 07:00-19:00 or 18:00-24:00"

  fn read(text: Str) -> WholeHours? {
    range = try Shift.read(text)
    if range.opens % 60 == 0 and range.closes % 60 == 0 { WholeHours { range } } else { none }
  }
}

// Both are on each office's own clock. One that's left out rules nothing out.
pub data Staffing is http.Query { days: Days? = none, hours: WholeHours? = none }

pub fn Staffing.is_given(self) -> Bool { @days is not none or @hours is not none }

// Whether nobody would have to work a minute that wasn't asked for.
pub spec fn Staffing.covers(self, weekday: Weekday, shift: Shift) -> Bool {
  every minute in shift.opens..shift.closes {
    (if @days is some(days) { days.weekdays.has(weekday) })
      and (if @hours is some(hours) { hours.range.opens <= minute < hours.range.closes })
  }
}

pub fn Staffing.allows(self, weekday: Weekday, shift: Shift) -> Bool {
  claim result == @covers(weekday, shift)

  if @days is some(days) and not days.weekdays.has(weekday) { return false }
  hours = @hours else return true
  hours.range.opens <= shift.opens and shift.closes <= hours.range.closes
}
