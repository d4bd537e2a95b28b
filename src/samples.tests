// Calendars, times and tickets that the tests share.
import json
import ./calendar { Calendar }
import ./instants { Instant, Minute }
import ./ticket { Action, Event, Ticket }

pub fn instant(text: Str) -> Instant { Instant.read(text) else panic("not a time") }

pub fn minute(text: Str) -> Minute { instant(text).minute() }

// The JSON of a calendar that's open from nine to five, Monday to Friday. `more` is further fields,
// each followed by a comma.
pub fn nine_to_five(utc_offset: Str, more: Str = "") -> Text {
  days = ["monday", "tuesday", "wednesday", "thursday", "friday"]
  hours = days.map(day => "\"{day}\":[\"09:00-17:00\"]").join(",")
  "\{{more}\"utc_offset\":\"{utc_offset}\",\"hours\":\{{hours}}}"
}

pub fn read_calendar(text: Str) -> Calendar {
  json.decode_strict<Calendar>(text) catch _ { panic("not a calendar") }
}

pub fn apia() -> Calendar { read_calendar(nine_to_five("+13:00")) }

pub fn pago_pago() -> Calendar { read_calendar(nine_to_five("-11:00")) }

// Its summer time ends at 03:00 on Sunday 4 April 2027.
pub const auckland_winter =
  `"offset_changes":[{"at":"2027-04-04T03:00:00+13:00","utc_offset":"+12:00"}],`

pub fn auckland() -> Calendar { read_calendar(nine_to_five("+13:00", auckland_winter)) }

// A ticket of Sina's.
pub fn history(office: Str, opened_at: Str, events: [(Str, Action)]) -> Ticket {
  var ticket = Ticket("sina", office, instant(opened_at))
  for (at, action) in events {
    ticket.record(Event { at: instant(at), action }) catch _ { panic("an event was refused") }
  }

  ticket
}
