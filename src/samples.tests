// Times, calendars, tickets and stored data that the tests share.
import json
import ./calendar { Calendar }
import ./instants { Instant, Minute, first_minute, last_minute }
import ./period { Period }
import ./state { State }
import ./ticket { Action, Event, Ticket }

pub fn instant(text: Str) -> Instant { Instant.read(text) else panic("not a time") }

pub fn minute(text: Str) -> Minute { instant(text).minute() }

pub const all_time = Period { from: first_minute, until: last_minute }

// The JSON of a calendar that's open from nine to five, Monday to Friday. `more` is further fields,
// each followed by a comma.
pub fn nine_to_five(utc_offset: Str, more: Str = "") -> Text {
  days = ["monday", "tuesday", "wednesday", "thursday", "friday"]
  hours = days.map(day => "\"{day}\":[\"09:00-17:00\"]").join(",")
  "\{{more}\"utc_offset\":\"{utc_offset}\",\"hours\":\{{hours}}}"
}

pub fn read_calendar(text: Str) -> Calendar {
  json.decode_strict<Calendar>(text) catch _ { panic("not a calendar") }
}

pub fn apia() -> Calendar { read_calendar(nine_to_five("+13:00")) }

pub fn pago_pago() -> Calendar { read_calendar(nine_to_five("-11:00")) }

// Its summer time ends at 03:00 on Sunday 4 April 2027.
pub const auckland_winter =
  `"offset_changes":[{"at":"2027-04-04T03:00:00+13:00","utc_offset":"+12:00"}],`

pub fn auckland() -> Calendar { read_calendar(nine_to_five("+13:00", auckland_winter)) }

// It first opens on Wednesday 2028-02-23, which is 366 days after Monday 2027-02-22.
pub fn suva() -> Calendar {
  read_calendar(
    `{"utc_offset":"+12:00","hours":{},"hours_changes":[{"from":"2028-02-23","hours":{"wednesday":["09:00-17:00"]}}]}`
  )
}

pub fn never_open() -> Calendar { read_calendar(`{"utc_offset":"+13:00","hours":{}}`) }

// A ticket that was opened at `office`, and then had these events posted to it in turn.
pub fn history(
  office: Str,
  opened_at: Str,
  events: [(Str, Action)],
  customer: Str = "sina",
) -> Ticket {
  var ticket = Ticket(customer, office, instant(opened_at))
  for (at, action) in events {
    ticket.record(Event { at: instant(at), action }) catch _ { panic("an event was refused") }
  }

  ticket
}

// The four offices above, and these tickets under the ids "1", "2" and so on.
pub fn state_with(tickets: [Ticket]) -> State {
  var state = State {}
  state.offices.put("apia", apia())
  state.offices.put("auckland", auckland())
  state.offices.put("pago-pago", pago_pago())
  state.offices.put("suva", suva())
  for index, ticket in tickets { state.tickets.put("{index + 1}", ticket) }
  state
}
