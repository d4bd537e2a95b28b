// Measures a stretch of time against the stored calendars.
import ./calendar { Calendar }
import ./instants { Minute }
import ./state { State }

// Minutes that an office held a waiting request, by whether it was open.
pub data Split { working_minutes: Int = 0, closed_minutes: Int = 0 }

pub fn split_by_office(state: State, office: Str, from: Minute, until: Minute) -> Split {
  require from <= until
  claim state.offices.row(office) is some(calendar)
    and result.working_minutes == calendar.open_count(from, until)
  claim result.working_minutes + result.closed_minutes == until - from

  working_minutes = with_office(state, office, calendar => calendar.working_minutes(from, until))
  Split { working_minutes, closed_minutes: until - from - working_minutes }
}

// Reads the calendar of an office that has held a ticket, without copying it.
pub inline fn with_office<R: Owned>(state: State, office: Str, use: fn(Calendar) -> R) -> R {
  state.offices.read(office, use) else panic("State.rules keeps the offices that tickets name")
}

pub spec fn is_customers_count(
  minutes: Int?,
  state: State,
  customer: Str,
  from: Int,
  until: Int,
) -> Bool {
  calendar = state.customers.row(customer) else return minutes is none
  minutes is some(count) and count == calendar.open_count(from, until)
}

// Returns none if the customer has no calendar.
pub fn customer_working_minutes(state: State, customer: Str, from: Minute, until: Minute) -> Int? {
  require from <= until
  claim is_customers_count(result, state, customer, from, until)

  state.customers.read(customer, calendar => calendar.working_minutes(from, until))
}
