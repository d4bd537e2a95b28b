// The time that a report covers.
import ./instants { Minute }
import ./state { State }
import ./ticket { Ticket }

// It has `from` and not `until`, so periods that meet count nothing twice.
pub data Period { from: Minute, until: Minute } where from <= until

pub fn Period.has(self, minute: Minute) -> Bool { @from <= minute < @until }

// Returns the part of this period that's between `from` and `until`, if there is any.
pub fn Period.overlap(self, from: Minute, until: Minute) -> Period? {
  claim every minute: Minute {
    (result is some(part) and part.has(minute)) == (@has(minute) and from <= minute < until)
  }

  start = max(@from, from)
  end = min(@until, until)
  if start < end { Period { from: start, until: end } } else { none }
}

// Visits each ticket whose life reaches into this period.
pub fn Period.each_ticket(self, state: State, visit: fn(Str, Ticket)) {
  for row in state.tickets.all_by(it => it.life_ends).from(@from) {
    ticket = row.value()
    if ticket.opened_at.minute() < @until { visit(row.key(), ticket) }
  }
}
