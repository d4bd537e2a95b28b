// The time that a report covers.
import ./instants { Minute, last_minute }
import ./standing { life_end }
import ./state { State }
import ./ticket { Ticket }

// It has `from` and not `until`, so periods that meet count nothing twice.
pub data Period { from: Minute, until: Minute } where from <= until

pub fn Period.has(self, minute: Minute) -> Bool { @from <= minute < @until }

// Returns the part of this period that's between `from` and `until`, if there is any.
pub fn Period.overlap(self, from: Minute, until: Minute) -> Period? {
  claim every minute: Minute {
    (result is some(part) and part.has(minute)) == (@has(minute) and from <= minute < until)
  }

  start = max(@from, from)
  end = min(@until, until)
  if start < end { Period { from: start, until: end } } else { none }
}

// Whether the ticket was opened before this period's end, and not closed for good before its start.
pub spec fn Period.may_have(self, ticket: Ticket) -> Bool {
  ticket.opened_at.minute() < @until and @from <= life_end(ticket, last_minute)
}

// Returns, in order, the id of each ticket whose life reaches into this period.
pub fn Period.ticket_ids(self, state: State) -> List<Text> {
  claim identical(result, state.tickets.entries().filter(row => @may_have(row.1)).map(row => row.0))

  // An index may list a row under several keys, and no report may count a ticket twice.
  var ids = @ids_in_index(state)
  ids.sort()
  ids.dedup()

  // Two sorted lists with the same ids and no repeats are the same list.
  prove ids.strictly_sorted((a, b) => a < b)
  prove every id in ids { state.tickets.row(id) is some(ticket) and @may_have(ticket) }
  spec wanted = state.tickets.entries().filter(row => @may_have(row.1)).map(row => row.0)
  prove every id in ids { wanted.has(id) } by {
    prove any row in state.tickets.entries() { row.0 == id and @may_have(row.1) }
  }

  prove every id in wanted { ids.has(id) }
  prove wanted.strictly_sorted((a, b) => a < b)
  proof same_members_sorted(ids, wanted, (a, b) => a < b)
  ids
}

fn Period.ids_in_index(self, state: State) -> List<Text> {
  claim every id in result { state.tickets.row(id) is some(ticket) and @may_have(ticket) }
  claim every id: Text {
    if state.tickets.row(id) is some(ticket) and @may_have(ticket) { result.has(id) }
  }

  var ids = List<Text>()
  for row in state.tickets.all_by(it => it.life_ends).from(@from) {
    invariant every id in ids { state.tickets.row(id) is some(ticket) and @may_have(ticket) }
    invariant every id: Text {
      if state.tickets.row(id) is some(ticket) and @may_have(ticket) {
        ids.has(id) or _rest.rows_left().has(id)
      }
    }

    if row.value().opened_at.minute() < @until { ids.push(row.key()) }
  }

  ids
}

// Visits each ticket whose life reaches into this period.
pub fn Period.each_ticket(self, state: State, visit: fn(Ticket)) {
  for id in @ticket_ids(state) { visit_ticket(state, id, visit) }
}

// Visits one of `ticket_ids`.
pub inline fn visit_ticket(state: State, id: Str, visit: fn(Ticket)) {
  state.tickets.read(id, visit) else panic("an index only lists stored rows")
}
