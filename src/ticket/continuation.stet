// The check that a change to a ticket keeps what was posted, and the proof that adding an event
// passes it.
part of ticket

// Whether this is `earlier` with nothing changed, apart from events that were added.
pub fn Ticket.continues(self, earlier: Ticket) -> Bool {
  claim if result {
    every event in earlier.events { @events.has(event) }
  }

  // This only restates the code, so that `record`'s proof can use the lemma below.
  claim result
    == (matches(earlier.events, @events) == earlier.events.size
      and @customer == earlier.customer
      and @first_office == earlier.first_office
      and @opened_at == earlier.opened_at)

  var matched = 0
  for seen, event in @events {
    invariant matched == matches(earlier.events, @events[..seen])
    invariant every i in 0..matched { @events.has(earlier.events[i]) }

    if earlier.events.get(matched) == event { matched += 1 }
  }

  matched == earlier.events.size
    and @customer == earlier.customer
    and @first_office == earlier.first_office
    and @opened_at == earlier.opened_at
}

// How many of `wanted` are found in turn, from the first, in one pass through `events`.
spec fn matches(wanted: [Event], events: [Event]) -> Int {
  claim 0 <= result <= wanted.size

  last = events.last() else return 0
  found = matches(wanted, events[..events.size - 1])
  if wanted.get(found) == last { found + 1 } else { found }
}

proof fn an_insertion_keeps_every_match(before: [Event], after: [Event], position: Int, seen: Int) {
  require after.size == before.size + 1 and 0 <= position <= before.size and 0 <= seen <= after.size
  require every i in 0..before.size {
    before[i] == after[if i < position { i } else { i + 1 }]
  }

  claim matches(before, after[..seen]) >= if seen <= position { seen } else { seen - 1 }
  decreases seen

  if seen > 0 {
    an_insertion_keeps_every_match(before, after, position, seen - 1)
  }
}
