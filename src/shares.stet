// What the totals mean, a minute at a time, and the lemmas that tie that to src/totals.stet. Only
// claims and proofs use this.
import ./instants { Minute, last_minute }
import ./period { Period }
import ./standing { Standing, life_end, standing_in }
import ./state { State }
import ./ticket { Ticket }
import ./timeline { Stretch }

// The minutes that one figure of the totals is about.
pub spec type Share =
  | everyones
  | customers
  | held(office: Text)
  | working(office: Text)
  | closed(office: Text)

spec fn Share.has(self, state: State, standing: Standing, minute: Int) -> Bool {
  is_waiting = standing.status is :waiting(_)
  is_open = state.offices.row(standing.office) is some(calendar) and calendar.is_open_at(minute)
  match self {
    :everyones => true
    :customers => not is_waiting
    :held(office) => is_waiting and standing.office == office
    :working(office) => is_waiting and standing.office == office and is_open
    :closed(office) => is_waiting and standing.office == office and not is_open
  }
}

pub spec fn Share.between(self, state: State, ticket: Ticket, from: Int, until: Int) -> Int {
  range_list(from, until).count(minute => @has(state, standing_in(ticket, minute), minute))
}

// Counts a ticket's minutes that are in the period and before `end`.
pub spec fn Share.up_to(self, state: State, period: Period, ticket: Ticket, end: Int) -> Int {
  from = max(period.from, ticket.opened_at.minute())
  @between(state, ticket, from, max(from, min(period.until, end)))
}

// Counts the period's minutes in the life of every stored ticket.
pub spec fn Share.total(self, state: State, period: Period, now: Minute) -> Int {
  state.tickets.entries().sum(row => @up_to(state, period, row.1, life_end(row.1, now)))
}

// The share of some minutes in which the standing doesn't change.
pub spec fn Share.of_part(self, state: State, standing: Standing, from: Int, until: Int) -> Int {
  is_waiting = standing.status is :waiting(_)
  open = if state.offices.row(standing.office) is some(calendar) {
    calendar.open_count(from, until)
  } else {
    0
  }

  match self {
    :everyones => until - from
    :customers => if is_waiting { 0 } else { until - from }
    :held(office) => if is_waiting and standing.office == office { until - from } else { 0 }
    :working(office) => if is_waiting and standing.office == office { open } else { 0 }
    :closed(office) => if is_waiting and standing.office == office {
      until - from - open
    } else {
      0
    }
  }
}

proof fn counts_at_once(
  share: Share,
  state: State,
  ticket: Ticket,
  standing: Standing,
  from: Int,
  until: Int,
) {
  require from <= until
  require every minute in from..until { standing == standing_in(ticket, minute) }
  claim share.between(state, ticket, from, until) == share.of_part(state, standing, from, until)
  decreases until - from

  if from < until {
    counts_at_once(share, state, ticket, standing, from, until - 1)
  }
}

pub proof fn grows_by_stretch(
  share: Share,
  state: State,
  period: Period,
  ticket: Ticket,
  stretch: Stretch,
) {
  require stretch.is_true_of(ticket) and ticket.opened_at.minute() <= stretch.from

  spec from = max(period.from, stretch.from)
  spec until = min(period.until, stretch.until)
  claim share.up_to(state, period, ticket, stretch.until)
    == share.up_to(state, period, ticket, stretch.from)
      + if from < until { share.of_part(state, stretch.standing, from, until) } else { 0 }

  if from < until {
    counts_at_once(share, state, ticket, stretch.standing, from, until)
  }
}

pub spec fn Share.of_id(self, state: State, period: Period, id: Text, now: Minute) -> Int {
  ticket = state.tickets.row(id) else return 0
  @up_to(state, period, ticket, life_end(ticket, now))
}

pub proof fn skipped_tickets_add_nothing(
  share: Share,
  state: State,
  period: Period,
  ids: [Text],
  now: Minute,
) {
  spec rows = state.tickets.entries()
  spec kept = rows.filter(row => period.may_have(row.1))

  require identical(ids, kept.map(row => row.0))

  claim ids.sum(id => share.of_id(state, period, id, now)) == share.total(state, period, now)
}
