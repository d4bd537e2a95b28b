// The report of response totals by office.
import json { Json }
import ./instants { Minute }
import ./period { Period, visit_ticket }
import ./shares { Share }
import ./standing { Standing, life_end }
import ./ticket { Ticket }
import ./split { customer_working_minutes, split_by_office }
import ./state { State }
import ./timeline { Wait }

// Minutes that customers waited. `working_minutes` and `closed_minutes` go by the calendar of the
// office that held the request, and add up to `minutes`.
pub data Tally {
  minutes: Int = 0,
  working_minutes: Int = 0,
  closed_minutes: Int = 0,
  customer_working_minutes: Int = 0,
  customer_unknown_minutes: Int = 0,  // waited by customers who have no calendar
}

fn Tally.add(edit self, state: State, office: Str, customer: Str, from: Minute, until: Minute) {
  require from <= until
  claim @minutes == old @minutes + until - from
  claim state.offices.row(office) is some(calendar)
    and @working_minutes == old @working_minutes + calendar.open_count(from, until)
  claim @working_minutes + @closed_minutes
    == old @working_minutes + old @closed_minutes + until - from

  split = split_by_office(state, office, from, until)
  @minutes += until - from
  @working_minutes += split.working_minutes
  @closed_minutes += split.closed_minutes
  match customer_working_minutes(state, customer, from, until) {
    some(minutes) => @customer_working_minutes += minutes
    none => @customer_unknown_minutes += until - from
  }
}

pub data OfficeTotals {
  office: Text,
  held: Tally = Tally {},           // the period's minutes that belong to this office
  responses: Int = 0,               // the waits that it answered in the period
  response_time: Tally = Tally {},  // the whole of those waits, at every office that held them
  longest_response_minutes: Int = 0,
  closed_unanswered: Int = 0,
  still_waiting: Int = 0,  // the waits that it held as the period ended
}

pub data Totals is Json { offices: List<OfficeTotals>, with_customer_minutes: Int }

pub fn Totals.of(state: State, period: Period, now: Minute) -> Totals {
  // Each minute of every request that's in the period is counted once.
  claim result.offices.sum(totals => totals.held.minutes) + result.with_customer_minutes
    == Share.everyones.total(state, period, now)

  // It's given to its owner, and is only working time if that office was open.
  claim result.with_customer_minutes == Share.customers.total(state, period, now)
  claim every totals in result.offices {
    totals.held.minutes == Share.held(totals.office).total(state, period, now)
      and totals.held.working_minutes == Share.working(totals.office).total(state, period, now)
      and totals.held.closed_minutes == Share.closed(totals.office).total(state, period, now)
  }

  var ledger = Ledger {
    offices: Map.of(state.offices.all().keys(), id => (id, OfficeTotals { office: id })),
  }

  ids = period.ticket_ids(state)
  for seen, id in ids {
    invariant every share: Share {
      ledger.minutes(share) == ids[..seen].sum(each => share.of_id(state, period, each, now))
    }

    visit_ticket(state, id, ticket => ledger.add_ticket(state, period, ticket, now))
  }

  prove every share: Share { ledger.minutes(share) == share.total(state, period, now) } by {
    shares.skipped_tickets_add_nothing(share, state, period, ids, now)
  }

  Totals { offices: ledger.offices.values(), with_customer_minutes: ledger.with_customer_minutes }
}

// The totals so far.
type Ledger { offices: Map<Text, OfficeTotals>, with_customer_minutes: Int = 0 }
  claim every id, totals in @offices { totals.office == id }

spec fn Ledger.minutes(self, share: Share) -> Int {
  match share {
    :everyones => @offices.values().sum(totals => totals.held.minutes) + @with_customer_minutes
    :customers => @with_customer_minutes
    :held(office) => @offices.get(office)?.held.minutes else 0
    :working(office) => @offices.get(office)?.held.working_minutes else 0
    :closed(office) => @offices.get(office)?.held.closed_minutes else 0
  }
}

fn Ledger.add_ticket(edit self, state: State, period: Period, ticket: Ticket, now: Minute) {
  claim every share: Share {
    @minutes(share)
      == (old self).minutes(share) + share.up_to(state, period, ticket, life_end(ticket, now))
  }

  stretches = timeline.stretches(ticket, now)
  for seen, stretch in stretches {
    spec reached = stretches.get(seen)?.from else life_end(ticket, now)

    invariant ticket.opened_at.minute() <= reached
    invariant every share: Share {
      @minutes(share) == (old self).minutes(share) + share.up_to(state, period, ticket, reached)
    }

    spec from = max(period.from, stretch.from)
    spec until = min(period.until, stretch.until)
    prove every share: Share {
      share.up_to(state, period, ticket, stretch.until)
        == share.up_to(state, period, ticket, stretch.from)
          + if from < until { share.of_part(state, stretch.standing, from, until) } else { 0 }
    } by {
      shares.grows_by_stretch(share, state, period, ticket, stretch)
    }

    part = period.overlap(stretch.from, stretch.until) else continue
    @add_part(state, ticket.customer, stretch.standing, part)
  }

  for wait in timeline.waits(ticket, now) { @count_wait(state, period, ticket.customer, wait) }
}

fn Ledger.add_part(edit self, state: State, customer: Str, standing: Standing, part: Period) {
  claim every share: Share {
    @minutes(share)
      == (old self).minutes(share) + share.of_part(state, standing, part.from, part.until)
  }

  if standing.status is :waiting(_) {
    @offices[standing.office].held.add(state, standing.office, customer, part.from, part.until)
  } else {
    @with_customer_minutes += part.until - part.from
  }
}

fn Ledger.count_wait(edit self, state: State, period: Period, customer: Str, wait: Wait) {
  claim every share: Share { @minutes(share) == (old self).minutes(share) }

  // This is the last leg of a wait that ended in time, and otherwise the one that was under way.
  last_leg = wait.legs.last_where(leg => leg.from < period.until) else return
  edit totals = @offices[last_leg.standing.office]
  ending = if wait.until < period.until { wait.ending } else { :still_waiting }
  match ending {
    :still_waiting => totals.still_waiting += 1
    :closed_unanswered => if period.has(wait.until) { totals.closed_unanswered += 1 }
    :answered => if period.has(wait.until) { totals.add_response(state, customer, wait) }
  }
}

fn OfficeTotals.add_response(edit self, state: State, customer: Str, wait: Wait) {
  @responses += 1
  @longest_response_minutes = max(@longest_response_minutes, wait.until - wait.from)
  for leg in wait.legs {
    @response_time.add(state, leg.standing.office, customer, leg.from, leg.until)
  }
}
