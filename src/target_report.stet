// The report of the targets that each office met and missed.
import json { Json }
import ./instants { Minute }
import ./period { Period }
import ./promise { Promise, ReplyKind }
import ./state { State }
import ./ticket { Ticket }
import ./timeline { Wait }

pub data Counts { met: Int = 0, missed: Int = 0 }

pub data OfficeTargets {
  office: Text,
  first_reply: Counts = Counts {},
  next_reply: Counts = Counts {},
}

pub data TargetReport is Json { offices: List<OfficeTargets> }

// How one wait counts, and in which minute. That doesn't depend on the period.
data Score { office: Text, at: Minute, kind: ReplyKind, is_met: Bool }

fn Score.of(state: State, customer: Str, wait: Wait) -> Score? {
  proved require wait.is_whole()
  claim every period: Period {
    is_missed_in(period, state, customer, wait)
      == (result is some(score) and not score.is_met and period.from <= score.at < period.until)
  }

  claim if result is some(score) {
    Promise.of(state, customer, wait) is some(promise)
      and if score.is_met {
        wait.ending is :answered and score.at == wait.until
      } else {
        promise.held_most(state, wait, score.office, score.at)
      }
  }

  promise = try Promise.of(state, customer, wait)
  proof promise.has_one_due_minute(state, wait)
  if promise.due_before(state, wait, wait.until) is some(due) {
    office = promise.blame(state, wait, due)
    return Score { office, at: due, kind: promise.kind, is_met: false }
  }

  if wait.ending is not :answered { return none }
  Score { office: wait.last_office(), at: wait.until, kind: promise.kind, is_met: true }
}

fn OfficeTargets.add(edit self, score: Score) {
  edit counts = match score.kind {
    :first_reply => @first_reply
    :next_reply => @next_reply
  }

  if score.is_met { counts.met += 1 } else { counts.missed += 1 }
}

pub fn TargetReport.of(state: State, period: Period, now: Minute) -> TargetReport {
  var offices = Map.of(state.offices.all().keys(), id => (id, OfficeTargets { office: id }))
  period.each_ticket(state, ticket => add_ticket(edit offices, state, period, ticket, now))
  TargetReport { offices: offices.values() }
}

spec fn all_misses(offices: Map<Text, OfficeTargets>) -> Int {
  offices.values().sum(it => it.first_reply.missed + it.next_reply.missed)
}

// Whether the wait lasted past its due minute, and that minute is in the period.
spec fn is_missed_in(period: Period, state: State, customer: Str, wait: Wait) -> Bool {
  promise = Promise.of(state, customer, wait) else return false
  any minute in wait.from..wait.until {
    period.from <= minute < period.until and promise.is_due(state, wait, minute)
  }
}

fn add_ticket(
  edit offices: Map<Text, OfficeTargets>,
  state: State,
  period: Period,
  ticket: Ticket,
  now: Minute,
) {
  // Each miss adds one to one count, in just the periods that have its due minute.
  claim all_misses(offices)
    == all_misses(old offices) + timeline.waits(ticket, now)
      .count(wait => is_missed_in(period, state, ticket.customer, wait))

  waits = timeline.waits(ticket, now)
  for seen, wait in waits {
    invariant all_misses(offices)
      == all_misses(old offices)
        + waits[..seen].count(it => is_missed_in(period, state, ticket.customer, it))

    score = Score.of(state, ticket.customer, wait) else continue
    if period.has(score.at) { offices[score.office].add(score) }
  }
}
