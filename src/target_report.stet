// The report of the targets that each office met and missed.
import json { Json }
import ./instants { Minute }
import ./period { Period }
import ./promise { Promise, ReplyKind }
import ./state { State }
import ./timeline { Wait }

pub data Counts { met: Int = 0, missed: Int = 0 }

pub data OfficeTargets {
  office: Text,
  first_reply: Counts = Counts {},
  next_reply: Counts = Counts {},
}

pub data TargetReport is Json { offices: List<OfficeTargets> }

// How one wait counts, and in which minute. That doesn't depend on the period.
data Score { office: Text, at: Minute, kind: ReplyKind, is_met: Bool }

fn Score.of(state: State, customer: Str, wait: Wait) -> Score? {
  proved require wait.is_whole()

  promise = try Promise.of(state, customer, wait)
  if promise.due_before(state, wait, wait.until) is some(due) {
    office = promise.blame(state, wait, due)
    return Score { office, at: due, kind: promise.kind, is_met: false }
  }

  if wait.ending is not :answered { return none }
  Score { office: wait.last_office(), at: wait.until, kind: promise.kind, is_met: true }
}

fn OfficeTargets.add(edit self, score: Score) {
  edit counts = match score.kind {
    :first_reply => @first_reply
    :next_reply => @next_reply
  }

  if score.is_met { counts.met += 1 } else { counts.missed += 1 }
}

pub fn TargetReport.of(state: State, period: Period, now: Minute) -> TargetReport {
  var offices = Map.of(state.offices.all().keys(), id => (id, OfficeTargets { office: id }))
  period.each_ticket(state, (_, ticket) => {
    for wait in timeline.waits(ticket, now) {
      score = Score.of(state, ticket.customer, wait) else continue
      if period.has(score.at) { offices[score.office].add(score) }
    }
  })

  TargetReport { offices: offices.values() }
}
