// The target that one wait has, and how much of it the wait has used.
import json { Json }
import ./calendar { Calendar }
import ./instants { Instant, Minute, last_minute }
import ./local_time { minutes_per_day }
import ./split { with_office }
import ./state { State }
import ./targets { TargetClock, TargetMinutes }
import ./timeline { Ending, Stretch, Wait }

// A calendar may have no hours at all, so the search for a due time has to stop somewhere.
const due_search = 366 * minutes_per_day

pub type ReplyKind = first_reply | next_reply

// `clock` is the one that really applies, so it's only the customer's if they have a calendar.
pub data Promise { customer: Str, kind: ReplyKind, clock: TargetClock, minutes: TargetMinutes }

// Returns none if the wait began before the first target.
pub fn Promise.of(state: State, customer: Str, wait: Wait) -> Promise? {
  target = try state.targets.last_where(it => it.from.minute() <= wait.from)
  clock: TargetClock = if state.customers.has(customer) { target.clock } else { :office }
  if wait.follows_an_answer {
    Promise { customer, kind: :next_reply, clock, minutes: target.next_reply }
  } else {
    Promise { customer, kind: :first_reply, clock, minutes: target.first_reply }
  }
}

// Reads the calendar whose working minutes the wait uses while `office` holds it.
inline fn Promise.with_calendar<R: Owned>(
  self,
  state: State,
  office: Str,
  use: fn(Calendar) -> R,
) -> R {
  match @clock {
    :office => with_office(state, office, use)
    :customer => state.customers.read(@customer, use) else panic("Promise.of saw their calendar")
  }
}

fn Promise.used_at(self, state: State, office: Str, from: Minute, until: Minute) -> Int {
  require from <= until

  @with_calendar(state, office, calendar => calendar.working_minutes(from, until))
}

fn Promise.used_minutes(self, state: State, wait: Wait) -> Int {
  wait.legs.sum(leg => @used_at(state, leg.standing.office, leg.from, leg.until))
}

// Returns the first used minute beyond the target, if that's before `horizon`. After its `until`,
// the wait is supposed to go on at its last office.
pub fn Promise.due_before(self, state: State, wait: Wait, horizon: Minute) -> Minute? {
  require wait.until <= horizon

  var left: Int = @minutes
  for Stretch { from, until, standing, .. } in wait.legs {
    due = @with_calendar(state, standing.office, it => it.working_minute_after(left, from, until))
    if due is not none { return due }
    left -= @used_at(state, standing.office, from, until)
  }

  @with_calendar(
    state,
    wait.last_office(),
    it => it.working_minute_after(left, wait.until, horizon),
  )
}

pub fn Promise.due_at(self, state: State, wait: Wait) -> Minute? {
  @due_before(state, wait, min(wait.until + due_search, last_minute))
}

// Returns the office that held most of the used minutes before `due`. Of those that tie, it's the
// one whose first leg came first.
pub fn Promise.blame(self, state: State, wait: Wait, due: Minute) -> Text {
  var held = Map<Text, Int>()
  for Stretch { from, until, standing, .. } in wait.legs {
    if from >= due { break }
    held.get_or_insert(standing.office, 0) += @used_at(
      state,
      standing.office,
      from,
      min(until, due),
    )
  }

  held.entry_list().max_by(it => it.value)?.key else panic("a target is at least a minute")
}

pub type Outcome = met | missed | closed | running

// A wait's target as the API shows it.
pub data TargetJson {
  kind: ReplyKind,
  clock: TargetClock,
  minutes: Int,
  used_minutes: Int,
  due_at: Instant?,
  outcome: Outcome,
  missed_by: Text?,
}

TargetJson is Json { writes_null = true }

pub fn TargetJson.of(state: State, customer: Str, wait: Wait) -> TargetJson? {
  promise = try Promise.of(state, customer, wait)
  due = promise.due_at(state, wait)
  missed_by: Text? = if due is some(at) and at < wait.until {
    promise.blame(state, wait, at)
  } else {
    none
  }

  TargetJson {
    kind: promise.kind,
    clock: promise.clock,
    minutes: promise.minutes,
    used_minutes: promise.used_minutes(state, wait),
    due_at: due.map(minute => Instant.start_of(minute)),
    outcome: outcome(missed_by is not none, wait.ending),
    missed_by,
  }
}

table outcome(is_late: Bool, ending: Ending) -> Outcome {
  true  | _                  => :missed
  false | :answered          => :met
  false | :closed_unanswered => :closed
  false | :still_waiting     => :running
}
