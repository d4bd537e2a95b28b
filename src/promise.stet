// The target that one wait has, and how much of it the wait has used.
import json { Json }
import ./calendar { Calendar }
import ./instants { Instant, Minute, last_minute }
import ./local_time { minutes_per_day }
import ./split { with_office }
import ./state { State }
import ./targets { TargetClock, TargetMinutes }
import ./timeline { Ending, Wait }

// A calendar may have no hours at all, so the search for a due time has to stop somewhere.
const due_search = 366 * minutes_per_day

pub type ReplyKind = first_reply | next_reply

// `clock` is the one that really applies, so it's only the customer's if they have a calendar.
pub data Promise { customer: Str, kind: ReplyKind, clock: TargetClock, minutes: TargetMinutes }

// Returns none if the wait began before the first target.
pub fn Promise.of(state: State, customer: Str, wait: Wait) -> Promise? {
  claim (result is none) == every entry in state.targets { wait.from < entry.from.minute() }
  claim if result is some(promise) { promise.customer == customer }

  target = try state.targets.last_where(it => it.from.minute() <= wait.from)
  clock: TargetClock = if state.customers.has(customer) { target.clock } else { :office }
  if wait.follows_an_answer {
    Promise { customer, kind: :next_reply, clock, minutes: target.next_reply }
  } else {
    Promise { customer, kind: :first_reply, clock, minutes: target.first_reply }
  }
}

spec fn Promise.calendar(self, state: State, office: Str) -> Calendar? {
  if @clock is :customer { state.customers.row(@customer) } else { state.offices.row(office) }
}

// After the wait's end, this is its last office.
spec fn holder(wait: Wait, minute: Int) -> Text? {
  wait.legs.last_where(leg => leg.from <= minute)?.standing.office
}

// What it means to use a minute. It doesn't matter how the wait is cut into legs.
pub spec fn Promise.uses(self, state: State, wait: Wait, minute: Int) -> Bool {
  holder(wait, minute) is some(office)
    and @calendar(state, office) is some(calendar)
    and calendar.is_open_at(minute)
}

pub spec fn Promise.used_before(self, state: State, wait: Wait, end: Int) -> Int {
  range_list(wait.from, end).count(minute => @uses(state, wait, minute))
}

// Whether this is the first used minute beyond the target.
pub spec fn Promise.is_due(self, state: State, wait: Wait, minute: Int) -> Bool {
  wait.from <= minute
    and @uses(state, wait, minute)
    and @used_before(state, wait, minute) == @minutes
}

// No other minute is due, so a miss can't be in two periods.
pub proof fn Promise.has_one_due_minute(self, state: State, wait: Wait) {
  claim every due: Int {
    every later: Int {
      if @is_due(state, wait, due) and due < later { @used_before(state, wait, later) > @minutes }
    }
  }
}

spec fn Promise.used_by(self, state: State, wait: Wait, office: Text, end: Int) -> Int {
  range_list(wait.from, end)
    .count(minute => @uses(state, wait, minute) and holder(wait, minute) == office)
}

pub spec fn Promise.held_most(self, state: State, wait: Wait, office: Text, end: Int) -> Bool {
  every other: Text {
    @used_by(state, wait, other, end) <= @used_by(state, wait, office, end)
  }
}

// While one office holds the wait, the counts grow by one calendar's working minutes.
proof fn grows_in_leg(promise: Promise, state: State, wait: Wait, index: Int, end: Int) {
  require wait.is_whole() and 0 <= index < wait.legs.size

  spec leg = wait.legs[index]

  require leg.from <= end and (end <= leg.until or index == wait.legs.size - 1)

  spec office = leg.standing.office
  spec gained = promise.calendar(state, office)?.open_count(leg.from, end) else 0
  claim promise.used_before(state, wait, end) == promise.used_before(state, wait, leg.from) + gained
  claim every other: Text {
    promise.used_by(state, wait, other, end)
      == promise.used_by(state, wait, other, leg.from) + if other == office { gained } else { 0 }
  }

  decreases end - leg.from

  if leg.from < end {
    grows_in_leg(promise, state, wait, index, end - 1)
    prove holder(wait, end - 1) == office
  }
}

// Reads the calendar whose working minutes the wait uses while `office` holds it.
inline fn Promise.with_calendar<R: Owned>(
  self,
  state: State,
  office: Str,
  use: fn(Calendar) -> R,
) -> R {
  match @clock {
    :office => with_office(state, office, use)
    :customer => state.customers.read(@customer, use) else panic("Promise.of saw their calendar")
  }
}

fn Promise.used_at(self, state: State, office: Str, from: Minute, until: Minute) -> Int {
  require from <= until
  claim @calendar(state, office) is some(calendar) and result == calendar.open_count(from, until)

  @with_calendar(state, office, calendar => calendar.working_minutes(from, until))
}

fn Promise.used_minutes(self, state: State, wait: Wait) -> Int {
  proved require wait.is_whole()
  claim result == @used_before(state, wait, wait.until)

  var used = 0
  for index, leg in wait.legs {
    invariant used == @used_before(state, wait, wait.legs.get(index)?.from else wait.until)

    proof grows_in_leg(self, state, wait, index, leg.until)
    used += @used_at(state, leg.standing.office, leg.from, leg.until)
  }

  used
}

// Returns the first used minute beyond the target, if that's before `horizon`. After its `until`,
// the wait is supposed to go on at its last office.
pub fn Promise.due_before(self, state: State, wait: Wait, horizon: Minute) -> Minute? {
  require wait.until <= horizon
  proved require wait.is_whole()
  claim if result is some(due) {
    due < horizon and @is_due(state, wait, due)
  } else {
    @used_before(state, wait, horizon) <= @minutes
  }

  var left: Int = @minutes
  for index, leg in wait.legs {
    invariant 0 <= left
    invariant left == @minutes - @used_before(state, wait, wait.legs.get(index)?.from else horizon)

    office = leg.standing.office
    until = if index == wait.legs.size - 1 { horizon } else { leg.until }
    found = @with_calendar(state, office, it => it.working_minute_after(left, leg.from, until))
    if found is some(due) {
      proof grows_in_leg(self, state, wait, index, due)
      prove holder(wait, due) == office
      return due
    }

    proof grows_in_leg(self, state, wait, index, until)
    left -= @used_at(state, office, leg.from, until)
  }

  none
}

pub fn Promise.due_at(self, state: State, wait: Wait) -> Minute? {
  proved require wait.is_whole()

  @due_before(state, wait, min(wait.until + due_search, last_minute))
}

// Returns the office that held most of the used minutes before `due`. Of those that tie, it's the
// one whose first leg came first.
pub fn Promise.blame(self, state: State, wait: Wait, due: Minute) -> Text {
  proved require wait.is_whole() and wait.from <= due <= wait.until
  claim @held_most(state, wait, result, due)

  var held = Map<Text, Int>()
  for index, leg in wait.legs {
    spec reached = min(wait.legs.get(index)?.from else wait.until, due)

    invariant every office: Text {
      (held.get(office) else 0) == @used_by(state, wait, office, reached)
    }

    if leg.from >= due { break }
    (office, until) = (leg.standing.office, min(leg.until, due))
    proof grows_in_leg(self, state, wait, index, until)
    held.get_or_insert(office, 0) += @used_at(state, office, leg.from, until)
  }

  held.entry_list().max_by(it => it.value)?.key else panic("a target is at least a minute")
}

pub type Outcome = met | missed | closed | running

// A wait's target as the API shows it.
pub data PromiseJson {
  kind: ReplyKind,
  clock: TargetClock,
  minutes: Int,
  used_minutes: Int,
  due_at: Instant?,
  outcome: Outcome,
  missed_by: Text?,
}

PromiseJson is Json { writes_null = true }

// It's missed exactly when the wait lasts past its due minute, which is when it has used too many.
pub spec fn PromiseJson.is_fair(self, until: Int) -> Bool {
  is_missed = @outcome is :missed
  is_missed == (@due_at is some(due) and due.minute() < until)
    and is_missed == (@used_minutes > @minutes)
    and is_missed == (@missed_by is not none)
}

spec fn PromiseJson.is_true_of(self, state: State, promise: Promise, wait: Wait) -> Bool {
  horizon = min(wait.until + 366 * 1440, last_minute)
  @used_minutes == promise.used_before(state, wait, wait.until)
    and if @due_at is some(due) {
      due.minute() < horizon
        and promise.is_due(state, wait, due.minute())
        and if @missed_by is some(office) { promise.held_most(state, wait, office, due.minute()) }
    } else {
      promise.used_before(state, wait, horizon) <= @minutes
    }
}

pub fn PromiseJson.of(state: State, customer: Str, wait: Wait) -> PromiseJson? {
  proved require wait.is_whole()
  claim (result is none) == every entry in state.targets { wait.from < entry.from.minute() }
  claim if result is some(shown) { shown.is_fair(wait.until) }
  claim if result is some(shown) {
    Promise.of(state, customer, wait) is some(promise)
      and (shown.kind, shown.clock, shown.minutes) == (promise.kind, promise.clock, promise.minutes)
      and shown.is_true_of(state, promise, wait)
  }

  promise = try Promise.of(state, customer, wait)
  due = promise.due_at(state, wait)
  missed_by: Text? = if due is some(at) and at < wait.until {
    promise.blame(state, wait, at)
  } else {
    none
  }

  PromiseJson {
    kind: promise.kind,
    clock: promise.clock,
    minutes: promise.minutes,
    used_minutes: promise.used_minutes(state, wait),
    due_at: due.map(minute => Instant.start_of(minute)),
    outcome: outcome(missed_by is not none, wait.ending),
    missed_by,
  }
}

table outcome(is_late: Bool, ending: Ending) -> Outcome {
  true  | _                  => :missed
  false | :answered          => :met
  false | :closed_unanswered => :closed
  false | :still_waiting     => :running
}
