// A slow model of the program, which looks at one minute at a time. It uses the program's records,
// and none of its rules. It begins with calendars and a request's life, and then has each answer
// that a `World` should get. worlds.tests makes random worlds, and each module's own tests compare
// the two.
import time
import ./calendar { Calendar }
import ./handoffs { ClosedHandoff }
import ./instants { Instant }
import ./local_time { Shift, Weekday }
import ./opening_hour { Advice, Suggestion }
import ./period { Period }
import ./promise { PromiseJson, ReplyKind }
import ./state { State }
import ./target_report { Counts, OfficeTargets }
import ./ticket { Action }
import ./ticket_json { LegJson, WaitJson }
import ./totals { OfficeTotals, Tally }
import ./waiting { WaitingRow }

// A world's minutes are counted from 2027-02-12 00:00 UTC, a Friday. It lasts long enough for one
// wait to meet the same weekly hour three times.
pub const origin = 30_039_840
pub const world_days = 16
pub const world_minutes = world_days * 1440
pub const now = origin + world_minutes
pub const office_ids: List<Text> = ["apia", "auckland", "pago-pago"]

pub fn start_of(minute: Int) -> Instant { Instant.start_of(origin + minute) }

// What a calendar says of one minute. It has no hour of the week on a holiday.
pub data Tick { is_open: Bool, week_hour: Int? }

// The moment at which UTC shows what the calendar's clock does.
fn on_clock(calendar: Calendar, minute: Int) -> Moment {
  moment = Moment.from_seconds((origin + minute) * 60)
  var offset = calendar.utc_offset.minutes
  for change in calendar.offset_changes {
    if change.at.micros <= moment.micros() { offset = change.utc_offset.minutes }
  }

  moment + 1m * offset
}

pub fn tick(calendar: Calendar, minute: Int) -> Tick {
  local = on_clock(calendar, minute)
  (date, clock) = (time.date(local), time.time_of_day(local))
  if calendar.holidays.has(date) { return Tick { is_open: false, week_hour: none } }
  week = calendar.hours_changes.last_where(change => change.from <= date)?.hours else calendar.hours
  shifts = match date.weekday() {
    1 => week.monday
    2 => week.tuesday
    3 => week.wednesday
    4 => week.thursday
    5 => week.friday
    6 => week.saturday
    else => week.sunday
  }

  is_open = shifts.any(shift => shift.opens <= clock.hour * 60 + clock.minute < shift.closes)
  Tick { is_open, week_hour: (date.weekday() - 1) * 24 + clock.hour }
}

pub fn ticks(calendar: Calendar) -> List<Tick> {
  List.filled_by(world_minutes, minute => tick(calendar, minute))
}

// No calendar changes after the world's end, so one that's closed for over a week then stays so.
fn next_opening(calendar: Calendar, from: Int) -> Int? {
  for minute in from..world_minutes + 9 * 1440 {
    if tick(calendar, minute).is_open { return minute }
  }

  none
}

// The working minute that comes after `work` others, if that's under 366 days away.
fn look_ahead(calendar: Calendar, from: Int, work: Int) -> Int? {
  var worked = 0
  for minute in from..from + 366 * 1440 {
    if not tick(calendar, minute).is_open { continue }
    if worked == work { return minute }
    worked += 1
  }

  none
}

// The hours of the week that an office could add, going by a week that's after all of its changes
// and holidays. There are none if it never opens then.
fn hours_to_add(calendar: Calendar) -> Set<Int> {
  week = List.filled_by(7 * 1440, minute => tick(calendar, world_minutes + 2 * 1440 + minute))
  if not week.any(it => it.is_open) { return Set() }
  Set.of(week.filter(it => not it.is_open).filter_map(it => it.week_hour))
}

pub data Post { minute: Int, second: Int, action: Action }

// The events are in the order that they were posted.
pub data Story { customer: Text, office: Text, opened: Int, events: List<Post> }

// `holders` has the office that held it in each of its minutes, and `legs` has each office that it
// went to, with the minute that it arrived.
pub data ModelWait {
  customer: Text,
  from: Int,
  legs: List<(Int, Text)>,
  holders: List<Text> = [],
  ended_by: Action? = none,
  is_first: Bool = true,  // whether no earlier wait was answered
}

pub fn ModelWait.until(self) -> Int { @from + @holders.size }

fn ModelWait.last_office(self) -> Str { @legs[@legs.size - 1].1 }

pub data ModelHandoff { minute: Int, from: Text, to: Text, customer_waiting: Bool }

pub data Life {
  waits: List<ModelWait> = [],
  customer_minutes: List<Int> = [],
  handoffs: List<ModelHandoff> = [],
  is_closed: Bool = false,
}

fn Story.wait_from(self, minute: Int, office: Str) -> ModelWait {
  ModelWait { customer: @customer, from: minute, legs: [(minute, office)] }
}

// A reply that finds its request closed, by a closing at that very instant, counts as if it had
// been posted just before that closing. Other ties go by the order of posting.
fn Story.as_counted(self) -> List<Post> {
  var posts = List<Post>(), closed_by: Int? = none
  for post in @events.sorted_by(it => (it.minute, it.second)) {
    if post.action is :reply
        and closed_by is some(index)
        and posts[index] == Post { ..post, action: :closing } {
      posts.insert(index, post)
      closed_by = index + 1
      continue
    }

    if post.action is :closing and closed_by is none { closed_by = posts.size }
    if post.action is :customer_message | :reopening { closed_by = none }
    posts.push(post)
  }

  posts
}

pub fn live(story: Story) -> Life {
  var life = Life {}, office = story.office, is_closed = false, last_change = story.opened
  var current: ModelWait? = story.wait_from(story.opened, office)
  by_minute = story.as_counted().group_by(post => post.minute)
  for minute in story.opened..world_minutes {
    for Post { action, .. } in by_minute.get(minute) else [] {
      if action is :handoff(to) and to != office {
        customer_waiting = current is not none
        life.handoffs.push(ModelHandoff { minute, from: office, to, customer_waiting })
        office = to
        last_change = minute
        if edit current is some(wait) { wait.legs.push((minute, to)) }
      }

      if action is :reply | :closing and current.take() is some(wait) {
        life.waits.push(ModelWait { ..wait, ended_by: action })
      }

      if action is :closing and not is_closed {
        is_closed = true
        last_change = minute
      }

      if current is none and (action is :customer_message or (action is :reopening and is_closed)) {
        is_closed = false
        current = story.wait_from(minute, office)
      }
    }

    if edit current is some(wait) {
      wait.holders.push(office)
    } else {
      life.customer_minutes.push(minute)
    }
  }

  if current is some(wait) { life.waits.push(wait) }
  if life.waits.find_where(wait => wait.ended_by is some(:reply)) is some(answered) {
    for edit later in life.waits[answered + 1..] { later.is_first = false }
  }

  if is_closed { life.customer_minutes.retain(minute => minute < last_change) }
  Life { ..life, is_closed }
}

// The same calendars and requests, for the program and for the model. The report is about the
// minutes from `from` up to `until`.
pub data World {
  state: State = State {},
  offices: Map<Text, List<Tick>> = Map(),
  customers: Map<Text, List<Tick>> = Map(),
  stories: List<Story> = [],
  lives: List<Life> = [],
  from: Int = 0,
  until: Int = world_minutes,
}

pub fn World.period(self) -> Period { Period { from: origin + @from, until: origin + @until } }

pub fn World.has(self, minute: Int) -> Bool { @from <= minute < @until }

fn World.waits(self) -> List<ModelWait> { @lives.flat_map(life => life.waits) }

// A request's view.

fn World.leg(self, office: Str, from: Int, until: Int) -> LegJson {
  ticks = @offices[office][from..until]
  LegJson {
    office,
    from: start_of(from),
    until: start_of(until),
    working_minutes: ticks.count(tick => tick.is_open),
    closed_minutes: ticks.count(tick => not tick.is_open),
  }
}

pub fn World.wait(self, wait: ModelWait) -> WaitJson {
  legs = List.filled_by(wait.legs.size, index => {
    (arrived, office) = wait.legs[index]
    @leg(office, arrived, wait.legs.get(index + 1)?.0 else wait.until())
  })

  WaitJson {
    from: start_of(wait.from),
    until: start_of(wait.until()),
    ending: match wait.ended_by {
      some(:reply) => :answered
      some(_) => :closed_unanswered
      none => :still_waiting
    },
    minutes: wait.holders.size,
    office_working_minutes: legs.sum(leg => leg.working_minutes),
    customer_working_minutes: @customers.get(wait.customer)
      .map(ticks => { ticks[wait.from..wait.until()].count(tick => tick.is_open) }),
    legs,
    target: @target(wait),
  }
}

// Goes through a wait a minute at a time, and then on for 366 days at its last office.
fn World.target(self, wait: ModelWait) -> PromiseJson? {
  next_minute = (origin + wait.from + 1) * 60_000_000
  entry = try @state.targets.filter(it => it.from.micros < next_minute).last()
  minutes = if wait.is_first { entry.first_reply } else { entry.next_reply }
  by_customer = entry.clock is :customer and @customers.has(wait.customer)

  // The holder of each used minute.
  var used = List<Text>(), due: Int? = none
  for index, holder in wait.holders {
    ticks = if by_customer { @customers[wait.customer][..] } else { @offices[holder][..] }
    if not ticks[wait.from + index].is_open { continue }
    if used.size == minutes { due = wait.from + index }
    used.push(holder)
  }

  var missed_by: Text? = none, most = 0
  if used.size > minutes {
    for (_, office) in wait.legs {
      held = used[..minutes].count(holder => holder == office)
      if held > most { (missed_by, most) = (office, held) }
    }
  } else {
    calendar = if by_customer {
      @state.customers.get(wait.customer)
    } else {
      @state.offices.get(wait.last_office())
    }

    due = look_ahead(calendar else panic("it's stored"), wait.until(), minutes - used.size)
  }

  PromiseJson {
    kind: if wait.is_first { :first_reply } else { :next_reply },
    clock: if by_customer { :customer } else { :office },
    minutes,
    used_minutes: used.size,
    due_at: due.map(minute => start_of(minute)),
    outcome: match wait.ended_by {
      _ if used.size > minutes => :missed
      some(:reply) => :met
      some(_) => :closed
      none => :running
    },
    missed_by,
  }
}

// The waiting list.

// Lives through each story again, without the events from `until` on.
pub fn World.waiting_at(self, until: Int) -> List<WaitingRow> {
  var rows = List<WaitingRow>()
  for number, story in @stories {
    if story.opened >= until { continue }
    life = live(Story { ..story, events: story.events.filter(post => post.minute < until) })
    var wait = copy life.waits.first_where(it => it.ended_by is none) else continue
    wait.holders.truncate(until - wait.from)
    rows.push(WaitingRow {
      request: "{number}",
      customer: story.customer,
      office: wait.last_office(),
      from: start_of(wait.from),
      minutes: wait.holders.size,
      target: @target(wait),
    })
  }

  // The sort is stable, so each of these settles the ties of the next.
  rows.sort_by(row => row.from.micros)
  rows.sort_by(row => row.target?.due_at?.micros else 0)
  rows
}

// The totals.

pub fn World.totals_for(self, office: Str) -> OfficeTotals {
  var totals = OfficeTotals { office }
  for wait in @waits() {
    for index, holder in wait.holders {
      minute = wait.from + index
      if holder == office and @has(minute) {
        @count_minute(edit totals.held, office, wait.customer, minute)
      }

      if holder == office and minute == @until - 1 { totals.still_waiting += 1 }
    }

    if wait.last_office() != office or not @has(wait.until()) { continue }
    if wait.ended_by is some(:closing) { totals.closed_unanswered += 1 }
    if wait.ended_by is some(:reply) {
      totals.responses += 1
      totals.longest_response_minutes = max(totals.longest_response_minutes, wait.holders.size)
      for index, holder in wait.holders {
        @count_minute(edit totals.response_time, holder, wait.customer, wait.from + index)
      }
    }
  }

  totals
}

fn World.count_minute(self, edit tally: Tally, office: Str, customer: Str, minute: Int) {
  tally.minutes += 1
  if @offices[office][minute].is_open {
    tally.working_minutes += 1
  } else {
    tally.closed_minutes += 1
  }

  match @customers.get(customer) {
    some(ticks) => if ticks[minute].is_open { tally.customer_working_minutes += 1 }
    none => tally.customer_unknown_minutes += 1
  }
}

// The closed handoffs.

pub fn World.closed_handoffs(self) -> List<ClosedHandoff> {
  var found = List<ClosedHandoff>()
  for request, life in @lives {
    for handoff in life.handoffs {
      if @has(handoff.minute) and not @offices[handoff.to][handoff.minute].is_open {
        found.push(@describe(request, handoff))
      }
    }
  }

  found.sorted_by(handoff => handoff.at.micros)
}

fn World.describe(self, request: Int, handoff: ModelHandoff) -> ClosedHandoff {
  ModelHandoff { minute, from, to, customer_waiting } = handoff
  calendar = @state.offices.get(to) else panic("every office has a calendar")
  local = on_clock(calendar, minute)
  (date, clock) = (time.date(local), time.time_of_day(local))
  ClosedHandoff {
    request: "{request}",
    at: start_of(minute),
    from,
    to,
    customer_waiting,
    local_time: "{date} {clock.hour.zero_pad(2)}:{clock.minute.zero_pad(2)}",
    weekday: Weekday.all[date.weekday() - 1],
    reason: if calendar.holidays.has(date) { :holiday } else { :outside_hours },
    opens_at: next_opening(calendar, minute).map(it => start_of(it)),
  }
}

// The opening hour.

// When the wait would have been answered if `office` had also opened at `hour`. An office that
// handed it on within the minute that it got it takes no turn.
pub fn answered_with(
  offices: Map<Text, List<Tick>>,
  wait: ModelWait,
  office: Str,
  hour: Int,
) -> Int {
  var minute = wait.from
  for index, (arrived, holder) in wait.legs {
    handed_on = wait.legs.get(index + 1)?.0
    if handed_on == arrived { continue }
    left = handed_on else wait.until()
    (calendar, has_extra) = (offices[holder], holder == office)
    var work = calendar[arrived..left].count(it => it.is_open)
    while minute < left {
      if calendar[minute].is_open or (has_extra and calendar[minute].week_hour == hour) {
        if work == 0 { break }
        work -= 1
      }

      minute += 1
    }
  }

  minute
}

// Each hour that an office could add, by the hour of the week and then by office.
pub fn World.suggestions(self) -> List<Suggestion> {
  answered = @waits().filter(wait => wait.ended_by is some(:reply) and @has(wait.until()))
  var tried = List<Suggestion>()
  for office in office_ids {
    calendar = @state.offices.get(office) else panic("every office has a calendar")
    for hour in hours_to_add(calendar) {
      saved = answered.map(wait => wait.until() - answered_with(@offices, wait, office, hour))
      tried.push(Suggestion {
        office,
        weekday: Weekday.all[hour / 24],
        hours: Shift { opens: hour % 24 * 60, closes: hour % 24 * 60 + 60 },
        minutes_saved: saved.sum(),
        waits_shortened: saved.count(it => it > 0),
      })
    }
  }

  tried.sorted_by(it => (Int(it.weekday), it.hours.opens, it.office[..]))
}

// Each office's most helpful of these hours. The sort is stable, so ties keep their order.
pub fn advice_among(hours: [Suggestion]) -> Advice {
  var by_office = List<Suggestion>()
  for hour in hours.sorted_by(it => -it.minutes_saved) {
    if by_office.all(it => it.office != hour.office) { by_office.push(hour) }
  }

  Advice { best: by_office.first_where(it => it.minutes_saved > 0), by_office }
}

// The targets report.

// The minute that a wait counts in, the office that it counts for, and its target.
pub data Counted { at: Int, office: Text, target: PromiseJson }

pub fn World.counted_waits(self) -> List<Counted> {
  @waits().filter_map(wait => {
    target = try @target(wait)
    match target.outcome {
      :met => Counted { at: origin + wait.until(), office: wait.last_office(), target }
      :missed => Counted { at: (try target.due_at).minute(), office: try target.missed_by, target }
      :closed | :running => none
    }
  })
}

pub fn targets_for(office: Str, counted: [Counted], period: Period) -> OfficeTargets {
  own = counted.filter(it => period.from <= it.at < period.until and it.office == office)
  counts = ReplyKind.all.map(kind => Counts {
    met: own.count(it => it.target.kind == kind and it.target.outcome is :met),
    missed: own.count(it => it.target.kind == kind and it.target.outcome is :missed),
  })

  OfficeTargets { office, first_reply: counts[0], next_reply: counts[1] }
}
