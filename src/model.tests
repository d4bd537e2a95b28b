// A slow model of the reports, which looks at one minute at a time. It uses the program's records,
// and none of its rules. worlds.tests makes the random worlds that the two are compared on.
import time
import ./calendar { Calendar }
import ./instants { Instant }
import ./promise { TargetJson }
import ./state { State }
import ./ticket { Action }

// A world's minutes are counted from 2027-02-12 00:00 UTC, a Friday. It lasts long enough for one
// wait to meet the same weekly hour three times.
pub const origin = 30_039_840
pub const world_days = 16
pub const world_minutes = world_days * 1440
pub const now = origin + world_minutes
pub const office_ids: List<Text> = ["apia", "auckland", "pago-pago"]

// What a calendar says of one minute. It has no hour of the week on a holiday.
pub data Tick { is_open: Bool, week_hour: Int? }

// The moment at which UTC shows what the calendar's clock does.
pub fn on_clock(calendar: Calendar, minute: Int) -> Moment {
  moment = Moment.from_seconds((origin + minute) * 60)
  var offset = calendar.utc_offset.minutes
  for change in calendar.offset_changes {
    if change.at.micros <= moment.micros() { offset = change.utc_offset.minutes }
  }

  moment + 1m * offset
}

pub fn tick(calendar: Calendar, minute: Int) -> Tick {
  local = on_clock(calendar, minute)
  (date, clock) = (time.date(local), time.time_of_day(local))
  if calendar.holidays.has(date) { return Tick { is_open: false, week_hour: none } }
  week = calendar.hours_changes.last_where(change => change.from <= date)?.hours else calendar.hours
  shifts = match date.weekday() {
    1 => week.monday
    2 => week.tuesday
    3 => week.wednesday
    4 => week.thursday
    5 => week.friday
    6 => week.saturday
    else => week.sunday
  }

  is_open = shifts.any(shift => shift.opens <= clock.hour * 60 + clock.minute < shift.closes)
  Tick { is_open, week_hour: (date.weekday() - 1) * 24 + clock.hour }
}

pub fn ticks(calendar: Calendar) -> List<Tick> {
  List.filled_by(world_minutes, minute => tick(calendar, minute))
}

// No calendar changes after the world's end, so one that's closed for over a week then stays so.
pub fn next_opening(calendar: Calendar, from: Int) -> Int? {
  for minute in from..world_minutes + 9 * 1440 {
    if tick(calendar, minute).is_open { return minute }
  }

  none
}

// The working minute that comes after `work` others, if that's under 366 days away.
pub fn look_ahead(calendar: Calendar, from: Int, work: Int) -> Int? {
  var worked = 0
  for minute in from..from + 366 * 1440 {
    if not tick(calendar, minute).is_open { continue }
    if worked == work { return minute }
    worked += 1
  }

  none
}

// The hours of the week that an office could add, going by a week that's after all of its changes
// and holidays. There are none if it never opens then.
pub fn hours_to_add(calendar: Calendar) -> Set<Int> {
  week = List.filled_by(7 * 1440, minute => tick(calendar, world_minutes + 2 * 1440 + minute))
  if not week.any(it => it.is_open) { return Set() }
  Set.of(week.filter(it => not it.is_open).filter_map(it => it.week_hour))
}

pub data Post { minute: Int, second: Int, action: Action }

// The events are in the order that they were posted.
pub data Story { customer: Text, office: Text, opened: Int, events: List<Post> }

// `holders` has the office that held it in each of its minutes, and `turns` has each office that it
// went to, with the minute that it arrived.
pub data ModelWait {
  customer: Text,
  from: Int,
  turns: List<(Int, Text)>,
  holders: List<Text> = [],
  ended_by: Action? = none,
  is_first: Bool = true,  // whether no earlier wait was answered
}

pub fn ModelWait.until(self) -> Int { @from + @holders.size }

pub data ModelHandoff { minute: Int, from: Text, to: Text, customer_waiting: Bool }

pub data Life {
  waits: List<ModelWait> = [],
  customer_minutes: List<Int> = [],
  handoffs: List<ModelHandoff> = [],
  is_closed: Bool = false,
}

fn Story.wait_from(self, minute: Int, office: Str) -> ModelWait {
  ModelWait { customer: @customer, from: minute, turns: [(minute, office)] }
}

// A reply that finds its request closed, by a closing at that very instant, counts as if it had
// been posted just before that closing. Other ties go by the order of posting.
fn Story.as_counted(self) -> List<Post> {
  var posts = List<Post>(), closed_by: Int? = none
  for post in @events.sorted_by(it => (it.minute, it.second)) {
    if post.action is :reply
        and closed_by is some(index)
        and posts[index] == Post { ..post, action: :closing } {
      posts.insert(index, post)
      closed_by = index + 1
      continue
    }

    if post.action is :closing and closed_by is none { closed_by = posts.size }
    if post.action is :customer_message | :reopening { closed_by = none }
    posts.push(post)
  }

  posts
}

pub fn live(story: Story) -> Life {
  var life = Life {}, office = story.office, is_closed = false, last_change = story.opened
  var current: ModelWait? = story.wait_from(story.opened, office)
  by_minute = story.as_counted().group_by(post => post.minute)
  for minute in story.opened..world_minutes {
    for Post { action, .. } in by_minute.get(minute) else [] {
      if action is :handoff(to) and to != office {
        customer_waiting = current is not none
        life.handoffs.push(ModelHandoff { minute, from: office, to, customer_waiting })
        office = to
        last_change = minute
        if edit current is some(wait) { wait.turns.push((minute, to)) }
      }

      if action is :reply | :closing and current.take() is some(wait) {
        life.waits.push(ModelWait { ..wait, ended_by: action })
      }

      if action is :closing and not is_closed {
        is_closed = true
        last_change = minute
      }

      if current is none and (action is :customer_message or (action is :reopening and is_closed)) {
        is_closed = false
        current = story.wait_from(minute, office)
      }
    }

    if edit current is some(wait) {
      wait.holders.push(office)
    } else {
      life.customer_minutes.push(minute)
    }
  }

  if current is some(wait) { life.waits.push(wait) }
  if life.waits.find_where(wait => wait.ended_by is some(:reply)) is some(answered) {
    for edit later in life.waits[answered + 1..] { later.is_first = false }
  }

  if is_closed { life.customer_minutes.retain(minute => minute < last_change) }
  Life { ..life, is_closed }
}

// When the wait would have been answered if `office` had also opened at `hour`. An office that
// handed it on within the minute that it got it takes no turn.
pub fn answered_with(
  offices: Map<Text, List<Tick>>,
  wait: ModelWait,
  office: Str,
  hour: Int,
) -> Int {
  var minute = wait.from
  for turn, (arrived, holder) in wait.turns {
    handed_on = wait.turns.get(turn + 1)?.0
    if handed_on == arrived { continue }
    left = handed_on else wait.until()
    (calendar, has_extra) = (offices[holder], holder == office)
    var work = calendar[arrived..left].count(it => it.is_open)
    while minute < left {
      if calendar[minute].is_open or (has_extra and calendar[minute].week_hour == hour) {
        if work == 0 { break }
        work -= 1
      }

      minute += 1
    }
  }

  minute
}

// The same calendars and requests, for the program and for the  The report is about the
// minutes from `from` up to `until`.
pub data World {
  state: State = State {},
  offices: Map<Text, List<Tick>> = Map(),
  customers: Map<Text, List<Tick>> = Map(),
  stories: List<Story> = [],
  lives: List<Life> = [],
  from: Int = 0,
  until: Int = world_minutes,
}

// Goes through a wait a minute at a time, and then on for 366 days at its last office.
pub fn World.target(self, wait: ModelWait) -> TargetJson? {
  next_minute = (origin + wait.from + 1) * 60_000_000
  entry = try @state.targets.filter(it => it.from.micros < next_minute).last()
  minutes = if wait.is_first { entry.first_reply } else { entry.next_reply }
  by_customer = entry.clock is :customer and @customers.has(wait.customer)

  // The holder of each used minute.
  var used = List<Text>(), due: Int? = none
  for index, holder in wait.holders {
    ticks = if by_customer { @customers[wait.customer][..] } else { @offices[holder][..] }
    if not ticks[wait.from + index].is_open { continue }
    if used.size == minutes { due = wait.from + index }
    used.push(holder)
  }

  var missed_by: Text? = none, most = 0
  if used.size > minutes {
    for (_, office) in wait.turns {
      held = used[..minutes].count(holder => holder == office)
      if held > most { (missed_by, most) = (office, held) }
    }
  } else {
    last_office = wait.turns[wait.turns.size - 1].1
    calendar = if by_customer {
      @state.customers.get(wait.customer)
    } else {
      @state.offices.get(last_office)
    }

    due = look_ahead(calendar else panic("it's stored"), wait.until(), minutes - used.size)
  }

  TargetJson {
    kind: if wait.is_first { :first_reply } else { :next_reply },
    clock: if by_customer { :customer } else { :office },
    minutes,
    used_minutes: used.size,
    due_at: due.map(minute => Instant.start_of(origin + minute)),
    outcome: match wait.ended_by {
      _ if used.size > minutes => :missed
      some(:reply) => :met
      some(_) => :closed
      none => :running
    },
    missed_by,
  }
}
