// A slow model of the reports, which looks at one minute at a time, and random worlds to try them
// on. It uses the program's records, and none of its rules.
import random
import time
import ./calendar { Calendar, HoursChange, OffsetChange }
import ./instants { Instant }
import ./local_time { Shift, UtcOffset, Week }
import ./ticket { Action }

// A world lasts four days, and its minutes are counted from 2027-02-19 00:00 UTC, a Friday.
pub const origin = 30_049_920
pub const world_minutes = 4 * 1440
pub const office_ids: List<Text> = ["apia", "auckland", "pago-pago"]

// What a calendar says of one minute. It has no hour of the week on a holiday.
pub data Tick { is_open: Bool, week_hour: Int? }

fn tick(calendar: Calendar, minute: Int) -> Tick {
  now = Moment.from_seconds((origin + minute) * 60)
  var offset = calendar.utc_offset.minutes
  for change in calendar.offset_changes {
    if change.at.micros <= now.micros() { offset = change.utc_offset.minutes }
  }

  local = now + 1m * offset
  (date, clock) = (time.date(local), time.time_of_day(local))
  if calendar.holidays.has(date) { return Tick { is_open: false, week_hour: none } }
  week = calendar.hours_changes.last_where(change => change.from <= date)?.hours else calendar.hours
  shifts = match date.weekday() {
    1 => week.monday
    2 => week.tuesday
    3 => week.wednesday
    4 => week.thursday
    5 => week.friday
    6 => week.saturday
    else => week.sunday
  }

  is_open = shifts.any(shift => shift.opens <= clock.hour * 60 + clock.minute < shift.closes)
  Tick { is_open, week_hour: (date.weekday() - 1) * 24 + clock.hour }
}

pub fn ticks(calendar: Calendar) -> List<Tick> {
  List.filled_by(world_minutes, minute => tick(calendar, minute))
}

// The events are in the order that they were posted.
pub data Story { office: Text, opened: Int, events: List<(Int, Action)> }

// `holders` has the office that held it in each of its minutes, and `turns` has each office that it
// went to, with the minute that it arrived.
pub data ModelWait {
  from: Int,
  turns: List<(Int, Text)>,
  holders: List<Text> = [],
  ended_by: Action? = none,
}

pub fn ModelWait.until(self) -> Int { @from + @holders.size }

pub data Life {
  waits: List<ModelWait> = [],
  customer_minutes: List<Int> = [],
  handoffs: List<(Int, Text)> = [],
}

pub fn live(story: Story) -> Life {
  var life = Life {}, office = story.office, is_closed = false, last_change = story.opened
  var current: ModelWait? = ModelWait { from: story.opened, turns: [(story.opened, office)] }
  for minute in story.opened..world_minutes {
    for (at, action) in story.events {
      if at != minute { continue }
      if action is :handoff(to) and to != office {
        office = to
        last_change = minute
        life.handoffs.push((minute, to))
        if edit current is some(wait) { wait.turns.push((minute, to)) }
      }

      if action is :reply | :closing and current.take() is some(wait) {
        life.waits.push(ModelWait { ..wait, ended_by: action })
      }

      if action is :closing and not is_closed {
        is_closed = true
        last_change = minute
      }

      if current is none and (action is :customer_message or (action is :reopening and is_closed)) {
        is_closed = false
        current = ModelWait { from: minute, turns: [(minute, office)] }
      }
    }

    if edit current is some(wait) {
      wait.holders.push(office)
    } else {
      life.customer_minutes.push(minute)
    }
  }

  if current is some(wait) { life.waits.push(wait) }
  if is_closed { life.customer_minutes.retain(minute => minute < last_change) }
  life
}

// When the wait would have been answered if `office` had also opened at `hour`.
pub fn answered_with(
  offices: Map<Text, List<Tick>>,
  wait: ModelWait,
  office: Str,
  hour: Int,
) -> Int {
  var minute = wait.from
  for turn, (arrived, holder) in wait.turns {
    left = wait.turns.get(turn + 1)?.0 else wait.until()
    (calendar, has_extra) = (offices[holder], holder == office)
    var work = calendar[arrived..left].count(it => it.is_open)
    while minute < left {
      if calendar[minute].is_open or (has_extra and calendar[minute].week_hour == hour) {
        if work == 0 { break }
        work -= 1
      }

      minute += 1
    }
  }

  minute
}

// Most times are on a coarse grid, so that they often meet each other and the ends of shifts.
pub fn random_minute(edit rng: random.Rng, below: Int) -> Int {
  minute = rng.below(below)
  if rng.below(4) == 0 { minute } else { minute / 180 * 180 }
}

fn random_shifts(edit rng: random.Rng) -> List<Shift> {
  List.filled_by(rng.below(3), _ => {
    opens = random_minute(edit rng, 1440)
    Shift { opens, closes: 1440 - random_minute(edit rng, 1440 - opens) }
  })
}

fn random_week(edit rng: random.Rng) -> Week {
  Week {
    monday: random_shifts(edit rng),
    tuesday: random_shifts(edit rng),
    thursday: random_shifts(edit rng),
    friday: random_shifts(edit rng),
    saturday: random_shifts(edit rng),
    sunday: random_shifts(edit rng),
  }
}

fn random_offset(edit rng: random.Rng) -> UtcOffset {
  UtcOffset { minutes: [-660, -570, 0, 720, 765, 780, 840][rng.below(7)] }
}

fn random_date(edit rng: random.Rng) -> time.Date {
  time.Date.from_day_number(origin / 1440 + rng.below(5))
}

pub fn random_calendar(edit rng: random.Rng) -> Calendar {
  Calendar {
    utc_offset: random_offset(edit rng),
    offset_changes: List.filled_by(rng.below(3), index => OffsetChange {
      at: Instant.start_of(origin + index * 2880 + random_minute(edit rng, 2880)),
      utc_offset: random_offset(edit rng),
    }),
    hours: random_week(edit rng),
    hours_changes: List.filled_by(rng.below(2), _ => {
      HoursChange { from: random_date(edit rng), hours: random_week(edit rng) }
    }),
    holidays: Set.of(List.filled_by(rng.below(2), _ => random_date(edit rng))),
  }
}

pub fn random_story(edit rng: random.Rng) -> Story {
  opened = random_minute(edit rng, 1440)
  events = List.filled_by(rng.below(12), _ => {
    action: Action = match rng.below(10) {
      0 | 1 => :customer_message
      2 | 3 => :reply
      4 => :acknowledgment
      5 => :closing
      6 => :reopening
      else => :handoff(office_ids[rng.below(3)])
    }

    (opened + random_minute(edit rng, world_minutes - opened), action)
  })

  Story { office: office_ids[rng.below(3)], opened, events }
}
