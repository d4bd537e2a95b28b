// Replays an answered wait as if one office had been open for one more hour each week.
//
// Each office needs as many working minutes as it really took, starting from when the replay hands
// it the ticket, and acts in the next one. An office that acted outside its hours would have done
// so again, so no step comes later than it really did.
import ./calendar { Calendar }
import ./capacity { Capacity, gained_count }
import ./instants { Minute }
import ./local_time { WeekHour, minutes_per_day }
import ./split { split_by_office, with_office }
import ./state { State }
import ./timeline { Stretch, Wait }

// An office's turn in the replay: a leg of the wait, with the working minutes that the office took.
pub data Job { office: Str, from: Minute, until: Minute, work: Int }

pub fn Job.office_was_open_throughout(self) -> Bool { @work == @until - @from }

// An office that hands the wait on within the minute that it got it takes no turn, or a wrong
// handoff that was undone at once would hold the replay up until that office opened.
pub fn jobs_in(state: State, wait: Wait) -> List<Job> {
  var jobs = List<Job>()
  for leg in wait.legs {
    if leg.from == leg.until and leg.ended_by is some(:handoff(_)) { continue }
    jobs.push(Job.of(state, leg))
  }

  jobs
}

fn Job.of(state: State, leg: Stretch) -> Job {
  work = split_by_office(state, leg.standing.office, leg.from, leg.until).working_minutes
  Job { office: leg.standing.office, from: leg.from, until: leg.until, work }
}

// A wait is replayed for each hour of the week, and may have lasted for years. So time is cut into
// blocks of four weeks, and once a block has been measured, each replay crosses it in one step.
const block_minutes = 28 * minutes_per_day

// The blocks that have been measured, by office and then by first minute.
pub type Blocks = Map<Text, OfficeBlocks>
type OfficeBlocks = Map<Minute, Capacity>

// Each saved block has what counting its minutes would give.
spec fn fit_calendar(blocks: OfficeBlocks, calendar: Calendar) -> Bool {
  every from, block in blocks { block.is_true_of(calendar, from, from + block_minutes) }
}

pub spec fn fit_state(blocks: Blocks, state: State) -> Bool {
  every office, own in blocks {
    if state.offices.row(office) is some(calendar) { fit_calendar(own, calendar) }
  }
}

spec fn is_open_with(calendar: Calendar, extra: WeekHour?, minute: Int) -> Bool {
  calendar.is_open_at(minute) or (extra is some(hour) and calendar.gains(hour, minute))
}

spec fn count_with(calendar: Calendar, extra: WeekHour?, from: Int, until: Int) -> Int {
  range_list(from, until).count(minute => is_open_with(calendar, extra, minute))
}

proof fn the_extra_hour_adds_its_gain(calendar: Calendar, extra: WeekHour?, from: Int, until: Int) {
  require from <= until
  claim count_with(calendar, extra, from, until)
    == calendar.open_count(from, until)
      + if extra is some(hour) { gained_count(calendar, hour, from, until) } else { 0 }
  decreases until - from

  if from < until {
    the_extra_hour_adds_its_gain(calendar, extra, from, until - 1)
  }
}

// Returns how much sooner the last of a wait's jobs ends if `office` also opens at `hour`.
pub fn minutes_saved(
  state: State,
  edit blocks: Blocks,
  jobs: [Job],
  office: Str,
  hour: WeekHour,
) -> Int {
  proved require fit_state(blocks, state)
  claim fit_state(blocks, state)

  // Opening for longer never keeps a customer waiting longer.
  claim result >= 0

  var lead = 0
  for job in jobs {
    extra: WeekHour? = if job.office == office { hour } else { none }
    if lead == 0 and extra is none { continue }
    edit own = blocks.get_or_insert(job.office, Map())
    start = job.from - lead
    end = with_office(state, job.office, calendar => job.end(calendar, edit own, extra, start))
    lead = job.until - end
  }

  lead
}

// Returns when the job would have ended, had its office been given the ticket at `start`.
fn Job.end(
  self,
  calendar: Calendar,
  edit blocks: OfficeBlocks,
  extra: WeekHour?,
  start: Minute,
) -> Minute {
  require start <= @until and @work >= 0
  proved require fit_calendar(blocks, calendar)
  claim fit_calendar(blocks, calendar)
  claim start <= result <= @until

  // It's the first working minute after the work is done, unless it really ended sooner.
  claim if result < @until {
    count_with(calendar, extra, start, result) == @work and is_open_with(calendar, extra, result)
  } else {
    count_with(calendar, extra, start, @until) <= @work
  }

  var minute = start, work_left = @work
  while minute < @until {
    invariant fit_calendar(blocks, calendar)
    invariant start <= minute <= @until
    invariant 0 <= work_left and work_left == @work - count_with(calendar, extra, start, minute)

    block_end = minute - minute % block_minutes + block_minutes
    if minute % block_minutes == 0 and block_end <= @until {
      block = blocks.get_or_insert_by(minute, () => Capacity.of(calendar, minute, block_end))
      work = block.minutes_with(extra)
      proof the_extra_hour_adds_its_gain(calendar, extra, minute, block_end)
      prove work == count_with(calendar, extra, minute, block_end)
      if work <= work_left {
        work_left -= work
        minute = block_end
        continue
      }
    }

    (is_open, run_minutes) = run_with(calendar, extra, minute)
    minutes = min(run_minutes, min(@until, block_end) - minute)
    if is_open {
      if work_left < minutes { return minute + work_left }
      work_left -= minutes
    }

    minute += minutes
  }

  @until
}

// Returns whether the office would be open at `minute`, and for how many minutes it stays so. The
// extra hour is part of the ordinary week, so it isn't worked on a holiday.
fn run_with(calendar: Calendar, extra: WeekHour?, minute: Minute) -> (Bool, Int) {
  claim result.1 > 0
  claim every later: Minute {
    if minute <= later < minute + result.1 { is_open_with(calendar, extra, later) == result.0 }
  }

  run = calendar.run_at(minute)
  if run.doors is :outside_hours and extra is some(hour) {
    starts_in = hour * 60 - run.starts.minute_of_week()
    if starts_in > 0 { return (false, min(run.minutes, starts_in)) }
    if starts_in > -60 { return (true, min(run.minutes, starts_in + 60)) }
  }

  (run.doors is :open, run.minutes)
}
