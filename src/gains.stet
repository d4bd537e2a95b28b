// Measures what each extra weekly hour would have saved at each office. src/opening_hour.stet
// chooses among them.
import ./capacity { Capacity }
import ./instants { Minute }
import ./local_time { WeekHour, hours_per_week }
import ./period { Period }
import ./replay { Blocks, Job }
import ./split { with_office }
import ./state { State }
import ./timeline { Wait }

pub data Gain { minutes_saved: Int = 0, waits_shortened: Int = 0 }

// One office's gain from each hour of the week.
pub type WeekGains = [Gain; hours_per_week]

pub const no_gains: WeekGains = [Gain {}; hours_per_week]

// An office that isn't here has `no_gains`.
pub type GainsByOffice = Map<Text, WeekGains>

// This goes by the waits that were answered in the period. For the others, nobody knows how much
// work a reply would have taken.
pub fn measure_gains(state: State, period: Period, now: Minute) -> GainsByOffice {
  var gains = GainsByOffice()
  period.each_ticket(state, ticket => {
    for wait in timeline.waits(ticket, now) {
      if wait.ending is :answered and period.has(wait.until) { add_gains(edit gains, state, wait) }
    }
  })

  gains
}

fn add_gains(edit gains: GainsByOffice, state: State, wait: Wait) {
  jobs = replay.jobs_in(state, wait)
  var blocks = Blocks()
  for office, candidates in candidates_by_office(state, jobs) {
    edit week_gains = gains.get_or_insert_by(office, () => no_gains)
    for hour in candidates {
      saved = replay.minutes_saved(state, edit blocks, jobs, office, hour)
      week_gains[hour].minutes_saved += saved
      if saved > 0 { week_gains[hour].waits_shortened += 1 }
    }
  }
}

// An hour can only shorten a wait if, at that hour, the ticket lay in an office that was closed.
fn candidates_by_office(state: State, jobs: [Job]) -> Map<Text, Set<WeekHour>> {
  var found = Map<Text, Set<WeekHour>>()
  for job in jobs {
    if job.office_was_open_throughout() { continue }
    edit candidates = found.get_or_insert(job.office, Set())
    capacity =
      with_office(state, job.office, calendar => Capacity.of(calendar, job.from, job.until))
    for hour, minutes in capacity.gained {
      if minutes > 0 { candidates.add(hour) }
    }
  }

  found
}
