// Points in time. An event keeps its exact time, which puts it in order, but time is counted in
// whole minutes.
import time

// Times run from 2000 through 9998. That refuses the zero that a desk sends for an unset time, and
// leaves every time a local date.
pub const first_minute = 15_778_080
pub const last_minute = 4_222_846_079

const micros_per_minute = 60_000_000

// A minute, counted from the start of 1970 in UTC.
pub type Minute = Int where first_minute <= it <= last_minute

type Micros = Int
  where first_minute * micros_per_minute <= it < (last_minute + 1) * micros_per_minute

// An exact time, written as in RFC 3339. It's read with any offset, and written in UTC.
pub data Instant { micros: Micros }

pub fn Instant.of(moment: Moment) -> Instant? { Instant { micros: try Micros.of(moment.micros()) } }

pub fn Instant.start_of(minute: Minute) -> Instant {
  Instant { micros: minute * micros_per_minute }
}

// The minute that this falls in.
pub fn Instant.minute(self) -> Minute {
  claim result * 60_000_000 <= @micros < (result + 1) * 60_000_000

  @micros / micros_per_minute
}

pub fn Instant.moment(self) -> Moment {
  Moment.checked_from_micros(@micros) else panic("every Instant is in a Moment's range")
}

pub Instant is Shown {
  fn text(self) -> Text { "{time.Timestamp.of(@moment())}" }
}

pub Instant is FromText {
  misfit = "must be a time with its offset, such as 2027-03-01T09:00:00+13:00, in 2000 to 9998"

  fn read(text: Str) -> Instant? { Instant.of(try time.parse(text)) }
}

pub fn current_minute() -> Minute {
  (Instant.of(Clock.now()) else panic("this machine's clock is in the years 2000 to 9998")).minute()
}
