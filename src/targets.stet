// The reply times that customers are promised.
import json { Json }
import ./instants { Instant }

// Whose working minutes a wait uses: those of the office that holds it, or the customer's own.
pub type TargetClock = office | customer

pub type TargetMinutes = Int where 1 <= it <= 100_000

pub data Target is Json {
  from: Instant,
  clock: TargetClock,
  first_reply: TargetMinutes,
  next_reply: TargetMinutes,
}

pub type Targets = List<Target>
  where it.size <= 100, "must have at most 100 entries",
    every i in 1..it.size { it[i - 1].from.minute() < it[i].from.minute() }, "must be in order"
