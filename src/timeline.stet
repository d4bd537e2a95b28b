// Cuts a ticket's life into stretches, so that each minute has one owner.
import ./instants { Minute }
import ./standing { Standing }
import ./ticket { Action, Ticket }

// The minutes from `from` up to `until`, in which the standing didn't change. There are none if it
// changed twice in a minute. Only a ticket's last stretch has no `ended_by`.
pub data Stretch { from: Minute, until: Minute, standing: Standing, ended_by: Action? }
  where from <= until

// How a wait starts, carries on and ends, from one stretch to the next.
spec fn leads_to(first: Stretch, second: Stretch) -> Bool {
  if first.standing.status is :waiting(_) and first.ended_by is not some(:reply | :closing) {
    first.ended_by is not none and second.standing.status == first.standing.status
  } else {
    if second.standing.status is :waiting(since) { since == second.from }
  }
}

// A ticket's life runs up to `now`, unless it's closed.
pub fn stretches(ticket: Ticket, now: Minute) -> List<Stretch> {
  // They run from the opening to the end with no gap and no overlap.
  claim result.size > 0 and result[0].from == ticket.opened_at.minute()
  claim every i in 1..result.size { result[i - 1].until == result[i].from }
  claim result.last() is some(last)
    and last.until == if last.standing.status is :closed { last.from } else { max(last.from, now) }

  // `waits` relies on these to join stretches into waits.
  claim every i in 1..result.size { leads_to(result[i - 1], result[i]) }
  claim result[0].standing == Standing.at_opening(ticket)
  claim every stretch in result {
    if stretch.ended_by is some(action) {
      any event in ticket.events {
        event.action == action and event.at.minute() == stretch.until
      }
    }
  }

  // Each minute is given to whoever held the ticket then.
  claim every stretch in result {
    every minute in stretch.from..stretch.until {
      stretch.standing == Standing.at_opening(ticket).during(ticket.events, minute)
    }
  }

  var done = List<Stretch>(), from = ticket.opened_at.minute()
  var standing = Standing.at_opening(ticket)
  spec start = Standing.at_opening(ticket)
  for seen, event in ticket.events {
    invariant every i in seen..ticket.events.size { from <= ticket.events[i].at.minute() }
    invariant every minute: Int {
      if from <= minute { start.during(ticket.events[..seen], minute) == standing }
    }

    // The events still to come are no earlier than `from`, so they can't change a finished stretch.
    invariant every stretch in done { stretch.until <= from }

    // So each stays right as more of the history is read.
    invariant every stretch in done {
      every minute in stretch.from..stretch.until {
        stretch.standing == start.during(ticket.events[..seen], minute)
      }
    }

    next = standing.after(event)
    if next == standing { continue }
    done.push(Stretch { from, until: event.at.minute(), standing, ended_by: event.action })
    from = event.at.minute()
    standing = next
  }

  until = if standing.status is :closed { from } else { max(from, now) }
  done.push(Stretch { from, until, standing, ended_by: none })
  done
}

pub type Ending = answered | closed_unanswered | still_waiting

// A customer's wait for a reply. It has a leg for each turn that an office held it.
pub data Wait { from: Minute, until: Minute, ending: Ending, legs: List<Stretch> }

pub fn waits(ticket: Ticket, now: Minute) -> List<Wait> {
  // The offices' legs make up the whole wait, and the clock runs from the first of them.
  claim every wait in result { wait.legs.size > 0 and wait.legs[0].from == wait.from }
  claim every wait in result {
    wait.legs.sum(leg => leg.until - leg.from) == wait.until - wait.from
  }

  // Only a reply answers a wait.
  claim every wait in result {
    if wait.ending is :answered {
      any event in ticket.events { event.action is :reply and event.at.minute() == wait.until }
    }
  }

  all = stretches(ticket, now)
  var found = List<Wait>(), legs = List<Stretch>()
  for seen, stretch in all {
    invariant if all.get(seen) is some(next) {
      if next.standing.status is :waiting(since) {
        legs.sum(leg => leg.until - leg.from) == next.from - since
          and (legs.first()?.from else next.from) == since
      } else {
        legs.is_empty()
      }
    }

    :waiting(since) = stretch.standing.status else continue
    legs.push(stretch)
    ending: Ending = match stretch.ended_by {
      some(:reply) => :answered
      some(:closing) => :closed_unanswered
      none => :still_waiting
      some(:handoff(_) | :acknowledgment | :customer_message | :reopening) => continue
    }

    found.push(Wait { from: since, until: stretch.until, ending, legs: replace(edit legs, []) })
  }

  found
}
