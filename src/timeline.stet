// Cuts a ticket's life into stretches, so that each minute has one owner.
import ./instants { Minute, last_minute }
import ./standing { Standing, life_end, standing_in }
import ./ticket { Action, Ticket }

// The minutes from `from` up to `until`, in which the standing didn't change. There are none if it
// changed twice in a minute. Only a ticket's last stretch has no `ended_by`.
pub data Stretch { from: Minute, until: Minute, standing: Standing, ended_by: Action? }
  where from <= until

// The ticket had this standing in each of its minutes.
pub spec fn Stretch.is_true_of(self, ticket: Ticket) -> Bool {
  every minute in @from..@until { @standing == standing_in(ticket, minute) }
}

pub spec fn has_event(ticket: Ticket, action: Action, minute: Int) -> Bool {
  any event in ticket.events { event.action == action and event.at.minute() == minute }
}

// Whether the event at `index` handed the ticket to `to`, which didn't already hold it.
pub spec fn moves_to(ticket: Ticket, index: Int, to: Text) -> Bool {
  ticket.events.get(index)?.action == some(:handoff(to))
    and Standing.at_opening(ticket).during(ticket.events[..index], last_minute).office != to
}

// So a report can't miss a handoff by skipping the tickets whose lives ended before its period.
pub proof fn moves_are_within_the_life(ticket: Ticket) {
  claim every index in 0..ticket.events.size {
    if ticket.events[index].action is :handoff(to) and moves_to(ticket, index, to) {
      ticket.events[index].at.minute() <= life_end(ticket, last_minute)
    }
  } by {
    if ticket.events[index].action is :handoff(to) and moves_to(ticket, index, to) {
      a_move_is_a_change(ticket, index, to, ticket.events.size)
    }
  }
}

proof fn a_move_is_a_change(ticket: Ticket, index: Int, to: Text, seen: Int) {
  require 0 <= index < seen <= ticket.events.size and moves_to(ticket, index, to)
  claim Standing.at_opening(ticket).last_change(ticket.events[..seen]) is some(changed)
    and ticket.events[index].at.minute() <= changed
  decreases seen

  if seen > index + 1 { a_move_is_a_change(ticket, index, to, seen - 1) }
}

spec fn is_answered(stretch: Stretch) -> Bool {
  stretch.standing.status is :waiting(_) and stretch.ended_by is some(:reply)
}

// How a wait starts, carries on and ends, from one stretch to the next.
spec fn leads_to(first: Stretch, second: Stretch) -> Bool {
  if first.standing.status is :waiting(_) and first.ended_by is not some(:reply | :closing) {
    first.ended_by is not none and second.standing.status == first.standing.status
  } else {
    if second.standing.status is :waiting(since) { since == second.from }
  }
}

// A ticket's life runs up to `now`, unless it's closed.
pub fn stretches(ticket: Ticket, now: Minute) -> List<Stretch> {
  // They run from the opening to the end with no gap and no overlap.
  claim result.size > 0 and result[0].from == ticket.opened_at.minute()
  claim every i in 1..result.size { result[i - 1].until == result[i].from }
  claim result.last() is some(last)
    and last.until == if last.standing.status is :closed { last.from } else { max(last.from, now) }
  claim result.last() is some(last)
    and last.until == life_end(ticket, now)
    and last.standing == standing_in(ticket, last_minute)
    and last.ended_by is none
  claim every minute in ticket.opened_at.minute()..life_end(ticket, now) {
    any stretch in result { stretch.from <= minute < stretch.until }
  }

  claim result.sum(stretch => stretch.until - stretch.from)
    == life_end(ticket, now) - ticket.opened_at.minute()

  // `waits` relies on these to join stretches into waits.
  claim every i in 1..result.size { leads_to(result[i - 1], result[i]) }
  claim result[0].standing == Standing.at_opening(ticket)
  claim every stretch in result {
    if stretch.ended_by is some(action) { has_event(ticket, action, stretch.until) }
  }

  claim result.count(is_answered) == Standing.at_opening(ticket).answers(ticket.events)

  // Each handoff to another office ends a stretch.
  claim every index in 0..ticket.events.size {
    if ticket.events[index].action is :handoff(to) and moves_to(ticket, index, to) {
      any stretch in result {
        stretch.ended_by == some(:handoff(to)) and stretch.until == ticket.events[index].at.minute()
      }
    }
  }

  claim every stretch in result {
    ticket.opened_at.minute() <= stretch.until <= life_end(ticket, now)
  }

  // Each minute is given to whoever held the ticket then.
  claim every stretch in result { stretch.is_true_of(ticket) }

  var done = List<Stretch>(), from = ticket.opened_at.minute()
  var standing = Standing.at_opening(ticket)
  spec start = Standing.at_opening(ticket)
  for seen, event in ticket.events {
    invariant every i in seen..ticket.events.size { from <= ticket.events[i].at.minute() }
    invariant every minute: Int {
      if from <= minute { start.during(ticket.events[..seen], minute) == standing }
    }

    invariant from == (start.last_change(ticket.events[..seen]) else ticket.opened_at.minute())
    invariant done.sum(stretch => stretch.until - stretch.from) == from - ticket.opened_at.minute()

    invariant every minute in ticket.opened_at.minute()..from {
      any stretch in done { stretch.from <= minute < stretch.until }
    }

    invariant done.count(is_answered) == start.answers(ticket.events[..seen])

    invariant every index in 0..seen {
      if ticket.events[index].action is :handoff(to) and moves_to(ticket, index, to) {
        any stretch in done {
          stretch.ended_by == some(:handoff(to))
            and stretch.until == ticket.events[index].at.minute()
        }
      }
    }

    // The events still to come are no earlier than `from`, so they can't change a finished stretch.
    invariant every stretch in done { stretch.until <= from }

    // So each stays right as more of the history is read.
    invariant every stretch in done {
      every minute in stretch.from..stretch.until {
        stretch.standing == start.during(ticket.events[..seen], minute)
      }
    }

    next = standing.after(event)
    if next == standing { continue }
    done.push(Stretch { from, until: event.at.minute(), standing, ended_by: event.action })
    from = event.at.minute()
    standing = next
  }

  until = if standing.status is :closed { from } else { max(from, now) }
  done.push(Stretch { from, until, standing, ended_by: none })
  done
}

pub spec fn waited_in(stretch: Stretch) -> Int {
  if stretch.standing.status is :waiting(_) { stretch.until - stretch.from } else { 0 }
}

pub type Ending = answered | closed_unanswered | still_waiting

// A customer's wait for a reply. Its first leg is with the office that held it as it began, and
// each handoff to another office starts a new one, even if that lasts no minutes.
pub data Wait {
  from: Minute,
  until: Minute,
  ending: Ending,
  legs: List<Stretch>,
  follows_an_answer: Bool,  // whether one of the ticket's earlier waits was answered
}

// The office that held it as it ended, or that still does.
pub fn Wait.last_office(self) -> Str { @legs[@legs.size - 1].standing.office }

// Its legs run in order from its start to its end.
pub spec fn Wait.is_whole(self) -> Bool {
  @legs.size > 0
    and @legs[0].from == @from
    and @legs[@legs.size - 1].until == @until
    and (every i in 1..@legs.size { @legs[i - 1].until == @legs[i].from })
    and (every leg in @legs { @from <= leg.from and leg.until <= @until })
    and every j in 0..@legs.size {
      every i in 0..j { @legs[i].until <= @legs[j].from }
    }
}

// The customer had been waiting since `from` in each of its minutes. The legs make up the whole of
// it, and each is with the office that held the ticket then.
pub spec fn Wait.is_true_of(self, ticket: Ticket) -> Bool {
  (every minute in @from..@until { standing_in(ticket, minute).status == :waiting(@from) })
    and @legs.size > 0
    and @legs[0].from == @from
    and (every i in 1..@legs.size { @legs[i - 1].until == @legs[i].from })
    and @legs.sum(leg => leg.until - leg.from) == @until - @from
    and every leg in @legs { leg.is_true_of(ticket) }
}

pub fn waits(ticket: Ticket, now: Minute) -> List<Wait> {
  // Every minute in which the customer was waiting is in a wait.
  claim every minute in ticket.opened_at.minute()..life_end(ticket, now) {
    if standing_in(ticket, minute).status is :waiting(_) {
      any wait in result { wait.from <= minute < wait.until }
    }
  }

  // No minute is in two, and no other minute is in one.
  claim every i in 1..result.size { result[i - 1].until <= result[i].from }
  claim every wait in result { wait.is_true_of(ticket) }
  claim every wait in result { wait.is_whole() }
  claim result.sum(wait => wait.until - wait.from) == stretches(ticket, now).sum(waited_in)

  // Only a reply answers a wait, and only a closing ends one unanswered.
  claim every wait in result {
    match wait.ending {
      :answered => has_event(ticket, :reply, wait.until)
      :closed_unanswered => has_event(ticket, :closing, wait.until)
      :still_waiting => wait.until == life_end(ticket, now)
        and standing_in(ticket, last_minute).status == :waiting(wait.from)
    }
  }

  // Each reply to a waiting customer answers one wait, even if that took under a minute.
  claim result.count(wait => wait.ending is :answered)
    == Standing.at_opening(ticket).answers(ticket.events)

  // A customer who's waiting has the last wait, at the office that holds the ticket.
  spec latest = standing_in(ticket, last_minute)
  claim if result.last() is some(wait) and wait.ending is :still_waiting {
    wait.legs.last()?.standing == latest and latest.status == :waiting(wait.from)
  } else {
    latest.status is not :waiting(_)
  }

  claim every i in 0..result.size {
    result[i].follows_an_answer == result[..i].any(wait => wait.ending is :answered)
  }

  all = stretches(ticket, now)
  var found = List<Wait>(), legs = List<Stretch>()
  for seen, stretch in all {
    invariant if all.get(seen) is some(next) {
      if next.standing.status is :waiting(since) {
        legs.sum(leg => leg.until - leg.from) == next.from - since
          and (legs.first()?.from else next.from) == since
      } else {
        legs.is_empty()
      }
    }

    // Every minute before this one has been dealt with. The rest so far are in `legs`.
    spec reached = all.get(seen)?.from else life_end(ticket, now)
    spec settled = legs.first()?.from else reached

    invariant seen < all.size or legs.is_empty()
    invariant every minute in ticket.opened_at.minute()..settled {
      if standing_in(ticket, minute).status is :waiting(_) {
        any wait in found { wait.from <= minute < wait.until }
      }
    }

    invariant every minute in settled..reached {
      standing_in(ticket, minute).status == :waiting(settled)
    }

    invariant if found.last() is some(wait) and wait.ending is :still_waiting {
      seen == all.size
        and wait.legs.last()?.standing == latest
        and latest.status == :waiting(wait.from)
    } else {
      seen < all.size or latest.status is not :waiting(_)
    }

    invariant settled <= reached
    invariant every i in 1..legs.size { legs[i - 1].until == legs[i].from }
    invariant every j in 0..legs.size {
      every i in 0..j { legs[i].until <= legs[j].from }
    }

    invariant (legs.last()?.until else reached) == reached
    invariant found.count(wait => wait.ending is :answered) == all[..seen].count(is_answered)
    invariant every wait in found { wait.until <= settled }
    invariant every leg in legs {
      settled <= leg.from and leg.until <= reached and leg.is_true_of(ticket)
    }

    invariant found.sum(wait => wait.until - wait.from) + reached - settled
      == all[..seen].sum(waited_in)

    :waiting(since) = stretch.standing.status else continue
    legs.push(stretch)
    ending: Ending = match stretch.ended_by {
      some(:reply) => :answered
      some(:closing) => :closed_unanswered
      none => :still_waiting
      some(:handoff(_) | :acknowledgment | :customer_message | :reopening) => continue
    }

    found.push(Wait {
      from: since,
      until: stretch.until,
      ending,
      legs: replace(edit legs, []),
      follows_an_answer: found.any(wait => wait.ending is :answered),
    })
  }

  found
}
