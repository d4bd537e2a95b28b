# Notes

## Open questions
None.

## Rules that must always hold
1. Each minute of a request belongs to exactly one office or to the customer.
2. An office is never charged working time while it is closed.
3. A handoff never resets the customer's wait.
4. An automatic acknowledgment doesn't count as a reply.
5. What a help desk has posted is never lost or rewritten, and counts at the time that it happened,
   however late it was posted.
6. Only a manager changes a calendar or the targets, or reads a report, and a stranger sees nothing.
7. The report never advises an hour that the office's latest hours already cover, or an office that has
   none.
8. A request that has 999 events takes no more acknowledgments, and no message from a customer who's
   known to be waiting then.
9. However full a request is, it can still be closed, and nothing that it has taken is lost.
10. A wait is missed exactly when it lasts past the minute of its `due_at`, and no handoff or
    acknowledgment restarts its count.
11. Each miss counts once, for one office, in one period.
12. Every request whose customer is waiting is in the waiting list once, and no other is.
13. No hour outside the days and hours that were asked for is suggested.
14. An hour saves the same minutes, and shortens the same number of waits, whichever days and hours it's
    chosen from.
15. A reply and a closing that are alone at their instant give the same figures, whichever was posted
    first. If the request only has room for one of them, rule 9 decides which.
16. A handoff that's handed straight back within its minute changes no advice.
17. A manager who sends the tag that they read never overwrites a change that they haven't seen.

## Other rules
- Time is counted in whole minutes. An event takes effect from the start of the minute that it's in.
- Events are ordered by their times, to the microsecond, and those at the same instant by when they
  were posted, apart from a reply that goes ahead of a closing. A request lists its events in that order.
  If its instant has several closings, the reply goes ahead of the first that no message or reopening
  has followed, even if the request was closed already and it answers nothing.
- A reply is credited to the office that holds the request, whichever desk posts it. Any desk may post
  to, and read, any request. The text of a message isn't taken or kept.
- A second message from a waiting customer doesn't restart their wait. A reply when nobody is waiting,
  a reopening of an open request, a closing of a closed one and a handoff to the office that already
  holds it are kept, and change nothing.
- A closing ends a wait, which is counted as "closed unanswered" and never as a reply. A reopening, or a
  customer's message on a closed request, starts a new wait.
- The minutes between a closing and a reopening are the customer's. A request that stays closed stops
  gaining minutes, unless it's handed off. It's still closed then, and all of the minutes since its
  closing become the customer's, which changes `with_customer_minutes` for past periods.
- A wrong event can't be taken back. A desk can only add events, such as a handoff back.
- A desk isn't limited in how much it posts, with retry keys or without, or in how old its requests are,
  so that real history can be imported. Each key is safe to retry for its day. README.md has the sizes at
  which reports get slow, and what happens when memory is full.
- A customer's own hours are a calendar like an office's, which a manager supplies. A customer who has
  none can still write in, and their working minutes are reported as unknown.
- A handoff to a closed office is listed even if the customer wasn't waiting. Its `opens_at` is null
  if that office doesn't open within 366 days. Handoffs in the same minute are listed by request id.
- The hour that helps most is the one extra weekly hour, at one office, that would have brought replies
  forward by the most minutes in all, had each office needed the same working time.
- The suggested hour starts on the hour and isn't worked on holidays. Ties go to the earliest hour
  from Monday, and then to the first office by id. If no allowed hour would have helped, `best` is null.
- `days` and `hours` count as given even if they allow the whole week, so offices then get their rows of
  0 minutes too.
- Rule 7 holds with `days` or `hours` too. A retired office has no row, nor has one whose latest hours cover
  every allowed hour, and even a row of 0 minutes names an hour that isn't covered.
- A target's `from` takes effect from the start of the minute that it's in, as an event does.
- Only a reply to a waiting customer makes later waits `next_reply`, and it does so even if the wait
  that it answered had no target.
- When offices tie for a miss, the one that comes first in the wait's `legs` takes it, even if it was
  closed for that leg, or handed the request on within the minute.
- An event from a clock that's a little ahead already counts in the waiting list, unless it's from
  `until` on. An empty `office` there keeps every office's rows.
- Times are from 2000 on. An event can't be before its request's opening, or over five minutes ahead
  of the server's clock.
- A shift stays within one day, so a night shift is written as two. Shifts may overlap. Changes of
  offset and of hours have to be listed in order. An hour that the clock repeats is worked twice.
  A holiday can't be listed twice.
- A tag goes by what's read alone. So a `PUT` that changes nothing leaves it good, and so does a change
  that has since been undone exactly. A `PUT` with a body that makes no sense gets 400 whatever its tag, and
  other conditions, such as `If-None-Match`, are ignored.
- An id is 1 to 100 ASCII letters, digits or `-_.@+`, and doesn't start with a dot. Case matters.
- Offices, customers' calendars and requests are never removed. To retire an office, end its hours.
- There may be 1,000 offices. A calendar may have 8 shifts a day, 200 changes of offset, 100 changes of
  hours and 2,000 holidays. A page of handoffs, or of the waiting list, has 100 unless `limit` asks for
  up to 1,000.
