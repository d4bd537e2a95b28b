# Notes

## Open questions
None.

## Rules that must always hold
1. Each minute of a request belongs to exactly one office or to the customer.
2. An office is never charged working time while it is closed.
3. No handoff or acknowledgment resets the customer's wait, or the count of what it has used of its target.
4. An automatic acknowledgment doesn't count as a reply.
5. What a help desk has posted is never lost or rewritten, however full its request is. It counts at the
   time that it happened, however late it was posted.
6. Only a manager changes a calendar or the targets, or reads a report, and a stranger sees nothing.
7. No row of the opening-hour report, even one of 0 minutes, has an hour outside the `days` and `hours`
   that were asked for, an hour that its office's latest hours already cover, or an office that's retired.
8. A request that has 999 events takes no more acknowledgments, and no message from a customer who's
   known to be waiting then.
9. However full a request is, it can still be closed.
10. A wait is missed exactly when it lasts past the minute of its `due_at`.
11. Each miss counts once, for one office, in one period.
12. Every request whose customer is waiting is in the waiting list once, and no other is.
13. An hour saves the same minutes, and shortens the same number of waits, whichever days and hours it's
    chosen from.
14. A reply and a closing that are alone at their instant give the same figures, whichever was posted
    first. If the request only has room for one of them, rule 9 decides which.
15. A handoff that's handed straight back within its minute changes no advice.
16. A manager who sends the tag that they read never overwrites a change that they haven't seen.

## Other rules
### Requests and events
- Any desk may post to, and read, any request. A reply is credited to the office that holds the request,
  whichever desk posts it. The text of a message isn't taken or kept.
- A desk isn't limited in how much it posts, with retry keys or without, or in how old its requests are,
  so that real history can be imported. A post that's refused doesn't use up its key.
- Times are from 2000 on. An event can't be before its request's opening, or over five minutes ahead
  of the server's clock.
- Events are ordered to the microsecond, and a request lists them in the order that they count. If a
  reply's instant has several closings, it goes ahead of the first that no message or reopening has
  followed, even if the request was closed already and it answers nothing.
- A second message from a waiting customer doesn't restart their wait. A reply when nobody is waiting,
  a reopening of an open request, a closing of a closed one and a handoff to the office that already
  holds it are kept, and change nothing.
- A closing ends a wait, which is counted as "closed unanswered" and never as a reply. A reopening, or a
  customer's message on a closed request, starts a new wait.
- The minutes between a closing and a reopening are the customer's. A request that stays closed stops
  gaining minutes, unless it's handed off. It's still closed then, and the minutes from its closing to
  that handoff become the customer's, which changes `with_customer_minutes` for past periods.
- A wrong event can't be taken back. A desk can only add events, such as a handoff back.

### Calendars and targets
- A shift stays within one day, so a night shift is written as two. Shifts may overlap. Changes of
  offset and of hours have to be listed in order. An hour that the clock repeats is worked twice.
  A holiday can't be listed twice.
- A tag goes by what's read alone, so it's still good after a `PUT` that changes nothing, or a change
  that has since been undone exactly. A `PUT` with a body that makes no sense gets 400 whatever its tag,
  and a retry under the same key gets its first answer. Other conditions, such as `If-None-Match`, are ignored.
- An answered wait makes the later ones `next_reply` even if it had no target itself.
- When offices tie for a miss, the one that comes first in the wait's `legs` takes it, even if it was
  closed for that leg, or handed the request on within the minute.

### Lists and reports
- An event from a clock that's a little ahead already counts in the waiting list, unless it's from
  `until` on. An empty `office` there keeps every office's rows.
- A handoff to a closed office is listed even if the customer wasn't waiting. Its `opens_at` is null
  if that office doesn't open within 366 days. Handoffs in the same minute are listed by request id.
- The suggested hour starts on the hour and isn't worked on holidays. Ties go to the earliest hour
  from Monday, and then to the first office by id.
- `days` and `hours` count as given even if they allow the whole week, so offices then get their rows of
  0 minutes too.
