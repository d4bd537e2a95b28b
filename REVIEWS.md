# Reviews

## 2027-01-09, of ecc8521
One bug was found. No wrong figure was, and nothing that got 201 was lost.

### Bug: an import with retry keys locks its desk out for a day
**Input.** With README.md's offices, one desk sends `POST /requests` 100,001 times in a day, which takes
about 10 s. For N from 1 to 100,001, each has the header `Idempotency-Key: kN` and this body:

    {"id":"N","customer":"sina","office":"apia","at":"2026-11-19T16:00:00-11:00"}

The same desk then posts a reply to request `1`, under a new key. Events count too, so a history with four
posts to a request gets there at 25,000 requests.

**The right answer** is 201 for each. NOTES.md says "A desk isn't limited in how many requests it posts, or
in how old they are, so that real history can be imported". README.md tells desks to send the key, names no
limit on it, and gives timings for 200,000 requests.

**What it did.** The first 100,000 got 201. The next got 429 `{"error":"too_many","message":"too_many"}`
with `Retry-After: 86391`, and wasn't saved. So did the reply, which left an answered customer waiting. The
desk was still refused after a restart. Another desk could post, and so could this one without a key, but
then a retry isn't safe: a message and a reply at one instant, and then the message again, start a wait
that never happened. The limit is a default of the server library's, and counts as a bug because NOTES.md
rules it out.

### For the owner to decide
README.md or NOTES.md gives the rule behind each of these. Each was tried, and could hurt a user.
1. **An office can be missing from the side-by-side rows,** though the ticket asks for a row for each. This
   is NOTES.md's open question. In README.md's example, `days=thursday&hours=18:00-19:00` gives Pago Pago
   900 minutes. Plan that hour from 2027-06-01, or plan to retire the office in 2030, and its row is gone and
   `best` is null, with no reason given. That reads as "this hour wouldn't help".
2. **Closing and reopening restarts the target.** With a target of 90, a request was closed and reopened
   after 59 working minutes, and answered 61 later. Its outcomes were `closed` and `met`, and no office
   missed, though the customer waited 120 working minutes for a first reply.
3. **A reply that's posted after a closing at the same instant doesn't count.** Both get 201, the wait is
   `closed_unanswered`, and no event can be taken back. Times in whole seconds make such ties likely.
4. **Handing on a closed request changes past totals.** The example's request was closed at its reply, and
   handed off on 2027-01-05. November's `with_customer_minutes` went from 0 to 14,595.
5. **A waiting customer can be left off the waiting list after a mail loop.** At 999 events, a message that
   was posted ahead of an earlier reply got 409. Once the reply came, the request showed as answered, and
   stays so unless the desk posts the message again. From 1,099 events, no message or reply fits at all.
6. **A wait at a retired office never misses a target on the `office` clock.** After 50 days it was still
   `running`, with 0 minutes used. It does head the waiting list, but the targets report won't show it.

### What was tried
- **An independent minute-by-minute model** agreed with the built server on 1,338 random worlds of up to 65
  days: each request's waits and targets, the waiting list, and all four reports under random periods,
  `days` and `hours`. The worlds had offsets up to 23:59, changes of clocks and hours, holidays, retired
  offices, ties and events out of order.
- **Odd input:** about 90 queries, times, ids, calendars and targets, with no panic or 500. A misspelled
  setting, such as `day=monday`, is ignored. The largest calendar fits when it's indented by two spaces, but
  by four it gets 413, from a limit of 256 KiB that README.md doesn't give.
- **Callers:** a stranger, a desk on managers' routes, repeats across a restart, and 16 callers racing for
  one id, one key and a request's last places.
- **The data:** a kill during writes, and a linked folder. It refused to start beside a second server, or
  on a journal that was cut short, altered or missing. With its journal replaced while in use, a write got 503.
- **Size:** 200,000 requests over five years, with legs of up to four weeks. The opening hour took 4.6 s, and
  the other reports 1.2 s or less. Posts took 20 ms at most while 40 reports ran at once, of which 5 got 504.

## 2027-01-09, of b1c7f43
This looked where the review above didn't. The code is the same, so that review's bug is still open. One
small bug was found, and nothing that got 201 was lost.

### Bug: more memory doesn't cure a report's 507, though README.md says that it does
**Input.** With README.md's offices and `STET_MEMORY=16G`, post 200,000 requests whose ids have 36
characters, as a UUID does. Each is opened in Apia at 2026-11-21T21:00:00Z, when both offices are closed, and
then has 7 handoffs a minute apart, to Pago Pago and Apia by turns. Ask for `/reports/closed-handoffs?limit=1`.

**The right answer** is 200, with a `total` of 1,400,000 and one row. README.md says that a report needs room
"for the id of each request in its period", which is about 7 MB of ids here, and that one that gets 507 "needs
a shorter period, or a higher `STET_MEMORY`".

**What it did.** It gave 507 `over_memory`, "this needs more than a request's memory limit of 268435456
bytes", while the whole server had never used 300 MB. It did the same after a restart with `STET_MEMORY=22G`.
So an operator who follows README.md adds memory for nothing. The other reports answered, and so did this one
on a shorter period, or with 1,050,000 handoffs. It also failed on 1.2 million requests that had 1.5 million
closed handoffs among them. It takes a very large history, and gives no wrong figure.

### For the owner to decide
Each of these was tried, and could hurt a user. None breaks a written rule.
1. **A wrong handoff that's undone at once can wipe out the advice.** NOTES.md offers "a handoff back" for a
   wrong event. In README.md's example, hand request `1` to Apia and back to Pago Pago, both at
   2026-11-20T09:44:00-11:00. Apia holds it for 0 minutes, and the totals are unchanged. But Pago Pago's
   Thursday 18:00-19:00 goes from saving 900 minutes to saving 0, and `best` is null. In the ticket's case 5,
   with Monday to Friday and 07:00-19:00, `best` moves to Apia's hour of 120 minutes. Should an office that
   held a request for no time hold up its replay?
2. **One manager's edit can silently undo another's.** Two read Apia's calendar. One added a holiday on
   2026-11-20, and the other an entry in `hours_changes`. Both got 200, the holiday was gone, and with a target
   of 90 the example went from `met` back to `missed` by Apia. A `PUT` ignores `If-Match`, so a careful client
   can't guard against it, and no route shows the earlier calendar.
3. **A period that ends at 23:59:59 loses its last minute.** A reply at 2026-10-31T23:59:30Z wasn't counted
   with `until=2026-10-31T23:59:59Z`, nor in the period from midnight on. README.md says that reports cover
   minutes, but not that a period's seconds are dropped.
4. **Paging through the waiting list can skip a customer.** Four were waiting. After the first page of two,
   the first customer was answered, and `skip=2` then gave the fourth alone. The third was on neither page.
5. **A desk's fast clock shows a miss before it's due.** At 13:44, a wait was `running` and due at 13:45. A
   handoff stamped 13:48 made it `missed` at once, with 93 minutes used when 89 had passed.
6. **Nearly full memory stops the waiting list too,** which has no period to shorten. With a million requests
   in `STET_MEMORY=128M`, it and all four reports got 503, while `/healthz` said "ok". With more memory but
   still too little, reports got 503 or 500 `over_cpu`. README.md only tells of 507.
7. **README.md doesn't say how to take a backup,** and copying the folder of a busy server isn't one. The
   server refused 2 of 6 such copies as damaged. The other 4 had all that was saved before the copy began.

### What was tried
- **Upgrades:** data that was written by builds of 3530fb4, b4c7636 and 0027fed, with requests of 1,000 events
  and a retry key. The events and the three older reports were the same afterwards, the retry counted once,
  and a full request took its late reply. Each old build refused data that had targets, and left it whole.
- **The data:** 20 kills and stops among 190,000 posts to long requests, with retries, and a journal that
  couldn't grow and then could. Every event was there once.
- **At the same time:** reports while a calendar was replaced over and over, each of which matched one
  calendar or the other. Also reports during an import, and 30 callers polling the waiting list.
- **Odd input:** ids with `+`, `@` and dots in paths and queries, odd and reused retry keys, a refused post
  sent again under its key, leap seconds, repeated and misspelled JSON fields, other spellings of a manager's
  route, and badly written token lists.
- **Size:** a million requests at five memory limits, where a restart took under 3 s, and 1,000 offices.
  With 50,000 waits of five years at an office that has no hours, the waiting list took 2.5 s.
