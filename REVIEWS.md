# Reviews

## 2027-01-09, of ecc8521
One bug was found. No wrong figure was, and nothing that got 201 was lost.

### Bug: an import with retry keys locks its desk out for a day
**Input.** With README.md's offices, one desk sends `POST /requests` 100,001 times in a day, which takes
about 10 s. For N from 1 to 100,001, each has the header `Idempotency-Key: kN` and this body:

    {"id":"N","customer":"sina","office":"apia","at":"2026-11-19T16:00:00-11:00"}

The same desk then posts a reply to request `1`, under a new key. Events count too, so a history with four
posts to a request gets there at 25,000 requests.

**The right answer** is 201 for each. NOTES.md says "A desk isn't limited in how many requests it posts, or
in how old they are, so that real history can be imported". README.md tells desks to send the key, names no
limit on it, and gives timings for 200,000 requests.

**What it did.** The first 100,000 got 201. The next got 429 `{"error":"too_many","message":"too_many"}`
with `Retry-After: 86391`, and wasn't saved. So did the reply, which left an answered customer waiting. The
desk was still refused after a restart. Another desk could post, and so could this one without a key, but
then a retry isn't safe: a message and a reply at one instant, and then the message again, start a wait
that never happened. The limit is a default of the server library's, and counts as a bug because NOTES.md
rules it out.

### For the owner to decide
README.md or NOTES.md gives the rule behind each of these. Each was tried, and could hurt a user.
1. **An office can be missing from the side-by-side rows,** though the ticket asks for a row for each. This
   is NOTES.md's open question. In README.md's example, `days=thursday&hours=18:00-19:00` gives Pago Pago
   900 minutes. Plan that hour from 2027-06-01, or plan to retire the office in 2030, and its row is gone and
   `best` is null, with no reason given. That reads as "this hour wouldn't help".
2. **Closing and reopening restarts the target.** With a target of 90, a request was closed and reopened
   after 59 working minutes, and answered 61 later. Its outcomes were `closed` and `met`, and no office
   missed, though the customer waited 120 working minutes for a first reply.
3. **A reply that's posted after a closing at the same instant doesn't count.** Both get 201, the wait is
   `closed_unanswered`, and no event can be taken back. Times in whole seconds make such ties likely.
4. **Handing on a closed request changes past totals.** The example's request was closed at its reply, and
   handed off on 2027-01-05. November's `with_customer_minutes` went from 0 to 14,595.
5. **A waiting customer can be left off the waiting list after a mail loop.** At 999 events, a message that
   was posted ahead of an earlier reply got 409. Once the reply came, the request showed as answered, and
   stays so unless the desk posts the message again. From 1,099 events, no message or reply fits at all.
6. **A wait at a retired office never misses a target on the `office` clock.** After 50 days it was still
   `running`, with 0 minutes used. It does head the waiting list, but the targets report won't show it.

### What was tried
- **An independent minute-by-minute model** agreed with the built server on 1,338 random worlds of up to 65
  days: each request's waits and targets, the waiting list, and all four reports under random periods,
  `days` and `hours`. The worlds had offsets up to 23:59, changes of clocks and hours, holidays, retired
  offices, ties and events out of order.
- **Odd input:** about 90 queries, times, ids, calendars and targets, with no panic or 500. A misspelled
  setting, such as `day=monday`, is ignored. The largest calendar fits when it's indented by two spaces, but
  by four it gets 413, from a limit of 256 KiB that README.md doesn't give.
- **Callers:** a stranger, a desk on managers' routes, repeats across a restart, and 16 callers racing for
  one id, one key and a request's last places.
- **The data:** a kill during writes, and a linked folder. It refused to start beside a second server, or
  on a journal that was cut short, altered or missing. With its journal replaced while in use, a write got 503.
- **Size:** 200,000 requests over five years, with legs of up to four weeks. The opening hour took 4.6 s, and
  the other reports 1.2 s or less. Posts took 20 ms at most while 40 reports ran at once, of which 5 got 504.
