# Waiting Across the Date Line

This HTTP service measures how long customers wait for support when their requests pass between
offices whose calendars are a day apart. Help desks post what happens to each request, and managers
supply working hours and reply targets. The service splits every wait by which office held the request
and whether that office was open.

Managers can then see each office's response times, the targets that it met and missed, the handoffs
that landed in a closed office, and the extra opening hour that would help most. Help desks can see who
is waiting, and when each reply is due.

On a first reading, you can stop at [Reference](#reference).

## Running it
Build the server, and start it with a token for each help desk and each manager.

```sh
stet build
DESK_TOKENS=apia-desk:[REDACTED] \
MANAGER_TOKENS=mele:[REDACTED] tmp/main
```

Each of those settings is a comma-separated list of `name:token`. The server listens on 127.0.0.1:8080
and keeps its data in the folder data/, unless you set `HOST`, `PORT` or `DATA`.

**To take a backup, stop the server and copy its folder.** A copy of a busy server's folder may not open.
Take one before you [upgrade](#upgrading).

## An example
Sina writes from Pago Pago on Thursday afternoon, which is Friday in Apia. Apia hands her request on
after Pago Pago has closed, and Pago Pago answers on its Friday morning. Run this in a second terminal.

```sh
manager() { route=$1; shift; curl -s "127.0.0.1:8080$route" -H 'Authorization: Bearer [REDACTED]' "$@"; echo; }
desk() { route=$1; shift; curl -s "127.0.0.1:8080$route" -H 'Authorization: Bearer [REDACTED]' "$@"; echo; }

day='["09:00-17:00"]'
week='{"monday":'$day',"tuesday":'$day',"wednesday":'$day',"thursday":'$day',"friday":'$day'}'
manager /offices/apia -X PUT --json '{"utc_offset":"+13:00","hours":'$week'}'
manager /offices/pago-pago -X PUT --json '{"utc_offset":"-11:00","hours":'$week'}'
manager /customers/sina -X PUT --json '{"utc_offset":"-11:00","hours":'$week'}'
manager /targets -X PUT --json '{"targets":[{"from":"2026-11-01T00:00:00Z","clock":"office","first_reply":90,"next_reply":240}]}'

desk /requests --json '{"id":"1","customer":"sina","office":"apia","at":"2026-11-19T16:00:00-11:00"}'
desk /requests/1/events --json '{"kind":"acknowledgment","at":"2026-11-20T16:00:05+13:00"}'
desk /requests/1/events --json '{"kind":"handoff","to":"pago-pago","at":"2026-11-20T17:30:00+13:00"}'
desk /requests/1/events --json '{"kind":"reply","at":"2026-11-20T09:45:00-11:00"}'

desk /requests/1
manager /reports/totals
manager /reports/targets
manager /reports/closed-handoffs
manager /reports/opening-hour
```

The request shows one *wait* of 1,065 minutes, with a *leg* at each office. Apia was open for 60 minutes
of its leg, and Pago Pago for 45. That makes 105 working minutes against a target of 90, and the miss is
Apia's, since it used most of the 90. The handoff reached Pago Pago at 17:30 on Thursday, when it was
closed. Had it also opened from 18:00 to 19:00 on Thursdays, Sina would have waited 900 minutes less.

## The API
Callers send `Authorization: Bearer TOKEN`, and a manager may also do all that a desk may. Times are in
RFC 3339, with any offset. In a query, write an offset's `+` as `%2B`. An error has the form
`{"error":"unknown_office","message":"…"}`.

| Route | For | What it does |
|-|-|-|
| `PUT /offices/:id`, `PUT /customers/:id` | managers | Sets a whole [calendar](#calendars) |
| `GET /offices`, `GET /offices/:id`, `GET /customers/:id` | desks | Lists the offices, or shows a calendar |
| `PUT /targets` | managers | Replaces the whole list of [reply targets](#targets) |
| `GET /targets` | desks | Shows that list, which starts empty |
| `POST /requests` | desks | Opens a request with the customer's first message |
| `POST /requests/:id/events` | desks | Records an [event](#events) |
| `GET /requests/:id` | desks | Shows its waits with their legs and targets, the customer's time and the events |
| `GET /waiting` | desks | Lists [who is waiting](#the-waiting-list), in the order that their replies are due |
| `GET /reports/totals` | managers | Gives the [response totals](#the-totals-and-the-targets-report) by office |
| `GET /reports/targets` | managers | Counts the targets that each office met and missed |
| `GET /reports/closed-handoffs` | managers | Lists the handoffs to a closed office, oldest first, in pages by `skip` and `limit` |
| `GET /reports/opening-hour` | managers | Finds the [extra weekly hour](#the-opening-hour) that would help most |
| `GET /healthz` | anyone | Says that the server is up |

An event's `kind` is `customer_message`, `reply`, `acknowledgment` (an automatic one), `handoff`,
`closing` or `reopening`. Once a request is opened, its events may be posted late and in any order. Send
an `Idempotency-Key` header to make a retry safe for a day.

Each report takes an optional `from` and `until`, and covers the minutes from the first up to the second.
**A period's seconds are dropped,** so an `until` of 23:59:59 loses that minute. End a day at midnight instead.

Every figure comes from the calendars and targets as they now stand, so editing them corrects the past
too. **To change them from a date on, add an entry** to a calendar's `hours_changes`, or to the targets.

## What's proved, and what's only tested
`stet prove --thorough` checks the proofs, which hold for every calendar, history and period. They take
Stet's libraries at their word, including the store and the dates, and they don't rule out that a call
panics or runs out of time. The numbers are those of the rules in NOTES.md.

### Proved
1. **Each minute has one owner.** In a request's view and in the totals' `held` and
   `with_customer_minutes`, each minute is counted once, for the office that held the waiting request or
   else for the customer.
2. **A closed office isn't charged.** The working minutes of a leg, and those in `held`, are exactly the
   ones in which that office was open. A request's view counts the customer's in the same way. Each
   listed handoff went to an office that stayed closed until its `opens_at`, and the search behind that
   report misses no handoff to a closed office.
3. **A handoff doesn't reset a wait,** and neither does an acknowledgment. A customer who has written
   is waiting until a reply or a closing, and no longer.
4. **An acknowledgment isn't a reply.** In a request's view, only a reply answers a wait, and each reply
   to a waiting customer answers one.
5. **What was posted stays.** No route removes or rewrites a request or an event, and each event is put
   at its place in time. Converting an earlier release's request keeps all of its events, but the order
   that it gives them is only tested.
6. **Only a manager changes a calendar or the targets, or reads a report.** Every route but `/healthz`
   needs a listed token, and only one from `MANAGER_TOKENS` makes a manager.
7. **A suggested hour could be added.** It's within the `days` and `hours` that were asked for, its
   office isn't retired, and that office's latest hours don't already cover it.
8. **A mail loop stops, and the reply still fits.** A request has room for exactly the events that
   [Events](#events) says, and one that it refuses changes nothing.
9. **A full request can be closed.** One that isn't closed always has room for a closing that's no
   earlier than its other events.
10. **A wait is `missed` exactly when it lasts past the minute of its `due_at`.** Its `used_minutes` and
    `due_at` are what counting each minute from its start gives, through every handoff, and no office
    used more of the target than its `missed_by`. Passing the right wait and customer to that count, and
    showing its answer, are only tested.
11. **A miss counts once** in the targets report, in just the periods that have its due minute. Finding
    the requests, and which office and kind get the count, are only tested.
12. **Everyone who waits is listed once.** The list's `total` counts exactly those who were waiting, no
    page has anyone else or anyone twice, and a first page with room for them all has them all. Each row
    has the right customer, office and start. That pages fit together is only tested.
13. **An hour's figures don't depend on the `days` and `hours`** that it's chosen from.
14. **A reply and a closing that are alone at their instant may come in either order,** and the request
    ends up the same. That's proved for one with under 1,098 events, or with 1,098 that are all earlier.

In the opening-hour report, it's also proved that one office's turn in a replay ends where counting each
minute would, that each office's row has the best hour that rule 7 allows by the replay's figures, and
that the rows are in order.

No route removes an office. Nor does any give a request to an office that has no calendar, provided that
this server saved all of the data. Each change is checked for those two as it's saved, and also for what
rules 5 and 6 let it change, and for the limit of 1,000 offices.

### Only tested
`stet test --thorough --scripts` runs the tests. Without `--thorough`, they try only a few random cases.

- **Every other figure** in a request's view, the waiting list and the reports is compared with a slow
  model that counts one minute at a time, on random histories of 16 days. That includes the totals'
  responses, which target a wait gets, the order of the lists, and the minutes that an hour would save.
- **Rule 15,** that a handoff straight back changes no advice, is tried on the same histories.
- **Rule 16,** that a manager who sends a tag overwrites nobody, is tried on random edits and restarts,
  and with managers who edit at once.
- **The routes' own part** is tested on a running server. That's reading JSON, times and queries, passing
  them to the proved code, saving a valid event, and refusing what's invalid or over the other limits.
- **The server is also tried** with desks that post at once, retries, crashes, disk faults, an earlier
  release's data, the largest inputs and too little memory. Tests also check the reports' time and memory,
  and that a stranger's replies don't depend on what's stored.

## Reference
This part has the formats, corners, limits and timings. NOTES.md has the remaining small rules.

### Events
Time is counted in whole minutes, so an event takes effect from the start of the minute that it's in.

Events at the same instant count in the order that they were posted, with one exception for "reply and
close". A reply that finds its request closed, by a closing at that very instant, counts as if it had been
posted just before that closing. A reply that's any later answers nothing.

A request may have 1,100 events. Once it has 999, as after a mail loop, it refuses an acknowledgment,
and a customer's message if the events so far have the customer waiting at that message's place in the
history. So if a message is refused ahead of a late reply, post it again after the reply. Every other
event fits, late ones too, but a request with 1,100 has to end with a closing. So the 1,100th to be posted
is a closing that's no earlier than any of the others, or a reply at the instant of a closing that's last.
An event that doesn't fit gets 409 `too_many_events`, and changes nothing.

### Calendars
```json
{
  "utc_offset": "+13:00",
  "offset_changes": [{ "at": "2027-04-04T03:00:00+13:00", "utc_offset": "+12:00" }],
  "hours": { "monday": ["09:00-12:00", "13:00-17:00"], "friday": ["22:00-24:00"], "saturday": ["00:00-06:00"] },
  "hours_changes": [{ "from": "2027-06-01", "hours": { "monday": ["08:00-17:00"] } }],
  "holidays": ["2027-02-08"]
}
```
Only `utc_offset` and `hours` are required, and they apply until their first change. Dates and hours
are on the calendar's own clock. A customer who has no calendar can still write in, and their working
minutes are reported as unknown.

An office's *latest hours* are those of the last entry in its `hours_changes`, even if that date hasn't
come yet, or else its `hours`. A calendar can't be removed, so to *retire* an office, give it latest hours
that have no shift.

### Targets
Each entry has the example's four fields, and its `from` has to be in a later minute than the last
entry's. A wait keeps the last entry whose `from` is in or before its starting minute. `first_reply` applies
until one of the request's waits has been answered, and then `next_reply` does.

On the `office` clock, a wait *uses* each minute in which its holder is open, so it never misses its
target by lying at an office that has stopped working. On the `customer` clock it uses the customer's
working minutes, even while its holder is closed, which charges no office working time. A customer with no
calendar stays on the `office` clock.

Each wait has a `target`, which is null if no entry applies. This is the example's:
```json
{"kind":"first_reply","clock":"office","minutes":90,"used_minutes":105,
 "due_at":"2026-11-20T20:30:00Z","outcome":"missed","missed_by":"apia"}
```
- `due_at` is the start of the first used minute beyond the target, so a reply within that minute is on
  time. Past its `until`, a wait is supposed to go on at its last office. It's null if there's no such
  minute before 366 days after `until`.
- `outcome` is `missed` once the wait has used more than its target, however it ends. Otherwise it's
  `met` if answered, `closed` if closed unanswered, or `running`.
- `missed_by` is null unless the wait is missed. Then it's the office that held most of the used minutes
  before `due_at`.

### Editing without undoing another manager's change
Reading a calendar or the targets gives an `ETag` header, which changes whenever what's read does, and
lasts through a restart. Send it back in the `PUT`'s `If-Match`. If it no longer matches, the `PUT` gets 412
`precondition_failed` and changes nothing, so read again and redo the edit.

`If-Match` may list several tags, of which one has to match, and a weak one (`W/"…"`) never does. `*` matches
whatever is there, so it can't create a calendar. **A `PUT` without `If-Match` replaces whatever is there.**

### The waiting list
`GET /waiting` gives `{"total":…,"waiting":[…]}`. Each row has `request`, `customer`, the `office` that
holds it, and the wait's `from`, `minutes` and `target`. Rows with no due time come first, and the rest
follow by `due_at`. Ties go by `from`, and then by request id. `office` keeps one office's rows, `skip`
and `limit` choose a page, and `total` counts the rows of all pages.

With `until`, it lists the waits that the totals count in `still_waiting`, as they stood then, ignoring
events from that minute on. A future `until` adds no minutes.

**Pages can shift between reads, and so skip a customer.** If someone on the first page is answered, every
later row moves up. To keep the pages still, read them all with the same `until` in the past. Then only a
late event from before it, or an edit to a calendar or the targets, can move a row.

### The totals and the targets report
In the totals, an office's `held` is the minutes of the period in which it held a waiting request.
`responses` counts the waits that it answered in the period, and `response_time` is the whole of those
waits, including their time at other offices. Both times are split into `working_minutes` and
`closed_minutes` by the holder's calendar, and also give `customer_working_minutes`, which leaves out
the `customer_unknown_minutes` of customers with no calendar. `still_waiting` is as the period ended.

In the targets report, a met wait counts in its reply's minute, for the office that answered. A miss
counts in its `due_at` minute, for `missed_by`, even if it's still waiting. Other waits aren't counted.

### The opening hour
The report replays each wait that was answered in the period, with one office open for one more hour each
week, to find the hour that would have brought replies forward by the most minutes in all. Every office
takes the working time that it really took, so an earlier handoff only counts if the reply would have come
sooner too. Each hour is measured alone, against the hours that were worked at the time, so **the savings
of two hours can't be added up.**

An office that hands a wait on within the minute that it got it takes no turn in the replay, so a wrong
handoff that's undone in that minute changes no advice. **One that's undone in a later minute does count,**
even a second later. The replay then waits for that office to open, which can wipe out the wait's savings.
The office that replies always takes its turn. A request's legs and the other reports show every handoff.

Whatever the period, an hour isn't suggested if the office's latest hours cover all sixty minutes of it,
and its next best takes that hour's place. To choose among the hours that could be staffed, add `days`,
`hours` or both:

    /reports/opening-hour?days=monday,friday&hours=07:00-19:00

`days` lists weekdays as a calendar spells them, in any order. `hours` is one range of whole hours, which
ends after it starts, and by 24:00. An empty one counts as left out. Anything else gets 400, as does a
setting that's sent twice. An hour is *allowed* if it's on one of the days and within the range, on the
office's own clock. The same waits are replayed whichever hours are allowed.

With neither setting, `by_office` only lists the offices that an hour would help. With either, each office
has a row for its best allowed hour, even if that saves 0 minutes, so a range of one hour on one day
shows what that hour would save at each. But **an office has no row if it's retired, or if its latest hours
cover every allowed hour.** The rows are in order of minutes saved, and `best` is the first, or null if that
saves nothing.

### Limits
| What | Limit |
|-|-|
| A body | 256 KiB, counting its spaces. A larger one gets 413 |
| An id | 1 to 100 ASCII letters, digits or `-_.@+`, with no dot first. Case matters |
| Offices | 1,000 |
| A calendar | 8 shifts a day, 200 changes of offset, 100 changes of hours and 2,000 holidays |
| Targets | 100 entries, and 1 to 100,000 minutes for a reply |
| A page of handoffs or of the waiting list | 100 rows, unless `limit` asks for up to 1,000 |
| A report's time | 30 s, after which it gets 504 |

### Timings
| Read | Took |
|-|-|
| The slowest report, on 200,000 requests | Under 2 s |
| A report, for each wait of 27 years | 2 ms on nine-to-five calendars, and 30 ms on the largest |
| The closed handoffs, with 1,400,000 of them | 1 s, and 280 MB |
| The opening hour, for a wait of 27 years with 1,098 handoffs | 0.2 s among 3 offices, and 17 s among 300. Among 1,000 it got 504 |
| The waiting list, with 90 waiting among 200,000 closed | Under 5 ms, since without `until` it skips closed requests |
| The same, among 50,000 that were answered and never closed | 45 ms |
| The same, with 50,000 waiting | 0.1 s on a target of 90 minutes, and 0.9 s on the longest |
| A page of 1,000 waits of 27 years | 0.5 s on nine-to-five calendars, and 7 s with 8 shifts a day |

### Memory
All data is kept in memory, and so is each retry key for its day, at 300 to 500 bytes. `STET_MEMORY` sets
how much the server may use, as in `STET_MEMORY=16G`. By default that's all that the machine or container has.

A report or the waiting list needs room besides while it runs, and has no fixed limit of its own. A smaller
page doesn't need less. These sizes are for ids of 36 characters, and grow with longer ones:

| Read | Needs room for |
|-|-|
| Each report | The id of each request in its period, about 100 bytes each. That includes older requests that hadn't been closed |
| The closed handoffs | Also each closed handoff in the period, about 200 bytes each |
| The opening hour | Also its replay of one wait at a time, up to 20 KB for each year of the wait at each office that held it |
| The waiting list | The id of each request that isn't closed, or with `until` that was opened by then and not yet closed for good. Also about 100 bytes for each that's waiting |

Keep the data and all of the reads that run at once under half of `STET_MEMORY`. Past that, memory is nearly
full, and a report or the waiting list may be stopped with **503 `unavailable`, 507 `over_memory` or 500
`over_cpu`,** though `/healthz` still says "ok". A higher `STET_MEMORY` cures that, if the machine has it.
So may a shorter period for a report, but the waiting list has none to shorten. A server that's busy with
too many long reads can give that 503 or 500 too, whatever its memory, so try once more first.

Once memory is 70% full, a desk's post with a new key may get 507, and from 75% any post may. Nothing is saved
then, so send it again when there's more.

### Upgrading
The server converts an earlier release's requests as it starts. Once it has saved a request, that release
can't open the folder, so take a backup first if you may want to go back.
