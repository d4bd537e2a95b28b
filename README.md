# Waiting Across the Date Line

An HTTP service that measures support response times in each office's working hours and in the
customer's own. Help desks post what happens to a request, and managers supply calendars. The service
splits every wait by who held the request and whether they were open, and reports response totals,
handoffs that landed in a closed office, and the opening hour that would help most. It also measures
each wait against the managers' reply targets, and lists who is waiting and when each reply is due.

## Running it
    stet build
    DESK_TOKENS=apia-desk:[REDACTED] \
    MANAGER_TOKENS=mele:[REDACTED] tmp/main

Each setting is a comma-separated list of `name:token`. The server listens on `HOST` and `PORT`
(127.0.0.1 and 8080), and keeps its data in the folder `DATA` (data/).

It converts an earlier release's requests as it starts. Once it has saved a request, that release can't
open the folder, so to be able to go back, stop the server and copy the folder before you upgrade.

## An example
Sina writes from Pago Pago on Thursday afternoon, which is Friday in Apia. Apia hands her request on
after Pago Pago has closed, and Pago Pago answers on its Friday morning.

```sh
manager() { route=$1; shift; curl -s "127.0.0.1:8080$route" -H 'Authorization: Bearer [REDACTED]' "$@"; echo; }
desk() { route=$1; shift; curl -s "127.0.0.1:8080$route" -H 'Authorization: Bearer [REDACTED]' "$@"; echo; }

day='["09:00-17:00"]'
week='{"monday":'$day',"tuesday":'$day',"wednesday":'$day',"thursday":'$day',"friday":'$day'}'
manager /offices/apia -X PUT --json '{"utc_offset":"+13:00","hours":'$week'}'
manager /offices/pago-pago -X PUT --json '{"utc_offset":"-11:00","hours":'$week'}'
manager /customers/sina -X PUT --json '{"utc_offset":"-11:00","hours":'$week'}'

desk /requests --json '{"id":"1","customer":"sina","office":"apia","at":"2026-11-19T16:00:00-11:00"}'
desk /requests/1/events --json '{"kind":"acknowledgment","at":"2026-11-20T16:00:05+13:00"}'
desk /requests/1/events --json '{"kind":"handoff","to":"pago-pago","at":"2026-11-20T17:30:00+13:00"}'
desk /requests/1/events --json '{"kind":"reply","at":"2026-11-20T09:45:00-11:00"}'

desk /requests/1                  # one wait of 1,065 minutes: 60 worked in Apia, 45 in Pago Pago
manager /reports/totals
manager /reports/closed-handoffs  # it reached Pago Pago at 17:30 on Thursday
manager /reports/opening-hour     # Pago Pago, Thursday 18:00-19:00, would have saved 900 minutes
```

## The API
Callers send `Authorization: Bearer TOKEN`. A manager may also do all that a desk may.

| Route | For | What it does |
|-|-|-|
| `PUT /offices/:id`, `PUT /customers/:id` | managers | Sets a whole calendar |
| `GET /offices`, `GET /offices/:id`, `GET /customers/:id` | desks | Lists the offices, or shows a calendar |
| `PUT /targets` | managers | Replaces the whole list of reply targets |
| `GET /targets` | desks | Shows that list, which starts empty |
| `POST /requests` | desks | Opens a request with the customer's first message: `id`, `customer`, `office`, `at` |
| `POST /requests/:id/events` | desks | Records an event: `kind`, `at`, and for a handoff `to` |
| `GET /requests/:id` | desks | Shows its waits with their legs and targets, the customer's time and the events |
| `GET /waiting` | desks | Who is waiting, in the order that their replies are due |
| `GET /reports/totals` | managers | Response totals by office |
| `GET /reports/closed-handoffs` | managers | Handoffs to a closed office, oldest first, in pages by `skip` and `limit` |
| `GET /reports/opening-hour` | managers | The extra weekly hour that would help most, overall and at each office, optionally among given `days` and `hours` |
| `GET /reports/targets` | managers | The targets that each office met and missed |
| `GET /healthz` | anyone | Says that the server is up |

An event's `kind` is `customer_message`, `reply`, `acknowledgment` (an automatic one), `handoff`,
`closing` or `reopening`. Once a request is opened, its events may be posted late and in any order. Send
an `Idempotency-Key` header to make a retry safe for a day. Times are RFC 3339, with any offset. An
error has the form `{"error":"unknown_office","message":"…"}`.

Events at the same instant count in the order that they were posted, with one exception for "reply and
close". A reply that finds its request closed, by a closing at that very instant, counts as if it had been
posted just before that closing. A reply that's any later answers nothing.

A request may have 1,100 events. Once it has 999, as after a mail loop, it refuses an acknowledgment,
and a customer's message if the events so far have the customer waiting at that message's place in the
history. So if a message is refused ahead of a late reply, post it again after the reply. Every other
event fits, late ones too, but a request with 1,100 has to end with a closing. So the 1,100th to be posted
is a closing that's no earlier than any of the others, or a reply at the instant of a closing that's last.
An event that doesn't fit gets 409 `too_many_events`, and changes nothing.

### Calendars
```json
{
  "utc_offset": "+13:00",
  "offset_changes": [{ "at": "2027-04-04T03:00:00+13:00", "utc_offset": "+12:00" }],
  "hours": { "monday": ["09:00-12:00", "13:00-17:00"], "friday": ["22:00-24:00"], "saturday": ["00:00-06:00"] },
  "hours_changes": [{ "from": "2027-06-01", "hours": { "monday": ["08:00-17:00"] } }],
  "holidays": ["2027-02-08"]
}
```
Only `utc_offset` and `hours` are required, and they apply until their first change. Dates and hours
are on the calendar's own clock. Every figure comes from the calendars as they now stand, so editing
`hours` corrects the past too. **To change hours from a date on, add to `hours_changes`.**

### Targets
```json
{"targets":[{"from":"2026-11-01T00:00:00Z","clock":"office","first_reply":90,"next_reply":240}]}
```
There may be 100 entries, each with all four fields, and each `from` in a later minute than the last. A
target is 1 to 100,000 minutes. A wait keeps the last entry whose `from` is no later than its starting
minute. `first_reply` applies until one of the request's waits has been answered, and then `next_reply`.
Every figure comes from the targets as they now stand, so **to change them from a date on, add an entry.**

On the `office` clock, a wait *uses* each minute in which its holder is open. On the `customer` clock it
uses the customer's working minutes, even while its holder is closed, which charges no office working
time. A customer with no calendar stays on the `office` clock.

Each wait has a `target`, which is null if no entry applies. With the entry above, the example's is:
```json
{"kind":"first_reply","clock":"office","minutes":90,"used_minutes":105,
 "due_at":"2026-11-20T20:30:00Z","outcome":"missed","missed_by":"apia"}
```
- `due_at` is the start of the first used minute beyond the target, so a reply within that minute is on
  time. Past its `until`, a wait is supposed to go on at its last office. It's null if there's no such
  minute before 366 days after `until`.
- `outcome` is `missed` once the wait has used more than its target, however it ends. Otherwise it's
  `met` if answered, `closed` if closed unanswered, or `running`.
- `missed_by` is null unless missed. Then it's the office that held most of the used minutes before
  `due_at`. A tie goes to whichever held this wait first.

### Editing without undoing another manager's change
Reading an office's calendar, a customer's calendar or the targets gives an `ETag` header. It changes
whenever what's read does, and lasts through a restart. Send it back in the `PUT`'s `If-Match`. If it no
longer matches, the `PUT` gets 412 `precondition_failed` and changes nothing, so read again and redo the edit.

`If-Match` may list several tags, of which one has to match, and a weak one (`W/"…"`) never does. `*` matches
whatever is there, so it can't create a calendar. **A `PUT` without `If-Match` replaces whatever is there.**

### Who is waiting
`GET /waiting` gives `{"total":…,"waiting":[…]}`. Each row has `request`, `customer`, the `office` that
holds it, and the wait's `from`, `minutes` and `target`. Rows with no due time come first, and the rest
follow by `due_at`. Ties go by `from`, and then by request id. `office` keeps one office's rows, `skip`
and `limit` choose a page, and `total` counts the rows of all pages.

With `until`, it lists the waits that the totals count in `still_waiting`, as they stood then, ignoring
events from that minute on. A future `until` adds no minutes.

Without `until`, closed requests cost it nothing: 90 waiting among 200,000 closed took under 5 ms. It
does read those that were answered and never closed, and 50,000 of them took 45 ms. With 50,000 waiting,
it took 0.1 s on a target of 90 minutes and 0.9 s on the longest. A page of 1,000 waits of 27 years took
0.5 s on nine-to-five calendars, and 7 s with 8 shifts a day.

### Reports
Each takes an optional `from` and `until`, and covers the minutes from the first up to the second. In
a query, write an offset's `+` as `%2B`.

In the totals, an office's `held` is the minutes of the period in which it held a waiting request.
`responses` counts the waits that it answered in the period, and `response_time` is the whole of those
waits, including their time at other offices. Both are split into `working_minutes` and
`closed_minutes` by the holder's calendar, and also give `customer_working_minutes`, which leaves out
the `customer_unknown_minutes` of customers with no calendar. `still_waiting` is as the period ended.

In the targets report, a met wait counts in its reply's minute, for the office that answered. A miss
counts in its `due_at` minute, for `missed_by`, even if it's still waiting. Other waits aren't counted.

The opening hour comes from replaying each wait that was answered in the period, with one office open
for one more hour each week. Every office takes the working time that it really took, so an earlier
handoff only counts if the reply would have come sooner too. Each hour is measured alone, against the
hours that were worked at the time, so **the savings of two hours can't be added up.**

An office that hands a wait on within the minute that it got it takes no turn in the replay, so a wrong
handoff that's undone in that minute changes no advice. **One that's undone in a later minute does count,**
even a second later. The replay then waits for that office to open, which can wipe out the wait's savings.
The office that replies always takes its turn. A request's legs and the other reports show every handoff.

An office's *latest hours* are those of the last entry in its `hours_changes`, even if that date hasn't
come yet, or else its `hours`. Whatever the period, an hour isn't suggested if they cover all sixty
minutes of it, and the office's next best takes its place. An office whose latest hours have no shift
gets no suggestion.

To choose among the hours that could be staffed, add `days`, `hours` or both:

    /reports/opening-hour?days=monday,friday&hours=07:00-19:00

`days` lists weekdays as a calendar spells them, in any order. `hours` is one range of whole hours, which
ends after it starts, and by 24:00. An empty one counts as left out. Anything else gets 400, as does a
setting that's sent twice. An hour is *allowed* if it's on one of the days and within the range, on the
office's own clock. The same waits are replayed whichever hours are allowed.

With neither setting, `by_office` only lists the offices that an hour would help. With either, each office
has a row for its best allowed hour, even if that saves 0 minutes, so a range of one hour on one day
shows what that hour would save at each. But **an office has no row if it's retired, or if its latest hours
cover every allowed hour.** `best` is the first row, or null if that saves nothing.

On 200,000 requests, the slowest report took under 2 s. One that takes 30 s gets 504, and long waits
bring that nearer. A wait of 27 years costs a report about 2 ms on nine-to-five calendars, and 30 ms on
the largest. The opening hour replays a wait for each office that held it, so one of 27 years with 1,098
handoffs took 0.2 s among 3 offices, 17 s among 300, and got 504 among 1,000.

### Memory
All data is kept in memory, and so is each retry key for its day, at 300 to 500 bytes. `STET_MEMORY` sets
how much the server may use, as in `STET_MEMORY=16G`. By default that's all that the machine or container has.

A report or the waiting list needs room besides while it runs, and has no fixed limit of its own. A smaller
page doesn't need less. These sizes are for ids of 36 characters, and grow with longer ones:

| Read | Needs room for |
|-|-|
| Each report | The id of each request in its period, about 100 bytes each. That includes older requests that hadn't been closed |
| The closed handoffs | Also each closed handoff in the period, about 200 bytes each. 1,400,000 took 280 MB in all, and 1 s |
| The opening hour | Also its replay of one wait at a time, up to 20 KB for each year of the wait at each office that held it |
| The waiting list | The id of each request that isn't closed, or with `until` that was opened by then and not yet closed for good. Also about 100 bytes for each that's waiting |

Keep the data and all of the reads that run at once under half of `STET_MEMORY`. Past that, memory is nearly
full, and a report or the waiting list may be stopped with **503 `unavailable`, 507 `over_memory` or 500
`over_cpu`,** though `/healthz` still says "ok". A higher `STET_MEMORY` cures that, if the machine has it.
So may a shorter period for a report, but the waiting list has none to shorten. A server that's busy with
too many long reads can give that 503 or 500 too, whatever its memory, so try once more first.

Once memory is 70% full, a desk's post with a new key may get 507, and from 75% any post may. Nothing is saved
then, so send it again when there's more.

## What's proved, and what's tested
The numbers are those of the rules in NOTES.md. The proofs are for every calendar, history and period.
They take Stet's libraries at their word, including the store and the dates, and a proof about a figure
doesn't rule out that the call panics or runs out of time instead.

### Proved
1. **Each minute has one owner.** A request's `waits` and `with_customer` cover every minute of its
   life, and add up to its `minutes`. A wait's legs make up the whole wait, and each is with the office
   that the request was last handed to. In the totals, an office's `held` and `with_customer_minutes`
   are exactly the minutes of the period that each of them owns, over all stored requests, and together
   they are all of those requests' minutes in the period.
2. **A closed office isn't charged.** A leg's working minutes, and those in `held`, are exactly the
   ones in which that office was open, and the rest are its closed minutes. So are the customer's
   working minutes in a request's view, by their calendar. Being open is defined apart from the code, by
   `Calendar.is_open_at`. Each handoff in the report was posted to that request, and went to an office
   that was closed then, and stayed so until `opens_at`, or for 366 days if that's null. The search
   behind the report misses no handoff in the period that moved a request to a closed office.
3. **A handoff doesn't reset a wait.** Taking every handoff and acknowledgment out of a history changes
   neither whether the customer is waiting at any minute, nor since when, and that is the `from` of the
   wait that's shown. A customer who has written is waiting until a reply or a closing, and no longer.
4. **An acknowledgment isn't a reply.** No other `kind` is taken for a `reply` or a `closing`. In a
   request's view, a wait is only answered by a reply in the minute that it ends, and there are as many
   answered waits as replies that found the customer waiting.
5. **What was posted stays.** No route removes or rewrites a request or an event. An event is put after
   those that happened no later, and before the rest, except that a reply goes just ahead of the first
   closing at its instant that no message or reopening at that instant follows. Converting an earlier
   release's request keeps all of its events. That it puts them in this order is only tested.
6. **Access.** No route lets anyone but a manager change a calendar or the targets, each route under
   `GET /reports/` needs a manager, and every route but `/healthz` needs a token. Signing in needs a token
   that the library has found in `DESK_TOKENS` or `MANAGER_TOKENS`, and only the second gives a manager's
   role.
7. **No advice to open when already open.** Each hour in `best` and `by_office` has a minute that its
   office's latest hours don't cover, and those hours have a shift.
8. **A mail loop stops, and the reply still fits.** A request has room for exactly the events that "The
   API" says fit, and one that it refuses changes nothing. Under 1,099 events, there's always room for a
   reply. There's also room for any event that, at its place in the history, changes who holds the request
   or whether the customer is waiting.
9. **A full request can be closed.** A request that isn't closed always has room for a closing that's no
   earlier than its other events. It never has over 1,100 events, and with that many its last is a closing.
10. **Missed means past its due minute.** In a request's view and in the waiting list, a wait is `missed`
    exactly when it lasts past the minute of its `due_at`. Just those waits have used more than their
    target, and have a `missed_by`. The function that works out a target counts from the wait's start,
    through every handoff. Its `used_minutes` and `due_at` are what counting each minute gives, and no
    office held more of the used minutes before `due_at` than its `missed_by`. That the view and the list
    give it the right wait and customer, and show its answer, is only tested.
11. **A miss counts once.** For each request that the targets report reads, each wait that lasted past
    its due minute adds one miss in all if that minute is in the period, and none otherwise. No wait has
    two due minutes. Finding the requests, and which office and kind get the count, are only tested.
12. **Everyone who waits is listed once.** The list's `total` is the number of stored requests whose
    customer was waiting, at `office` if that's given. No page has a request twice, or one that wasn't
    waiting, and a first page with room for `total` has them all. Each row has its request's customer,
    the office that held it, and when its wait began. That pages fit together is only tested.
13. **Only an allowed hour is suggested.** Every minute of each hour in `best` and `by_office` is on one
    of the `days` and within the `hours`. Reading those from the query is only tested.
14. **An hour's figures don't depend on the choice.** If two reports on the same data, period and time
    suggest the same hour at the same office, they give it the same `minutes_saved` and `waits_shortened`,
    whatever their `days` and `hours`. That those figures are right is only tested.
15. **Reply and close may come in either order.** If they're alone at their instant, a request takes both,
    and ends up exactly the same whichever was posted first. That's for a request with under 1,098 events,
    or with 1,098 that are all earlier.

Rules 8 and 9 are only about a request's room. A post that fits can still be refused for another reason,
such as a time before the opening, or a limit of the server's.

No route removes an office. Nor does any give a request to an office that has no calendar, provided that
all of the data was saved by this server.

Three more parts of the opening hour are proved:
- **One office's turn in a replay.** Given when the office gets the request and how much work it needs, it
  finishes where counting each minute would, or when it really did if that's sooner. Joining the turns of
  a wait, and adding up the waits, are only tested.
- **The choice of an office's hour.** Of the hours that rules 7 and 13 allow, its row has one that saves the
  most, going by the replay's figures. It has a row if such an hour would help, and never has two. With
  `days` or `hours`, it has a row if there's any such hour at all.
- **The order.** `by_office` is in order of minutes saved, with ties as in NOTES.md. `best` is its first
  row, or null if no row saves anything.

### Checked on every change to the data
There are at most 1,000 offices. The proved rules about stored data are checked too: calendars and
targets are a manager's to change, offices and what was posted stay, and only a known office holds a
request.

### Only tested
- **The routes' own part:** reading and writing JSON, times and offsets, passing the right request,
  period, days, hours and time to the proved code, and saving an event that's valid. So are the other
  limits in NOTES.md, and the rest of a request's view: its `status`, its `events`, and which of the other
  two endings an unanswered wait has.
- **The rest of the reports:** the totals' `responses`, `response_time`, `longest_response_minutes`,
  `closed_unanswered`, `still_waiting` and customers' minutes; the closed handoffs' `total`, order,
  pages and other fields; and the rest of the opening hour, such as which hours it replays, and its
  sums. These and a request's view are compared with a minute-by-minute model, on random worlds of 16
  days, and the replay on waits of 12 weeks too. A plain `stet test` tries only a few worlds, so run
  `stet test --thorough` after changing a report.
- **Rule 16,** by adding a handoff and its return to the requests of those worlds.
- **Rule 17,** on random series of reads, edits and restarts, and with managers who edit at once.
- **The rest of the targets:** which entry, `kind` and `clock` a wait gets; ties for `missed_by`; the
  other three outcomes; the report's `met`; and the waiting list's order and `minutes`, and that it
  agrees with `still_waiting`. These are compared with the same model.
- **The reports' cost:** their time on a backlog of long waits, and their memory for an early period.
  So is the waiting list's, among closed requests, and that more memory cures a refusal of any of them.
- **The running server:** that a stranger's replies don't depend on what's stored, desks that post at
  once, retries, an import with 100,001 keys, crashes and disk faults, an earlier release's data, and the
  largest calendars, targets and history.
