# Waiting Across the Date Line

An HTTP service that measures support response times in each office's working hours and in the
customer's own. Help desks post what happens to a request, and managers supply calendars. The service
splits every wait by who held the request and whether they were open, and reports response totals,
handoffs that landed in a closed office, and the opening hour that would help most.

## Running it
    stet build
    DESK_TOKENS=apia-desk:[REDACTED] \
    MANAGER_TOKENS=mele:[REDACTED] tmp/main

Each setting is a comma-separated list of `name:token`. The server listens on `HOST` and `PORT`
(127.0.0.1 and 8080), and keeps its data in the folder `DATA` (data/).

## An example
Sina writes from Pago Pago on Thursday afternoon, which is Friday in Apia. Apia hands her request on
after Pago Pago has closed, and Pago Pago answers on its Friday morning.

```sh
manager() { route=$1; shift; curl -s "127.0.0.1:8080$route" -H 'Authorization: Bearer [REDACTED]' "$@"; echo; }
desk() { route=$1; shift; curl -s "127.0.0.1:8080$route" -H 'Authorization: Bearer [REDACTED]' "$@"; echo; }

day='["09:00-17:00"]'
week='{"monday":'$day',"tuesday":'$day',"wednesday":'$day',"thursday":'$day',"friday":'$day'}'
manager /offices/apia -X PUT --json '{"utc_offset":"+13:00","hours":'$week'}'
manager /offices/pago-pago -X PUT --json '{"utc_offset":"-11:00","hours":'$week'}'
manager /customers/sina -X PUT --json '{"utc_offset":"-11:00","hours":'$week'}'

desk /requests --json '{"id":"1","customer":"sina","office":"apia","at":"2026-11-19T16:00:00-11:00"}'
desk /requests/1/events --json '{"kind":"acknowledgment","at":"2026-11-20T16:00:05+13:00"}'
desk /requests/1/events --json '{"kind":"handoff","to":"pago-pago","at":"2026-11-20T17:30:00+13:00"}'
desk /requests/1/events --json '{"kind":"reply","at":"2026-11-20T09:45:00-11:00"}'

desk /requests/1                  # one wait of 1,065 minutes: 60 worked in Apia, 45 in Pago Pago
manager /reports/totals
manager /reports/closed-handoffs  # it reached Pago Pago at 17:30 on Thursday
manager /reports/opening-hour     # Pago Pago, Thursday 18:00-19:00, would have saved 900 minutes
```

## The API
Callers send `Authorization: Bearer TOKEN`. A manager may also do all that a desk may.

| Route | For | What it does |
|-|-|-|
| `PUT /offices/:id`, `PUT /customers/:id` | managers | Sets a whole calendar |
| `GET /offices`, `GET /offices/:id`, `GET /customers/:id` | desks | Lists the offices, or shows a calendar |
| `POST /requests` | desks | Opens a request with the customer's first message: `id`, `customer`, `office`, `at` |
| `POST /requests/:id/events` | desks | Records an event: `kind`, `at`, and for a handoff `to` |
| `GET /requests/:id` | desks | Shows its waits, each office's legs of them, the customer's time and the events |
| `GET /reports/totals` | managers | Response totals by office |
| `GET /reports/closed-handoffs` | managers | Handoffs to a closed office, oldest first, in pages by `skip` and `limit` |
| `GET /reports/opening-hour` | managers | The extra weekly hour that would help most, overall and at each office |
| `GET /healthz` | anyone | Says that the server is up |

An event's `kind` is `customer_message`, `reply`, `acknowledgment` (an automatic one), `handoff`,
`closing` or `reopening`. Events may be posted late and in any order. Send an `Idempotency-Key` header
to make a retry safe. Times are RFC 3339, with any offset. An error has the form
`{"error":"unknown_office","message":"…"}`.

### Calendars
```json
{
  "utc_offset": "+13:00",
  "offset_changes": [{ "at": "2027-04-04T03:00:00+13:00", "utc_offset": "+12:00" }],
  "hours": { "monday": ["09:00-12:00", "13:00-17:00"], "friday": ["22:00-24:00"], "saturday": ["00:00-06:00"] },
  "hours_changes": [{ "from": "2027-06-01", "hours": { "monday": ["08:00-17:00"] } }],
  "holidays": ["2027-02-08"]
}
```
Only `utc_offset` and `hours` are required, and they apply until their first change. Dates and hours
are on the calendar's own clock. Every figure comes from the calendars as they now stand, so editing
`hours` corrects the past too. **To change hours from a date on, add to `hours_changes`.**

### Reports
Each takes an optional `from` and `until`, and covers the minutes from the first up to the second. In
a query, write an offset's `+` as `%2B`.

In the totals, an office's `held` is the minutes of the period in which it held a waiting request.
`responses` counts the waits that it answered in the period, and `response_time` is the whole of those
waits, including their time at other offices. Both are split into `working_minutes` and
`closed_minutes` by the holder's calendar, and also give `customer_working_minutes`, which leaves out
the `customer_unknown_minutes` of customers with no calendar. `still_waiting` is as the period ended.

The opening hour comes from replaying each wait that was answered in the period, with one office open
for one more hour each week. Every office takes the working time that it really took, so an earlier
handoff only counts if the reply would have come sooner too.

On 200,000 requests, the slowest report took about a second. One that takes 30 s gets 504. The only
case that did was the opening hour for a single wait of 27 years that passed through 999 offices.

## What's proved, and what's tested
Proved, for every calendar and history:
- A request's life is cut into stretches with no gap and no overlap, each with one owner, and a
  wait's legs add up to the whole wait.
- The working minutes counted for an office or a customer, between two times, are exactly those in
  which its calendar is open. Working out a local date and its weekday's shifts is only tested.
- Taking every handoff and acknowledgment out of a history changes neither whether the customer is
  waiting at any minute, nor since when. A wait is only called answered if a reply came in the minute
  that it ended.
- Recording an event loses no other, and keeps them in order of time.

Checked on every change to the data: what was posted is never removed or rewritten, only a known office
holds a request, and only a manager changes a calendar.

Only tested: which office a handoff leaves holding a request, that every wait is listed, and the three
reports, all of which are compared with a minute-by-minute model on random calendars and histories.
Other tests cover the JSON, sign-in, desks that post at once, and crashes and disk faults.
