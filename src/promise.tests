import ./samples { history, instant, state_with }
import ./targets { Target }
import ./ticket { Action, Ticket }

// The target of each of its waits. The only entry applies from `from`, and allows an hour for a
// first reply and two for the next, on the office's clock.
fn targets_of(ticket: Ticket, from: Str = "2027-01-01T00:00:00Z") -> List<PromiseJson?> {
  var state = state_with([ticket])
  state.targets = [Target { from: instant(from), clock: :office, first_reply: 60, next_reply: 120 }]
  now = samples.minute("2027-03-01T00:00:00Z")
  timeline.waits(ticket, now).map(wait => PromiseJson.of(state, ticket.customer, wait))
}

// This is on Tuesday in Apia and Auckland, and on Monday in Pago Pago, at the same time of day.
fn workday_at(time_of_day: Str) -> Text { "2027-02-23T{time_of_day}+13:00" }

fn blamed(ticket: Ticket) -> Text? { (try targets_of(ticket)[0]).missed_by }

test "an office's legs add up, and the minutes from the due time on blame nobody" {
  nine = workday_at("09:00:00")
  expect blamed(history("apia", nine, [(workday_at("09:29:00"), :handoff("auckland"))]))
    == "auckland"
  expect blamed(history("apia", nine, [(workday_at("09:30:00"), :handoff("auckland"))])) == "apia"
  expect blamed(history("apia", nine, [
    (workday_at("09:10:00"), :handoff("auckland")),
    (workday_at("09:25:00"), :handoff("pago-pago")),
    (workday_at("09:45:00"), :handoff("auckland")),
  ])) == "auckland"
}

test "a tie goes to the first leg, even one that used no minutes" {
  ticket = history("pago-pago", workday_at(each("07:00:00", "09:00:00")), [
    (workday_at("09:00:30"), :handoff("apia")),
    (workday_at("09:30:00"), :handoff("pago-pago")),
  ])

  expect blamed(ticket) == "pago-pago"
}

test "an entry applies from the start of its minute" {
  from = workday_at("09:00:59")
  expect targets_of(history("apia", workday_at("09:00:00"), []), from)[0] is not none
  expect targets_of(history("apia", workday_at("08:59:59"), []), from)[0] is none
}

test "an answer from before the targets counts as the first, and a stray reply doesn't" {
  (ending, kind) = each((Action.reply, ReplyKind.next_reply), (:closing, :first_reply))
  ticket = history("apia", workday_at("08:00:00"), [
    (workday_at("08:00:30"), ending),
    (workday_at("08:30:00"), :reply),
    (workday_at("10:00:00"), :customer_message),
    (workday_at("10:10:00"), :closing),
    (workday_at("10:20:00"), :reopening),
  ])

  expect targets_of(ticket, from: workday_at("09:00:00")).map(it => it?.kind) == [none, kind, kind]
}

// When a wait at Suva was due, if it was closed at this time.
fn due_after(closed_at: Str) -> Instant? {
  (try targets_of(history("suva", "2027-02-01T00:00:00Z", [(closed_at, :closing)]))[0]).due_at
}

test "a due time is found if it's under 366 days after the wait's end" {
  expect due_after("2027-02-22T10:01:00+12:00") == instant("2028-02-23T10:00:00+12:00")
  expect due_after("2027-02-22T10:00:00+12:00") is none
}
