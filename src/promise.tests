import ./samples { apia, auckland, history, instant, pago_pago, read_calendar }
import ./targets { Target }
import ./ticket { Action, Event, Ticket }

// Its only target is an hour for a first reply, and two for the next, on the office's clock.
fn state_from(from: Str) -> State {
  var state = State {}
  state.offices.put("apia", apia())
  state.offices.put("auckland", auckland())
  state.offices.put("pago-pago", pago_pago())
  state.targets = [Target { from: instant(from), clock: :office, first_reply: 60, next_reply: 120 }]
  state
}

fn targets_of(state: State, ticket: Ticket) -> List<TargetJson?> {
  now = samples.minute("2027-03-01T00:00:00Z")
  timeline.waits(ticket, now).map(wait => TargetJson.of(state, ticket.customer, wait))
}

// This is on Tuesday in Apia and Auckland, and on Monday in Pago Pago, at the same time of day.
fn at(time_of_day: Str) -> Text { "2027-02-23T{time_of_day}+13:00" }

fn blamed(first_office: Str, opened_at: Str, handoffs: [(Str, Str)]) -> Text? {
  var ticket = history(first_office, opened_at, [])
  for (time_of_day, to) in handoffs {
    ticket.record(Event { at: instant(at(time_of_day)), action: :handoff(to) }) catch _ {
      panic("it was refused")
    }
  }

  (try targets_of(state_from("2027-01-01T00:00:00Z"), ticket)[0]).missed_by
}

test "an office's legs add up, and the minutes from the due time on blame nobody" {
  expect blamed("apia", at("09:00:00"), [("09:29:00", "auckland")]) == "auckland"
  expect blamed("apia", at("09:00:00"), [("09:30:00", "auckland")]) == "apia"
  expect blamed("apia", at("09:00:00"), [
    ("09:10:00", "auckland"),
    ("09:25:00", "pago-pago"),
    ("09:45:00", "auckland"),
  ]) == "auckland"
}

test "a tie goes to the first leg, even one that used no minutes" {
  opened_at = at(each("07:00:00", "09:00:00"))
  expect blamed("pago-pago", opened_at, [("09:00:30", "apia"), ("09:30:00", "pago-pago")])
    == "pago-pago"
}

test "an entry applies from the start of its minute" {
  state = state_from(at("09:00:59"))
  expect targets_of(state, history("apia", at("09:00:00"), []))[0] is not none
  expect targets_of(state, history("apia", at("08:59:59"), []))[0] is none
}

test "an answer from before the targets counts as the first, and a stray reply doesn't" {
  (ending, kind) = each((Action.reply, ReplyKind.next_reply), (:closing, :first_reply))
  ticket = history("apia", at("08:00:00"), [
    (at("08:00:30"), ending),
    (at("08:30:00"), :reply),
    (at("10:00:00"), :customer_message),
    (at("10:10:00"), :closing),
    (at("10:20:00"), :reopening),
  ])

  expect targets_of(state_from(at("09:00:00")), ticket).map(it => it?.kind) == [none, kind, kind]
}

// When a wait that was closed at this time was due, at an office that first opens on 2028-02-23.
fn due_after(closed_at: Str) -> Instant? {
  hours = `[{"from":"2028-02-23","hours":{"wednesday":["09:00-17:00"]}}]`
  var state = state_from("2027-01-01T00:00:00Z")
  suva = read_calendar("\{\"utc_offset\":\"+12:00\",\"hours\":\{},\"hours_changes\":{hours}}")
  state.offices.put("suva", suva)
  ticket = history("suva", "2027-02-01T00:00:00Z", [(closed_at, :closing)])
  (try targets_of(state, ticket)[0]).due_at
}

test "a due time is found if it's under 366 days after the wait's end" {
  expect due_after("2027-02-22T10:01:00+12:00") == instant("2028-02-23T10:00:00+12:00")
  expect due_after("2027-02-22T10:00:00+12:00") is none
}
