// A request that has nearly as many events as it may.
import server/scenarios { kill, start }
import ../samples
import ./helpers { desk, hand_off, manager, open, post, refusal, rows_at, with_offices }

with scenarios

// On Monday evening, Sina's out-of-office notice and Apia's acknowledgment answer each other until
// her request has 999 events.
fn with_mail_loop(scene: fn()) {
  with_offices(() => {
    opened_at = "2026-11-16T18:00:00+13:00"
    expect open("1", "apia", opened_at).status() == 201
    for number in 1..=999 {
      kind = if number % 2 == 1 { "acknowledgment" } else { "customer_message" }
      expect post("1", kind, "{samples.instant(opened_at).moment() + 30s * number}").status() == 201
    }

    scene()
  })
}

fn tuesday(time_of_day: Str) -> Text { "2026-11-17T{time_of_day}:00+13:00" }

fn expect_no_room(kind: Str, at: Str) {
  before = desk().get("/requests/1").json_at("events")
  expect refusal(post("1", kind, at)) == "409 too_many_events"
  expect desk().get("/requests/1").json_at("events") == before
}

test "after a mail loop, the loop is refused and the real conversation is measured" {
  with_mail_loop(() => {
    expect_no_room("acknowledgment", tuesday("08:00"))
    expect_no_room("customer_message", tuesday("08:00"))
    expect post("1", "reply", tuesday("09:30")).status() == 201
    answered = desk().get("/requests/1")
    expect answered.int_at("waits.size") == 1 and answered.text_at("waits.0.ending") == "answered"
    expect answered.int_at("waits.0.minutes") == 930
    expect answered.int_at("waits.0.office_working_minutes") == 30

    expect post("1", "customer_message", tuesday("10:00")).status() == 201
    expect_no_room("customer_message", tuesday("10:05"))
    expect_no_room("customer_message", tuesday("09:00"))
    expect hand_off("1", "pago-pago", tuesday("10:10")).status() == 201
    expect post("1", "reply", tuesday("10:40")).status() == 201
    expect post("1", "closing", tuesday("10:45")).status() == 201
    closed = desk().get("/requests/1")
    expect closed.text_at("status") == "closed" and closed.int_at("events.size") == 1_004
    expect closed.text_at("waits.1.ending") == "answered" and closed.int_at("waits.1.minutes") == 40
    expect rows_at(closed, "waits.1.legs", ["office", "working_minutes"])
      == ["apia 10", "pago-pago 30"]
  })
}

test "a mail loop that was saved as closed unanswered takes its reply late" {
  with_mail_loop(() => {
    expect post("1", "closing", tuesday("09:31")).status() == 201
    kill()
    start([])
    expect post("1", "reply", tuesday("09:30")).status() == 201
    expect desk().get("/requests/1").text_at("status") == "closed"
    totals = manager().get("/reports/totals")
    expect totals.text_at("offices.0.office") == "apia"
    expect totals.int_at("offices.0.responses") == 1
    expect totals.int_at("offices.0.closed_unanswered") == 0
  })
}

test "a request takes 1,100 events, and the last has to close it" {
  with_mail_loop(() => {
    first = samples.instant(tuesday("09:30")).moment()
    for minutes in 0..100 {
      expect post("1", "reply", "{first + 1m * minutes}").status() == 201
    }

    expect_no_room("reply", tuesday("11:10"))
    expect_no_room("closing", tuesday("11:00"))
    expect post("1", "closing", tuesday("11:10")).status() == 201
    expect_no_room("reopening", tuesday("11:20"))
  })
}
