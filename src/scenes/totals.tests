// The report of response totals.
import server/scenarios
import ./helpers {
  add_auckland, close_example, desk, fields_at, hand_off, manager, open, post, with_example,
  with_offices, with_target,
}

with scenarios

test "each office is charged its own minutes, and the one that replies has the whole wait" {
  with_example(() => {
    close_example()
    add_auckland()
    totals = manager().get("/reports/totals")
    expect totals.text_at("offices.0.office") == "apia"
    expect totals.json_at("offices.0.held")
      == `{"minutes":90,"working_minutes":60,"closed_minutes":30,"customer_working_minutes":60,"customer_unknown_minutes":0}`
    expect totals.int_at("offices.0.responses") == 0
    expect totals.int_at("offices.1.held.minutes") == 0
    expect totals.int_at("offices.2.held.working_minutes") == 45
    expect totals.int_at("offices.2.responses") == 1
    expect totals.int_at("offices.2.response_time.minutes") == 1065
    expect totals.int_at("offices.2.longest_response_minutes") == 1065
    expect totals.int_at("with_customer_minutes") == 135
    expect desk().get("/reports/totals").status() == 403
  })
}

test "a period has its own minutes, and the waits that ended in it" {
  with_example(() => {
    close_example()
    early = manager().get("/reports/totals?until=2026-11-20T17:00:00%2B13:00")
    expect early.int_at("offices.0.held.minutes") == 60
    expect early.int_at("offices.0.still_waiting") == 1 and early.int_at("offices.1.responses") == 0

    late = manager().get("/reports/totals?from=2026-11-20T20:45:00Z")
    expect late.int_at("offices.1.held.minutes") == 0
    expect late.int_at("offices.1.response_time.minutes") == 1065

    backward = "/reports/totals?from=2026-11-21T00:00:00Z&until=2026-11-20T00:00:00Z"
    expect manager().get(backward).text_at("field") == "until"
  })
}

test "a closing on the edge between two periods belongs to the later one" {
  with_offices(() => {
    edge = "2027-02-22T00:00:00Z"
    expect open("1", "apia", "2027-02-21T23:00:00Z").status() == 201
    expect post("1", "closing", edge).status() == 201
    early = manager().get("/reports/totals?until={edge}")
    expect early.int_at("offices.0.still_waiting") == 1
    expect early.int_at("offices.0.closed_unanswered") == 0
    late = manager().get("/reports/totals?from={edge}")
    expect late.int_at("offices.0.still_waiting") == 0
    expect late.int_at("offices.0.closed_unanswered") == 1
  })
}

test "a period's seconds are dropped, at either end" {
  (bound, expected) = each(("until", "pago-pago 975 0 1"), ("from", "pago-pago 0 1 0"))
  with_target(() => {
    totals = manager().get("/reports/totals?{bound}=2026-11-20T20:45:59Z")
    fields = ["office", "held.minutes", "responses", "still_waiting"]
    expect fields_at(totals, "offices.1", fields) == expected
  })
}

test "handing on a closed request makes the minutes since its closing the customer's" {
  with_target(() => {
    expect post("1", "closing", "2026-11-20T09:45:00-11:00").status() == 201
    expect manager().get("/reports/totals").int_at("with_customer_minutes") == 0

    expect hand_off("1", "apia", "2026-11-23T09:45:00-11:00").status() == 201
    shown = desk().get("/requests/1")
    expect shown.text_at("status") == "closed" and shown.text_at("office") == "apia"
    expect shown.int_at("minutes") == 5_385
    expect manager().get("/reports/totals").int_at("with_customer_minutes") == 4_320
    expect manager().get("/reports/closed-handoffs").int_at("total") == 1  // Apia was open.
  })
}
