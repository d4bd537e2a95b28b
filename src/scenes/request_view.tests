// What a help desk is shown of one request.
import server/scenarios { move_clock }
import ../samples { nine_to_five }
import ./helpers {
  close_example, desk, example_events, manager, open, post, post_example, waits_of, with_offices,
}

with scenarios

test "a wait is split by who held the request and whether they were open" {
  with_offices(() => {
    post_example(each(example_events, example_events.reversed()))
    close_example()
    shown = desk().get("/requests/1")
    expect shown.text_at("id") == "1" and shown.text_at("customer") == "sina"
    expect shown.text_at("opened_at") == "2026-11-20T03:00:00Z"
    expect shown.text_at("status") == "closed" and shown.text_at("office") == "pago-pago"
    expect shown.int_at("minutes") == 1200 and shown.int_at("waits.size") == 1
    expect shown.text_at("waits.0.ending") == "answered"
    expect shown.int_at("waits.0.minutes") == 1065
    expect shown.int_at("waits.0.office_working_minutes") == 105
    expect shown.int_at("waits.0.customer_working_minutes") == 105
    expect shown.json_at("waits.0.legs.0")
      == `{"office":"apia","from":"2026-11-20T03:00:00Z","until":"2026-11-20T04:30:00Z","working_minutes":60,"closed_minutes":30}`
    expect shown.json_at("waits.0.legs.1")
      == `{"office":"pago-pago","from":"2026-11-20T04:30:00Z","until":"2026-11-20T20:45:00Z","working_minutes":45,"closed_minutes":930}`
    expect shown.json_at("with_customer")
      == `[{"from":"2026-11-20T20:45:00Z","until":"2026-11-20T23:00:00Z","status":"answered","minutes":135,"customer_working_minutes":135}]`
    expect shown.json_at("events.1")
      == `{"at":"2026-11-20T04:30:00Z","kind":"handoff","to":"pago-pago"}`
    expect desk().get("/requests/2").status() == 404
  })
}

test "a customer's next message starts a new wait, and so does a reopening" {
  with_offices(() => {
    expect open("1", "apia", "2027-02-22T09:00:00+13:00").status() == 201
    for (kind, hour, status) in [
      ("reopening", 10, "waiting"),
      ("reply", 11, "answered"),
      ("reopening", 12, "answered"),
      ("customer_message", 13, "waiting"),
      ("acknowledgment", 14, "waiting"),
      ("closing", 16, "closed"),
      ("reopening", 17, "waiting"),
      ("reply", 21, "answered"),
    ] {
      expect post("1", kind, "2027-02-22T{hour}:00:00+13:00").status() == 201
      expect desk().get("/requests/1").text_at("status") == status
    }

    expect waits_of("1") == ["120 answered", "180 closed_unanswered", "240 answered"]
    shown = desk().get("/requests/1")
    expect shown.text_at("with_customer.0.status") == "answered"
    expect shown.text_at("with_customer.1.status") == "closed"
  })
}

test "a wait grows with the clock, and a calendar that's supplied later applies to all of it" {
  with_offices(() => {
    expect open("1", "apia", "2027-03-01T16:00:00+13:00").status() == 201
    expect desk().get("/requests/1").int_at("waits.0.minutes") == 360
    expect desk().get("/requests/1").json_at("waits.0.customer_working_minutes") == "null"

    move_clock(12h)
    expect manager().put("/customers/sina", nine_to_five("-11:00")).status() == 201
    shown = desk().get("/requests/1")
    expect shown.text_at("waits.0.ending") == "still_waiting"
    expect shown.int_at("waits.0.minutes") == 1080
    expect shown.int_at("waits.0.office_working_minutes") == 120
    expect shown.int_at("waits.0.customer_working_minutes") == 60  // She wrote on her Sunday.
    expect manager().get("/reports/totals").int_at("offices.0.held.minutes") == 1080
  })
}
