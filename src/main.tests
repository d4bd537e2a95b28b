// These run the real server on a simulated network, disk and clock.
import json
import random
import tasks
import server/access_test { Customer }
import server/request_search
import server/scenarios {
  Reply, TestClient, anonymous, as_user, kill, move_clock, run_command, start,
}
import server/two_worlds
import ./instants { Instant }
import ./samples { nine_to_five }

with scenarios

const tokens = [
  "DESK_TOKENS=desk:[REDACTED]",
  "MANAGER_TOKENS=manager:[REDACTED]",
]

fn with_server(scene: fn()) { scenarios.run(main, settings: tokens, scene) }

fn desk() -> TestClient {
  as_user("desk").with_header("authorization", "Bearer [REDACTED]")
}

fn manager() -> TestClient {
  as_user("manager").with_header("authorization", "Bearer [REDACTED]")
}

test "an office's calendar survives a crash, and can be replaced" {
  with_server(() => {
    expect manager().put("/offices/apia", nine_to_five("+14:00")).status() == 201
    kill()
    start([])
    replaced = manager().put("/offices/apia", nine_to_five("+13:00"))
    expect replaced.status() == 200 and replaced.text_at("utc_offset") == "+13:00"
    expect replaced.text_at("hours.friday.0") == "09:00-17:00"
  })
}

test "only a manager supplies a calendar" {
  with_server(() => {
    for path in ["/offices/apia", "/customers/sina"] {
      expect desk().put(path, nine_to_five("+13:00")).status() == 403
      expect anonymous().put(path, nine_to_five("+13:00")).status() == 401
    }
  })
}

test "a calendar that makes no sense is refused, and the field is named" {
  with_server(() => {
    for (body, field) in [
      (`{"utc_offset":"13","hours":{}}`, "utc_offset"),
      (`{"utc_offset":"+13:00"}`, "hours"),
      (`{"utc_offset":"+13:00","hours":{"friday":["22:00-06:00"]}}`, "hours.friday[0]"),
    ] {
      refused = manager().put("/offices/apia", body)
      expect refused.status() == 400 and refused.text_at("field") == field
    }
  })
}

test "a help desk reads calendars, and an office's is apart from a customer's" {
  with_server(() => {
    expect manager().put("/offices/apia", nine_to_five("+13:00")).status() == 201
    holiday = `"holidays":["2027-04-19"],`
    expect manager().put("/customers/apia", nine_to_five("-11:00", holiday)).status() == 201
    expect desk().get("/offices").json_at("offices") == `["apia"]`
    expect desk().get("/offices/apia").text_at("utc_offset") == "+13:00"
    expect desk().get("/customers/apia").json_at("holidays") == `["2027-04-19"]`
    expect desk().get("/offices/suva").status() == 404
    expect desk().get("/customers/sina").status() == 404
  })
}

// README.md's two offices. The scene's clock starts on Monday 2027-03-01, just after 09:00 UTC.
fn with_offices(scene: fn()) {
  with_server(() => {
    expect manager().put("/offices/apia", nine_to_five("+13:00")).status() == 201
    expect manager().put("/offices/pago-pago", nine_to_five("-11:00")).status() == 201
    scene()
  })
}

// A third office, which README.md doesn't have.
fn add_auckland() {
  expect manager().put("/offices/auckland", nine_to_five("+13:00")).status() == 201
}

fn open(id: Str, office: Str, at: Str, customer: Str = "sina") -> Reply {
  opening = json.object().put("id", id).put("customer", customer).put("office", office)
  desk().post("/requests", opening.put("at", at).finish())
}

fn post(id: Str, kind: Str, at: Str) -> Reply {
  desk().post("/requests/{id}/events", json.object().put("kind", kind).put("at", at).finish())
}

fn hand_off(id: Str, to: Str, at: Str) -> Reply {
  handoff = json.object().put("kind", "handoff").put("to", to).put("at", at)
  desk().post("/requests/{id}/events", handoff.finish())
}

fn refusal(reply: Reply) -> Text { "{reply.status()} {reply.text_at("error")}" }

// These fields of the object at `path`, with spaces between them.
fn fields_at(reply: Reply, path: Str, fields: [Str]) -> Text {
  fields.map(field => reply.json_at("{path}.{field}").replace("\"", "")).join(" ")
}

// The same for each item of the list at `path`.
fn rows_at(reply: Reply, path: Str, fields: [Str]) -> List<Text> {
  List.filled_by(reply.int_at("{path}.size"), index => fields_at(reply, "{path}.{index}", fields))
}

fn waits_of(id: Str) -> List<Text> {
  rows_at(desk().get("/requests/{id}"), "waits", ["minutes", "ending"])
}

test "a request is opened once, at a known office, and not in the future" {
  with_offices(() => {
    expect refusal(open("1", "suva", "2027-02-22T09:00:00Z")) == "400 unknown_office"
    expect refusal(open("1", "apia", "2027-03-01T09:06:00Z")) == "400 in_the_future"
    expect open("1", "apia", "1970-01-01T00:00:00Z").text_at("field") == "at"
    expect open("a/b", "apia", "2027-02-22T09:00:00Z").text_at("field") == "id"
    expect open("1", "apia", "2027-03-01T09:04:00Z").status() == 201
    expect refusal(open("1", "pago-pago", "2027-02-22T09:00:00Z")) == "409 id_taken"
  })
}

test "an event needs a request, a time in that request's life, and for a handoff an office" {
  with_offices(() => {
    at = "2027-02-22T09:00:00Z"
    expect post("1", "reply", at).status() == 404
    expect open("1", "apia", at).status() == 201
    expect refusal(post("1", "reply", "2027-02-22T08:59:59Z")) == "409 before_opening"
    expect refusal(post("1", "reply", "2027-03-02T00:00:00Z")) == "400 in_the_future"
    expect refusal(hand_off("1", "suva", at)) == "400 unknown_office"
    expect post("1", "handoff", at).text_at("field") == "to"
    misplaced = `{"kind":"reply","to":"apia","at":"2027-02-22T09:00:00Z"}`
    expect desk().post("/requests/1/events", misplaced).text_at("field") == "to"
    expect hand_off("1", "pago-pago", at).status() == 201
  })
}

test "a help desk's clock may be five minutes ahead, and no more" {
  with_offices(() => {
    expect open("1", "apia", "2027-02-22T09:00:00Z").status() == 201
    expect refusal(post("1", "reply", "{Clock.now() + 5m + 2s}")) == "400 in_the_future"
    expect post("1", "reply", "{Clock.now() + 5m - 2s}").status() == 201
    expect desk().get("/requests/1").int_at("events.size") == 1
  })
}

// README.md's example is request 1. Sina, in Pago Pago, writes on Thursday afternoon, which is
// Friday in Apia.
fn open_example() {
  expect manager().put("/customers/sina", nine_to_five("-11:00")).status() == 201
  expect open("1", "apia", "2026-11-19T16:00:00-11:00").status() == 201
}

// Apia hands her on after Pago Pago has closed, and Pago Pago answers on its Friday, which is
// Apia's Saturday.
const example_events: List<Text> = [
  `{"kind":"acknowledgment","at":"2026-11-20T16:00:05+13:00"}`,
  `{"kind":"handoff","to":"pago-pago","at":"2026-11-20T17:30:00+13:00"}`,
  `{"kind":"reply","at":"2026-11-20T09:45:00-11:00"}`,
]

fn post_example(events: [Text] = example_events) {
  open_example()
  for event in events {
    expect desk().post("/requests/1/events", event).status() == 201
  }
}

// README.md leaves the request open. This closes it at noon, 135 minutes after its reply.
fn close_example() {
  expect post("1", "closing", "2026-11-20T12:00:00-11:00").status() == 201
}

fn with_example(scene: fn()) {
  with_offices(() => {
    post_example()
    scene()
  })
}

test "a wait is split by who held the request and whether they were open" {
  with_offices(() => {
    post_example(each(example_events, example_events.reversed()))
    close_example()
    shown = desk().get("/requests/1")
    expect shown.text_at("id") == "1" and shown.text_at("customer") == "sina"
    expect shown.text_at("opened_at") == "2026-11-20T03:00:00Z"
    expect shown.text_at("status") == "closed" and shown.text_at("office") == "pago-pago"
    expect shown.int_at("minutes") == 1200 and shown.int_at("waits.size") == 1
    expect shown.text_at("waits.0.ending") == "answered"
    expect shown.int_at("waits.0.minutes") == 1065
    expect shown.int_at("waits.0.office_working_minutes") == 105
    expect shown.int_at("waits.0.customer_working_minutes") == 105
    expect shown.json_at("waits.0.legs.0")
      == `{"office":"apia","from":"2026-11-20T03:00:00Z","until":"2026-11-20T04:30:00Z","working_minutes":60,"closed_minutes":30}`
    expect shown.json_at("waits.0.legs.1")
      == `{"office":"pago-pago","from":"2026-11-20T04:30:00Z","until":"2026-11-20T20:45:00Z","working_minutes":45,"closed_minutes":930}`
    expect shown.json_at("with_customer")
      == `[{"from":"2026-11-20T20:45:00Z","until":"2026-11-20T23:00:00Z","status":"answered","minutes":135,"customer_working_minutes":135}]`
    expect shown.json_at("events.1")
      == `{"at":"2026-11-20T04:30:00Z","kind":"handoff","to":"pago-pago"}`
    expect desk().get("/requests/2").status() == 404
  })
}

test "a customer's next message starts a new wait, and so does a reopening" {
  with_offices(() => {
    expect open("1", "apia", "2027-02-22T09:00:00+13:00").status() == 201
    for (kind, hour, status) in [
      ("reopening", 10, "waiting"),
      ("reply", 11, "answered"),
      ("reopening", 12, "answered"),
      ("customer_message", 13, "waiting"),
      ("acknowledgment", 14, "waiting"),
      ("closing", 16, "closed"),
      ("reopening", 17, "waiting"),
      ("reply", 21, "answered"),
    ] {
      expect post("1", kind, "2027-02-22T{hour}:00:00+13:00").status() == 201
      expect desk().get("/requests/1").text_at("status") == status
    }

    expect waits_of("1") == ["120 answered", "180 closed_unanswered", "240 answered"]
    shown = desk().get("/requests/1")
    expect shown.text_at("with_customer.0.status") == "answered"
    expect shown.text_at("with_customer.1.status") == "closed"
  })
}

test "a wait grows with the clock, and a calendar that's supplied later applies to all of it" {
  with_offices(() => {
    expect open("1", "apia", "2027-03-01T16:00:00+13:00").status() == 201
    expect desk().get("/requests/1").int_at("waits.0.minutes") == 360
    expect desk().get("/requests/1").json_at("waits.0.customer_working_minutes") == "null"

    move_clock(12h)
    expect manager().put("/customers/sina", nine_to_five("-11:00")).status() == 201
    shown = desk().get("/requests/1")
    expect shown.text_at("waits.0.ending") == "still_waiting"
    expect shown.int_at("waits.0.minutes") == 1080
    expect shown.int_at("waits.0.office_working_minutes") == 120
    expect shown.int_at("waits.0.customer_working_minutes") == 60  // She wrote on her Sunday.
    expect manager().get("/reports/totals").int_at("offices.0.held.minutes") == 1080
  })
}

test "each office is charged its own minutes, and the one that replies has the whole wait" {
  with_example(() => {
    close_example()
    add_auckland()
    totals = manager().get("/reports/totals")
    expect totals.text_at("offices.0.office") == "apia"
    expect totals.json_at("offices.0.held")
      == `{"minutes":90,"working_minutes":60,"closed_minutes":30,"customer_working_minutes":60,"customer_unknown_minutes":0}`
    expect totals.int_at("offices.0.responses") == 0
    expect totals.int_at("offices.1.held.minutes") == 0
    expect totals.int_at("offices.2.held.working_minutes") == 45
    expect totals.int_at("offices.2.responses") == 1
    expect totals.int_at("offices.2.response_time.minutes") == 1065
    expect totals.int_at("offices.2.longest_response_minutes") == 1065
    expect totals.int_at("with_customer_minutes") == 135
    expect desk().get("/reports/totals").status() == 403
  })
}

test "a period has its own minutes, and the waits that ended in it" {
  with_example(() => {
    close_example()
    early = manager().get("/reports/totals?until=2026-11-20T17:00:00%2B13:00")
    expect early.int_at("offices.0.held.minutes") == 60
    expect early.int_at("offices.0.still_waiting") == 1 and early.int_at("offices.1.responses") == 0

    late = manager().get("/reports/totals?from=2026-11-20T20:45:00Z")
    expect late.int_at("offices.1.held.minutes") == 0
    expect late.int_at("offices.1.response_time.minutes") == 1065

    backward = "/reports/totals?from=2026-11-21T00:00:00Z&until=2026-11-20T00:00:00Z"
    expect manager().get(backward).text_at("field") == "until"
  })
}

test "a closing on the edge between two periods belongs to the later one" {
  with_offices(() => {
    edge = "2027-02-22T00:00:00Z"
    expect open("1", "apia", "2027-02-21T23:00:00Z").status() == 201
    expect post("1", "closing", edge).status() == 201
    early = manager().get("/reports/totals?until={edge}")
    expect early.int_at("offices.0.still_waiting") == 1
    expect early.int_at("offices.0.closed_unanswered") == 0
    late = manager().get("/reports/totals?from={edge}")
    expect late.int_at("offices.0.still_waiting") == 0
    expect late.int_at("offices.0.closed_unanswered") == 1
  })
}

test "handoffs to a closed office are listed, with why it was closed and when it opens" {
  with_example(() => {
    close_example()
    holiday = nine_to_five("+13:00", `"holidays":["2026-11-09"],`)
    expect manager().put("/offices/auckland", holiday).status() == 201
    expect manager().put("/offices/suva", `{"utc_offset":"+12:00","hours":{}}`).status() == 201
    expect open("2", "apia", "2026-11-09T09:00:00+13:00").status() == 201
    expect hand_off("2", "auckland", "2026-11-09T10:00:00+13:00").status() == 201
    expect hand_off("2", "apia", "2026-11-10T09:00:00+13:00").status() == 201  // just open
    expect post("2", "reply", "2026-11-10T09:30:00+13:00").status() == 201
    expect hand_off("2", "suva", "2026-11-10T10:00:00+13:00").status() == 201

    listed = manager().get("/reports/closed-handoffs")
    expect listed.int_at("total") == 3
    expect listed.text_at("handoffs.0.reason") == "holiday"
    expect listed.json_at("handoffs.1.opens_at") == "null"
    expect listed.json_at("handoffs.1.customer_waiting") == "false"
    expect listed.json_at("handoffs.2")
      == `{"request":"1","at":"2026-11-20T04:30:00Z","from":"apia","to":"pago-pago","customer_waiting":true,"local_time":"2026-11-19 17:30","weekday":"thursday","reason":"outside_hours","opens_at":"2026-11-20T20:00:00Z"}`

    page = manager().get("/reports/closed-handoffs?skip=1&limit=1")
    expect page.int_at("total") == 3 and page.int_at("handoffs.size") == 1
    expect page.text_at("handoffs.0.to") == "suva"
    for limit in [0, 1_001] {
      expect manager().get("/reports/closed-handoffs?limit={limit}").text_at("field") == "limit"
    }

    expect manager().get("/reports/closed-handoffs?skip=9").int_at("handoffs.size") == 0
    expect manager().get("/reports/closed-handoffs?from=2026-11-10T00:00:00Z").int_at("total") == 1
    expect manager().get("/reports/closed-handoffs?until=2026-11-10T00:00:00Z").int_at("total") == 2
    expect desk().get("/reports/closed-handoffs").status() == 403
  })
}

test "a manager is told the opening hour that would help most" {
  with_offices(() => {
    add_auckland()
    expect manager().get("/reports/opening-hour").body == `{"best":null,"by_office":[]}`
    post_example()
    close_example()

    // Pago Pago needed 45 minutes, so the half hour that was left of 17:00-18:00 wouldn't do.
    advice = manager().get("/reports/opening-hour")
    expect advice.json_at("best")
      == `{"office":"pago-pago","weekday":"thursday","hours":"18:00-19:00","minutes_saved":900,"waits_shortened":1}`
    expect advice.int_at("by_office.size") == 1
    expect manager().get("/reports/opening-hour?from=2026-11-21T00:00:00Z").json_at("best")
      == "null"
    expect manager().get("/reports/opening-hour?until=2026-11-20T20:45:00Z").json_at("best")
      == "null"
    expect desk().get("/reports/opening-hour").status() == 403
  })
}

// Each change is a date, and the JSON of the hours from then on.
fn change_pago_pagos_hours(changes: [(Str, Str)]) {
  listed = changes.map(((from, hours)) => "\{\"from\":\"{from}\",\"hours\":{hours}}").join(",")
  calendar = nine_to_five("-11:00", "\"hours_changes\":[{listed}],")
  expect manager().put("/offices/pago-pago", calendar).status() == 200
}

// Nine to five from Monday to Friday, and these shifts too on Thursday.
fn usual_week_and(more_on_thursday: [Str]) -> Text {
  usual: List<Str> = ["09:00-17:00"]
  var week = json.object().put("thursday", usual + more_on_thursday)
  for day in ["monday", "tuesday", "wednesday", "friday"] { week = week.put(day, usual) }
  week.finish()
}

// The opening-hour report's rows. It also checks that `best` is the first, unless that saves
// nothing.
fn advised(query: Str) -> List<Text> {
  advice = manager().get("/reports/opening-hour?{query}")
  rows = List.filled_by(advice.int_at("by_office.size"), index => {
    row = "by_office.{index}"
    hour = fields_at(advice, row, ["office", "weekday", "hours"])
    "{hour}: {advice.int_at("{row}.minutes_saved")} in {advice.int_at("{row}.waits_shortened")}"
  })

  helps = not rows.is_empty() and advice.int_at("by_office.0.minutes_saved") > 0
  expect advice.json_at("best") == if helps { advice.json_at("by_office.0") } else { "null" }
  rows
}

// All time, and a period that ends before any of these tests' changes of hours.
const periods: List<Text> = ["", "until=2026-11-25T00:00:00Z"]

test "once an office works the advised hour, its next best is advised, whatever the period" {
  period = each(periods)
  with_example(() => {
    change_pago_pagos_hours([("2026-12-01", usual_week_and(["18:00-19:00"]))])
    expect advised(period) == ["pago-pago thursday 19:00-20:00: 840 in 1"]
  })
}

test "an hour that two planned shifts cover isn't advised, and one that's a minute short is" {
  period = each(periods)
  with_example(() => {
    change_pago_pagos_hours([("2030-01-07", usual_week_and(["18:00-18:30", "18:30-19:00"]))])
    expect advised(period) == ["pago-pago thursday 19:00-20:00: 840 in 1"]
    change_pago_pagos_hours([("2030-01-07", usual_week_and(["18:00-18:59"]))])
    expect advised(period) == ["pago-pago thursday 18:00-19:00: 900 in 1"]
  })
}

test "an hour that an office has stopped working is advised again" {
  period = each(periods)
  with_example(() => {
    change_pago_pagos_hours([
      ("2026-12-01", usual_week_and(["18:00-19:00"])),
      ("2026-12-15", usual_week_and([])),
    ])

    expect advised(period) == ["pago-pago thursday 18:00-19:00: 900 in 1"]
  })
}

test "a retired office isn't advised to open, and keeps its past totals" {
  with_example(() => {
    november = "/reports/totals?from=2026-11-01T00:00:00Z&until=2026-12-01T00:00:00Z"
    before = manager().get(november)
    change_pago_pagos_hours([("2026-12-01", "\{}")])
    expect manager().get("/reports/opening-hour").body == `{"best":null,"by_office":[]}`
    expect before.status() == 200 and manager().get(november).body == before.body
  })
}

test "an office that no hour would help has a row once days or hours are given" {
  with_example(() => {
    thursday = "pago-pago thursday 18:00-19:00: 900 in 1"
    expect advised("") == [thursday]
    expect advised("days=&hours=") == [thursday]
    expect advised("hours=07:00-19:00") == [thursday, "apia monday 07:00-08:00: 0 in 0"]
    expect advised("days=&hours=00:00-24:00") == [thursday, "apia monday 00:00-01:00: 0 in 0"]
  })
}

test "the opening hour is chosen from the days or the hours that are given" {
  with_example(() => {
    expect advised("hours=07:00-18:00")
      == ["pago-pago friday 07:00-08:00: 120 in 1", "apia monday 07:00-08:00: 0 in 0"]
    expect advised("days=friday")
      == ["pago-pago friday 00:00-01:00: 540 in 1", "apia friday 00:00-01:00: 0 in 0"]
  })
}

test "a manager can ask what one hour would save at each office" {
  with_example(() => {
    expect advised("days=thursday&hours=17:00-18:00")
      == ["pago-pago thursday 17:00-18:00: 30 in 1", "apia thursday 17:00-18:00: 0 in 0"]
    expect advised("days=thursday&hours=23:00-24:00")
      == ["pago-pago thursday 23:00-24:00: 600 in 1", "apia thursday 23:00-24:00: 0 in 0"]
  })
}

test "if no allowed hour would help, each office has the earliest, and none is best" {
  with_example(() => {
    expect advised("days=sunday,saturday,sunday")
      == ["apia saturday 00:00-01:00: 0 in 0", "pago-pago saturday 00:00-01:00: 0 in 0"]
    expect advised("hours=07:00-19:00&from=2026-12-01T00:00:00Z")
      == ["apia monday 07:00-08:00: 0 in 0", "pago-pago monday 07:00-08:00: 0 in 0"]
  })
}

test "a wait that began on a day that isn't allowed still counts for the hours that are" {
  with_example(() => {
    expect open("2", "apia", "2026-11-21T10:00:00+13:00").status() == 201
    expect post("2", "reply", "2026-11-23T09:30:00+13:00").status() == 201
    thursday = "pago-pago thursday 18:00-19:00: 900 in 1"
    monday = "apia monday 07:00-08:00: 120 in 1"
    expect advised("") == ["apia saturday 10:00-11:00: 2820 in 1", thursday]
    expect advised("days=monday,tuesday,wednesday,thursday,friday&hours=07:00-19:00")
      == [thursday, monday]
    expect advised("days=friday,monday&hours=07:00-09:00")
      == [monday, "pago-pago friday 07:00-08:00: 120 in 1"]
  })
}

test "days and hours that make no sense are refused, and the field is named" {
  with_example(() => {
    for (field, values) in [
      ("days", ["Monday", "mon", "monday,", "%20", "monday&days=friday"]),
      ("hours", ["07:30-19:00", "19:00-07:00", "07:00-07:00", "07:00-25:00", "7-19"]),
    ] {
      for value in values {
        refused = manager().get("/reports/opening-hour?{field}={value}")
        expect refused.status() == 400 and refused.text_at("field") == field
      }
    }

    expect desk().get("/reports/opening-hour?days=monday").status() == 403
  })
}

test "a row never has an hour that's already worked, even if that leaves an office without one" {
  with_example(() => {
    expect advised("days=monday&hours=09:00-18:00")
      == ["apia monday 17:00-18:00: 0 in 0", "pago-pago monday 17:00-18:00: 0 in 0"]
    expect advised("days=monday&hours=09:00-17:00").is_empty()

    change_pago_pagos_hours([("2030-01-07", usual_week_and(["18:00-19:00"]))])
    expect advised("days=thursday&hours=18:00-19:00") == ["apia thursday 18:00-19:00: 0 in 0"]
  })
}

test "a retired office has no row, whichever days and hours are given" {
  with_example(() => {
    change_pago_pagos_hours([("2026-12-01", "\{}")])
    expect advised("hours=07:00-19:00") == ["apia monday 07:00-08:00: 0 in 0"]
  })
}

// Hands the example's request to Apia and back, on Pago Pago's Friday morning.
fn undo_a_handoff(out_at: Str, back_at: Str) {
  expect hand_off("1", "apia", "2026-11-20T{out_at}-11:00").status() == 201
  expect hand_off("1", "pago-pago", "2026-11-20T{back_at}-11:00").status() == 201
}

test "a handoff that's undone within its minute leaves the advice alone, and is still shown" {
  with_example(() => {
    undo_a_handoff("09:44:00", each("09:44:00", "09:44:59"))
    expect advised("") == ["pago-pago thursday 18:00-19:00: 900 in 1"]
    expect desk().get("/requests/1").int_at("waits.0.legs.size") == 4
    expect manager().get("/reports/closed-handoffs").int_at("total") == 2
  })
}

test "an office that held a wait into the next minute takes its turn in the replay" {
  with_example(() => {
    undo_a_handoff("09:43:59", "09:44:00")
    expect advised("") == ["apia saturday 09:00-10:00: 1 in 1"]
  })
}

test "the office that replies takes its turn, even within the minute that it got the wait" {
  with_example(() => {
    expect open("2", "pago-pago", "2026-11-26T17:30:00-11:00").status() == 201
    expect hand_off("2", "apia", "2026-11-27T09:45:00-11:00").status() == 201
    expect post("2", "reply", "2026-11-27T09:45:30-11:00").status() == 201
    expect advised("from=2026-11-24T00:00:00Z").is_empty()
  })
}

// The JSON of one entry.
fn target(
  from: Str = "2026-11-01T00:00:00Z",
  clock: Str = "office",
  first_reply: Int = 90,
  next_reply: Int = 240,
) -> Text {
  json.object()
    .put("from", from)
    .put("clock", clock)
    .put("first_reply", first_reply)
    .put("next_reply", next_reply)
    .finish()
}

fn target_list(entries: [Text]) -> Text { "\{\"targets\":[{entries.join(",")}]}" }

fn put_targets(entries: [Text]) -> Reply { manager().put("/targets", target_list(entries)) }

test "the targets start empty, are a manager's to replace, and survive a crash" {
  with_server(() => {
    expect desk().get("/targets").body == `{"targets":[]}`
    expect desk().put("/targets", target_list([target()])).status() == 403
    expect put_targets([target(first_reply: 5), target("2026-12-01T00:00:00Z")]).status() == 200
    expect put_targets([target()]).status() == 200
    kill()
    start([])
    expect desk().get("/targets").body
      == `{"targets":[{"from":"2026-11-01T00:00:00Z","clock":"office","first_reply":90,"next_reply":240}]}`
    expect put_targets([]).status() == 200
    expect desk().get("/targets").body == `{"targets":[]}`
  })
}

// Entries a minute apart, with the shortest and the longest target.
fn many_targets(count: Size) -> List<Text> {
  first = samples.minute("2026-11-01T00:00:00Z")
  List.filled_by(count, index => {
    target("{Instant.start_of(first + index)}", "customer", 1, 100_000)
  })
}

test "targets that make no sense are refused, and change nothing" {
  with_server(() => {
    expect put_targets(many_targets(100)).status() == 200
    refused: List<List<Text>> = [
      [target(first_reply: 0)],
      [target(next_reply: 100_001)],
      [target(clock: "wall")],
      [`{"from":"2026-11-01T00:00:00Z","clock":"office","first_reply":90}`],
      [target(), target("2026-11-01T00:00:30Z")],
      many_targets(2).reversed(),
      many_targets(101),
    ]

    for entries in refused { expect put_targets(entries).status() == 400 }
    for body in [`{}`, `{"targets":null}`] {
      expect manager().put("/targets", body).status() == 400
    }

    expect desk().get("/targets").body == target_list(many_targets(100))
  })
}

fn with_target(scene: fn()) {
  with_example(() => {
    expect put_targets([target()]).status() == 200
    scene()
  })
}

// Describes the target at this path of a reply.
fn target_at(shown: Reply, path: Str) -> Text {
  if shown.json_at(path) == "null" { return "none" }
  fields = ["kind", "clock", "minutes", "used_minutes", "due_at", "outcome", "missed_by"]
  fields_at(shown, path, fields)
}

fn target_of(id: Str, wait: Int = 0) -> Text {
  target_at(desk().get("/requests/{id}"), "waits.{wait}.target")
}

test "a wait is measured against the targets as they now stand" {
  with_example(() => {
    expect target_of("1") == "none"
    expect put_targets([target()]).status() == 200
    expect desk().get("/requests/1").json_at("waits.0.target")
      == `{"kind":"first_reply","clock":"office","minutes":90,"used_minutes":105,"due_at":"2026-11-20T20:30:00Z","outcome":"missed","missed_by":"apia"}`

    for (first_reply, expected) in [
      (105, "first_reply office 105 105 2026-11-20T20:45:00Z met null"),
      (104, "first_reply office 104 105 2026-11-20T20:44:00Z missed apia"),
      (60, "first_reply office 60 105 2026-11-20T20:00:00Z missed apia"),
    ] {
      expect put_targets([target(first_reply: first_reply)]).status() == 200
      expect target_of("1") == expected
    }
  })
}

test "a next reply is on time until the end of the minute that it's due in" {
  (at, expected) = each(
    ("09:00:59", "next_reply office 240 240 2026-11-23T20:00:00Z met null"),
    ("09:01:00", "next_reply office 240 241 2026-11-23T20:00:00Z missed pago-pago"),
  )

  with_target(() => {
    expect post("1", "customer_message", "2026-11-20T13:00:00-11:00").status() == 201
    expect post("1", "reply", "2026-11-23T{at}-11:00").status() == 201
    expect target_of("1", wait: 1) == expected
  })
}

test "the customer's clock runs while the office is closed, if they have a calendar" {
  with_example(() => {
    expect put_targets([target(clock: "customer")]).status() == 200
    for customer in ["sina", "tavita"] {
      expect open(customer, "apia", "2026-11-20T10:00:00-11:00", customer).status() == 201
      expect post(customer, "reply", "2026-11-23T09:10:00+13:00").status() == 201
      expect desk().get("/requests/{customer}").int_at("waits.0.office_working_minutes") == 10
    }

    expect target_of("sina") == "first_reply customer 90 420 2026-11-20T22:30:00Z missed apia"
    expect target_of("tavita") == "first_reply office 90 10 2026-11-22T21:30:00Z met null"
  })
}

test "a wait keeps the entry that it began under, and a closing isn't a first reply" {
  with_example(() => {
    shorter = target("2026-11-24T09:30:00-11:00", first_reply: 30)
    expect put_targets([target(), shorter]).status() == 200
    expect open("2", "pago-pago", "2026-11-24T09:00:00-11:00").status() == 201
    expect post("2", "closing", "2026-11-24T10:00:00-11:00").status() == 201
    expect post("2", "reopening", "2026-11-24T11:00:00-11:00").status() == 201
    expect hand_off("2", "apia", "2026-11-24T11:15:00-11:00").status() == 201
    expect post("2", "closing", "2026-11-24T12:00:00-11:00").status() == 201
    expect target_of("2", wait: 0) == "first_reply office 90 60 2026-11-24T21:30:00Z closed null"
    expect target_of("2", wait: 1)
      == "first_reply office 30 60 2026-11-24T22:30:00Z missed pago-pago"
    expect target_of("1") == "first_reply office 90 105 2026-11-20T20:30:00Z missed apia"
  })
}

fn with_three_unanswered(scene: fn()) {
  with_target(() => {
    expect open("a", "apia", "2026-11-20T16:30:00+13:00").status() == 201
    expect open("b", "pago-pago", "2026-11-19T16:45:00-11:00").status() == 201
    expect open("c", "apia", "2026-10-30T09:00:00+13:00").status() == 201
    scene()
  })
}

// The requests in a page of the waiting list.
fn order_of(listed: Reply) -> List<Text> { rows_at(listed, "waiting", ["request"]) }

test "the waiting list has those with no due time first, and then the rest as they're due" {
  with_three_unanswered(() => {
    early = desk().get("/waiting?until=2026-11-20T04:00:00Z")
    expect early.int_at("total") == 4 and order_of(early) == ["c", "b", "1", "a"]
    expect early.json_at("waiting.0")
      == `{"request":"c","customer":"sina","office":"apia","from":"2026-10-29T20:00:00Z","minutes":30720,"target":null}`
    expect early.text_at("waiting.2.office") == "apia"
    expect [1, 2, 3].map(row => target_at(early, "waiting.{row}.target")) == [
      "first_reply office 90 15 2026-11-20T21:15:00Z running null",
      "first_reply office 90 60 2026-11-22T20:30:00Z running null",
      "first_reply office 90 30 2026-11-22T21:00:00Z running null",
    ]

    later = desk().get("/waiting?until=2026-11-20T20:31:00Z")
    expect order_of(later) == ["c", "1", "b", "a"]
    expect later.text_at("waiting.1.office") == "pago-pago"
    expect later.int_at("waiting.1.minutes") == 1_051
    expect target_at(later, "waiting.1.target")
      == "first_reply office 90 91 2026-11-20T20:30:00Z missed apia"

    current = desk().get("/waiting")
    expect order_of(current) == ["c", "b", "a"]
    expect [1, 2].all(row => current.text_at("waiting.{row}.target.outcome") == "missed")
    expect desk().get("/waiting?until=2030-01-01T00:00:00Z").body == current.body
  })
}

test "the waiting list is read by office and in pages" {
  with_three_unanswered(() => {
    add_auckland()
    page = desk().get("/waiting?until=2026-11-20T04:00:00Z&office=apia&skip=1&limit=1")
    expect page.int_at("total") == 3 and order_of(page) == ["1"]
    expect desk().get("/waiting?skip=9").body == `{"total":3,"waiting":[]}`
    expect desk().get("/waiting?office=auckland").body == `{"total":0,"waiting":[]}`
    expect desk().get("/waiting?office=").int_at("total") == 3
    expect desk().get("/waiting?until=2000-01-01T00:00:00Z").int_at("total") == 0
    for office in ["suva", "a%2Fb", "a".repeat(9_000)] {
      expect refusal(desk().get("/waiting?office={office}")) == "400 unknown_office"
    }

    for (field, value) in [("limit", "0"), ("limit", "1001"), ("skip", "-1"), ("until", "soon")] {
      expect desk().get("/waiting?{field}={value}").text_at("field") == field
    }
  })
}

test "a request at a retired office heads the list, until it's handed on" {
  with_target(() => {
    change_pago_pagos_hours([("2026-12-01", "\{}")])
    expect open("d", "apia", "2026-11-30T09:00:00+13:00").status() == 201
    expect open("e", "pago-pago", "2026-11-30T16:00:00-11:00").status() == 201
    stranded = desk().get("/waiting")
    expect order_of(stranded) == ["e", "d"]
    expect target_at(stranded, "waiting.0.target") == "first_reply office 90 60 null running null"
    expect stranded.text_at("waiting.1.target.due_at") == "2026-11-29T21:30:00Z"

    expect hand_off("e", "apia", "2026-12-03T09:00:00+13:00").status() == 201
    handed_on = desk().get("/waiting")
    expect order_of(handed_on) == ["d", "e"]
    expect handed_on.text_at("waiting.1.target.due_at") == "2026-12-02T20:30:00Z"
    expect handed_on.text_at("waiting.1.target.outcome") == "missed"
    expect handed_on.text_at("waiting.1.target.missed_by") == "pago-pago"
  })
}

// Describes each count of the targets report that isn't 0.
fn counts_in(query: Str) -> List<Text> {
  report = manager().get("/reports/targets?{query}")
  var found = List<Text>()
  for index in 0..report.int_at("offices.size") {
    for field in ["first_reply.met", "first_reply.missed", "next_reply.met", "next_reply.missed"] {
      count = report.int_at("offices.{index}.{field}")
      if count != 0 {
        found.push("{report.text_at("offices.{index}.office")} {field} {count}")
      }
    }
  }

  found
}

test "the targets report lists every office, and a met wait is for the one that answered" {
  with_example(() => {
    add_auckland()
    zeros = `"first_reply":{"met":0,"missed":0},"next_reply":{"met":0,"missed":0}`
    offices = ["apia", "auckland", "pago-pago"].map(id => "\{\"office\":\"{id}\",{zeros}}")
    expect manager().get("/reports/targets").body == "\{\"offices\":[{offices.join(",")}]}"
    expect desk().get("/reports/targets").status() == 403

    expect put_targets([target(first_reply: 105)]).status() == 200
    expect counts_in("") == ["pago-pago first_reply.met 1"]
    expect post("1", "customer_message", "2026-11-20T13:00:00-11:00").status() == 201
    expect counts_in("") == ["pago-pago first_reply.met 1", "pago-pago next_reply.missed 1"]
  })
}

test "a miss counts in the minute that it was due, and a late reply can take it back" {
  with_three_unanswered(() => {
    expect counts_in("until=2026-11-20T20:30:00Z").is_empty()
    expect counts_in("from=2026-11-20T20:30:00Z&until=2026-11-21T00:00:00Z")
      == ["apia first_reply.missed 1", "pago-pago first_reply.missed 1"]
    expect counts_in("from=2026-11-21T00:00:00Z&until=2026-12-01T00:00:00Z")
      == ["apia first_reply.missed 1"]

    expect post("b", "reply", "2026-11-20T10:00:00-11:00").status() == 201
    expect post("a", "reply", "2026-12-02T10:00:00+13:00").status() == 201
    expect counts_in("from=2026-11-01T00:00:00Z&until=2026-12-01T00:00:00Z")
      == ["apia first_reply.missed 2", "pago-pago first_reply.met 1"]
    expect counts_in("from=2026-12-01T00:00:00Z").is_empty()
  })
}

// The offices and the target are README.md's. Sina wrote on Monday evening, and her request was
// closed, with no reply so far, half an hour after Pago Pago opened.
fn with_closed_request(scene: fn()) {
  with_target(() => {
    expect open("2", "pago-pago", "2026-11-23T18:00:00-11:00").status() == 201
    expect post("2", "closing", closed_at).status() == 201
    scene()
  })
}

const closed_at = "2026-11-24T09:30:00-11:00"

// Each office's responses, and the waits that it closed unanswered.
fn endings_in(query: Str) -> List<Text> {
  totals = manager().get("/reports/totals?{query}")
  rows_at(totals, "offices", ["office", "responses", "closed_unanswered"])
}

fn expect_answered_and_closed() {
  shown = desk().get("/requests/2")
  expect shown.text_at("status") == "closed" and shown.int_at("events.size") == 2
  expect [0, 1].map(index => shown.text_at("events.{index}.kind")).sorted() == ["closing", "reply"]
  expect waits_of("2") == ["930 answered"]
  expect shown.int_at("waits.0.office_working_minutes") == 30
  expect shown.text_at("waits.0.target.outcome") == "met"

  period = "from=2026-11-24T00:00:00Z"
  expect endings_in(period).has("pago-pago 1 0")
  expect counts_in(period) == ["pago-pago first_reply.met 1"]
  expect advised(period) == ["pago-pago monday 18:00-19:00: 900 in 1"]

  expect post("2", "customer_message", "2026-11-24T10:00:00-11:00").status() == 201
  expect desk().get("/requests/2").text_at("waits.1.target.kind") == "next_reply"
}

test "a reply counts even if the closing at its instant was posted first" {
  with_closed_request(() => {
    expect post("2", "reply", closed_at).status() == 201
    expect_answered_and_closed()
  })
}

// The data folder of a server whose tickets were at version 1. It was sent README.md's example and
// target, and then request 2, its closing and its reply.
const version_1_data = embed "saved_by_version_1/"

test "a reply that was saved after the closing at its instant counts too" {
  paths = version_1_data.map(((name, _)) => "data/{name}")
  files = List.filled_by(paths.size, index => (paths[index][..], version_1_data[index].1))
  scenarios.run(main, settings: tokens, files: files, () => {
    expect_answered_and_closed()
    kill()
    start([])
    expect waits_of("1") == ["1065 answered"] and waits_of("2")[0] == "930 answered"
  })
}

test "a reply that's any later than the closing answers nothing" {
  with_closed_request(() => {
    expect post("2", "reply", "2026-11-24T09:30:{each("01", "00.000001")}-11:00").status() == 201
    expect waits_of("2") == ["930 closed_unanswered"]
  })
}

test "a reply at its closing's instant is for the office that closed the request" {
  with_closed_request(() => {
    expect hand_off("2", "apia", closed_at).status() == 201
    expect post("2", "reply", closed_at).status() == 201
    expect waits_of("2") == ["930 answered"]
    expect endings_in("from=2026-11-24T00:00:00Z") == ["apia 0 0", "pago-pago 1 0"]
    shown = desk().get("/requests/2")
    expect shown.text_at("office") == "apia" and shown.text_at("status") == "closed"
  })
}

test "a reply that finds its request open again answers the new wait" {
  with_closed_request(() => {
    expect post("2", each("reopening", "customer_message"), closed_at).status() == 201
    expect post("2", "reply", closed_at).status() == 201
    expect waits_of("2") == ["930 closed_unanswered", "0 answered"]
  })
}

fn tag_of(path: Str) -> Text { manager().get(path).header("etag") }

fn put_if(tags: Str, path: Str, body: Str) -> Reply {
  manager().with_header("if-match", tags).put(path, body)
}

test "a manager who sends the tag that they read doesn't undo another's holiday" {
  with_target(() => {
    read_by_both = tag_of("/offices/apia")
    with_holiday = nine_to_five("+13:00", `"holidays":["2026-11-20"],`)
    expect put_if(read_by_both, "/offices/apia", with_holiday).status() == 200

    new_hours = nine_to_five("+13:00", `"hours_changes":[{"from":"2027-06-01","hours":{}}],`)
    expect refusal(put_if(read_by_both, "/offices/apia", new_hours)) == "412 precondition_failed"
    expect desk().get("/offices/apia").json_at("holidays") == `["2026-11-20"]`
    expect target_of("1") == "first_reply office 90 45 2026-11-20T21:30:00Z met null"
    expect desk().with_header("if-match", read_by_both).put("/offices/apia", new_hours).status()
      == 403

    latest = tag_of("/offices/apia")
    kill()
    start([])
    change_pago_pagos_hours([("2026-12-01", "\{}")])
    expect put_if(latest, "/offices/apia", new_hours).status() == 200
    expect put_if("*", "/offices/apia", new_hours).status() == 200
    expect manager().put("/offices/apia", new_hours).status() == 200
  })
}

test "a stale tag is refused for a customer's calendar and for the targets too" {
  (path, body) = each(
    ("/customers/sina", nine_to_five("-10:00")),
    ("/targets", target_list([target(first_reply: 30)])),
  )

  with_target(() => {
    (stale, original) = (tag_of(path), manager().get(path).body)
    expect put_if(stale, path, body).status() == 200
    expect put_if(stale, path, original).status() == 412
    expect manager().get(path).body != original
  })
}

test "nothing matches a calendar that isn't there, but the empty list of targets is there" {
  with_example(() => {
    for path in ["/offices/auckland", "/customers/tavita"] {
      for tags in ["*", tag_of("/offices/apia")] {
        expect put_if(tags, path, nine_to_five("+13:00")).status() == 412
        expect manager().get(path).status() == 404
      }
    }

    expect put_if("*", "/targets", target_list([target()])).status() == 200
  })
}

test "If-Match takes a list of tags, and compares them strongly" {
  with_example(() => {
    (path, body) = ("/offices/apia", nine_to_five("+13:00"))
    tag = tag_of(path)
    many = List.filled_by(300, number => "\"{number.zero_pad(64)}\"").join(", ")
    for tags in ["\"a,b\", {tag}", "{tag},W/\"a\"", ", {tag} ,\t,", "{many}, {tag}"] {
      expect put_if(tags, path, body).status() == 200
    }

    for tags in ["W/{tag}", tag.replace("\"", ""), `"a", "b"`, `"*"`, `"a,*,b"`, many, ","] {
      expect put_if(tags, path, body).status() == 412
    }
  })
}

test "a PUT without If-Match goes through, whatever other conditions it has" {
  (name, value) =
    each(("if-none-match", "*"), ("if-unmodified-since", "Sat, 01 Jan 2000 00:00:00 GMT"))
  with_example(() => {
    careful = manager().with_header(name, value)
    expect careful.put("/offices/apia", nine_to_five("+13:00")).status() == 200
    expect careful.put("/offices/auckland", nine_to_five("+13:00")).status() == 201
  })
}

const editable_paths: List<Text> = [
  "/offices/apia", "/offices/pago-pago", "/customers/sina", "/targets",
]

// Each differs from the first in one field, and two only differ in the order of their holidays.
fn versions_of(path: Str) -> List<Text> {
  if path == "/targets" {
    entries = [
      target(),
      target("2026-11-01T00:00:01Z"),
      target(clock: "customer"),
      target(first_reply: 91),
      target(next_reply: 241),
    ]
    return entries.map(entry => target_list([entry])) + [target_list([])]
  }

  [
    nine_to_five("+13:00"),
    nine_to_five("+14:00"),
    nine_to_five("+13:00").replace("17:00", "17:01"),
    nine_to_five("+13:00", samples.auckland_winter),
    nine_to_five("+13:00", `"hours_changes":[{"from":"2027-06-01","hours":{}}],`),
    nine_to_five("+13:00", `"holidays":["2026-11-20","2026-12-25"],`),
    nine_to_five("+13:00", `"holidays":["2026-12-25","2026-11-20"],`),
  ]
}

test "a PUT with a tag goes through exactly when what was read with it still stands" (seed: u64) {
  with_example(() => {
    var rng = random.new(seed)
    var reads = editable_paths.map(path => (copy path, manager().get(path)))
    for _ in 0..30 {
      if rng.below(15) == 0 {
        kill()
        start([])
      }

      (path, read) = copy reads[rng.below(reads.size)]
      versions = versions_of(path)
      body = versions[rng.below(versions.size)]
      before = manager().get(path)
      is_careful = rng.below(4) > 0
      put = if is_careful {
        put_if(read.header("etag"), path, body)
      } else {
        manager().put(path, body)
      }

      after = manager().get(path)
      if is_careful and before.body != read.body {
        expect put.status() == 412 and after.body == before.body
      } else {
        expect put.status() == 200 and after.body == put.body
      }

      expect (after.header("etag") == read.header("etag")) == (after.body == read.body)
      reads.push((path, after))
    }
  })
}

test "of managers who edit what they all read at once, just one succeeds, and that edit stays" {
  path = editable_paths[each(0, 2, 3)]
  with_example(() => {
    (tag, versions) = (tag_of(path), versions_of(path))
    replies = simulate(only: [], () => tasks.map_index(3, i => put_if(tag, path, versions[i + 1])))
    expect replies.map(reply => reply.status()).sorted() == [200, 412, 412]
    expect manager().get(path).body == replies.first_where(reply => reply.status() == 200)?.body
  })
}

// On Monday evening, Sina's out-of-office notice and Apia's acknowledgment answer each other until
// her request has 999 events.
fn with_mail_loop(scene: fn()) {
  with_offices(() => {
    opened_at = "2026-11-16T18:00:00+13:00"
    expect open("1", "apia", opened_at).status() == 201
    for number in 1..=999 {
      kind = if number % 2 == 1 { "acknowledgment" } else { "customer_message" }
      expect post("1", kind, "{samples.instant(opened_at).moment() + 30s * number}").status() == 201
    }

    scene()
  })
}

fn tuesday(time_of_day: Str) -> Text { "2026-11-17T{time_of_day}:00+13:00" }

fn expect_no_room(kind: Str, at: Str) {
  before = desk().get("/requests/1").json_at("events")
  expect refusal(post("1", kind, at)) == "409 too_many_events"
  expect desk().get("/requests/1").json_at("events") == before
}

test "after a mail loop, the loop is refused and the real conversation is measured" {
  with_mail_loop(() => {
    expect_no_room("acknowledgment", tuesday("08:00"))
    expect_no_room("customer_message", tuesday("08:00"))
    expect post("1", "reply", tuesday("09:30")).status() == 201
    answered = desk().get("/requests/1")
    expect answered.int_at("waits.size") == 1 and answered.text_at("waits.0.ending") == "answered"
    expect answered.int_at("waits.0.minutes") == 930
    expect answered.int_at("waits.0.office_working_minutes") == 30

    expect post("1", "customer_message", tuesday("10:00")).status() == 201
    expect_no_room("customer_message", tuesday("10:05"))
    expect_no_room("customer_message", tuesday("09:00"))
    expect hand_off("1", "pago-pago", tuesday("10:10")).status() == 201
    expect post("1", "reply", tuesday("10:40")).status() == 201
    expect post("1", "closing", tuesday("10:45")).status() == 201
    closed = desk().get("/requests/1")
    expect closed.text_at("status") == "closed" and closed.int_at("events.size") == 1_004
    expect closed.text_at("waits.1.ending") == "answered" and closed.int_at("waits.1.minutes") == 40
    expect rows_at(closed, "waits.1.legs", ["office", "working_minutes"])
      == ["apia 10", "pago-pago 30"]
  })
}

test "a mail loop that was saved as closed unanswered takes its reply late" {
  with_mail_loop(() => {
    expect post("1", "closing", tuesday("09:31")).status() == 201
    kill()
    start([])
    expect post("1", "reply", tuesday("09:30")).status() == 201
    expect desk().get("/requests/1").text_at("status") == "closed"
    totals = manager().get("/reports/totals")
    expect totals.text_at("offices.0.office") == "apia"
    expect totals.int_at("offices.0.responses") == 1
    expect totals.int_at("offices.0.closed_unanswered") == 0
  })
}

test "a request takes 1,100 events, and the last has to close it" {
  with_mail_loop(() => {
    first = samples.instant(tuesday("09:30")).moment()
    for minutes in 0..100 {
      expect post("1", "reply", "{first + 1m * minutes}").status() == 201
    }

    expect_no_room("reply", tuesday("11:10"))
    expect_no_room("closing", tuesday("11:00"))
    expect post("1", "closing", tuesday("11:10")).status() == 201
    expect_no_room("reopening", tuesday("11:20"))
  })
}

test "when two desks open the same request at once, only one succeeds" {
  with_offices(() => {
    statuses = simulate(only: [], () => tasks.map_index(2, i => {
      open("1", ["apia", "pago-pago"][i], "2027-02-22T09:00:00Z").status()
    }))

    expect statuses.has(201) and statuses.has(409)
    expect desk().get("/requests/1").text_at("office")
      == if statuses[0] == 201 { "apia" } else { "pago-pago" }
  })
}

// Posts one of the example's three events, with a retry key.
fn post_part(part: Int) -> Reply {
  desk()
    .with_header("idempotency-key", "part-{part}")
    .post("/requests/1/events", example_events[part])
}

fn expect_each_part_once() {
  shown = desk().get("/requests/1")
  expect shown.int_at("events.size") == 3 and shown.int_at("waits.0.minutes") == 1065
  expect shown.int_at("waits.0.legs.1.working_minutes") == 45
}

test "events that are posted at once are all kept, and give the same wait in any order" {
  with_offices(() => {
    open_example()
    statuses = simulate(only: [], () => tasks.map_index(3, part => post_part(part).status()))
    expect statuses == [201, 201, 201]
    expect_each_part_once()
  })
}

test "a desk that polls while others write sees each request once, with one of the targets" {
  with_three_unanswered(() => {
    replies = simulate(only: [], () => tasks.map_index(4, caller => match caller {
      0 => put_targets([target(first_reply: 30)])
      1 => put_targets([target(first_reply: 60)])
      2 => hand_off("a", "pago-pago", "2026-11-20T16:45:00+13:00")
      else => desk().get("/waiting")
    }))

    expect replies.map(reply => reply.status()) == [200, 200, 201, 200]
    expect order_of(replies[3]).sorted() == ["a", "b", "c"]
    seen = replies[3].int_at("waiting.1.target.minutes")
    expect seen is 30 | 60 | 90 and replies[3].int_at("waiting.2.target.minutes") == seen
    saved = desk().get("/targets").body
    expect saved == replies[0].body or saved == replies[1].body
  })
}

test "whatever fails, an accepted event is kept, and a retry doesn't record it twice" {
  with_offices(() => {
    open_example()
    replies = simulate(() => tasks.map_index(3, part => post_part(part)))
    saved = desk().get("/requests/1").json_at("events")
    for reply in replies {
      if reply.end is :status(201) { expect saved.contains(reply.body) }
    }

    for part in 0..3 { expect post_part(part).status() == 201 }
    expect_each_part_once()
  })
}

test "a stranger sees nothing" {
  with_example(() => {
    for stranger in [anonymous(), anonymous().with_header("authorization", "Bearer a-guess")] {
      for path in [
        "/offices",
        "/offices/apia",
        "/customers/sina",
        "/requests/1",
        "/targets",
        "/waiting",
        "/reports/totals",
        "/reports/closed-handoffs",
        "/reports/opening-hour",
        "/reports/targets",
      ] {
        expect stranger.get(path).status() == 401
      }

      expect stranger.put("/targets", target_list([])).status() == 401
      expect stranger.post("/requests", "\{}").status() == 401
      expect stranger.post("/requests/1/events", "\{}").status() == 401
    }
  })
}

test "a stranger can't tell what has been stored" {
  two_worlds.run(with_offices, worlds => {
    _ = worlds.secretly(
      owner: manager(),
      outsiders: [anonymous(), as_user("guest").with_header("authorization", "Bearer a-guess")],
      () => {
        _ = manager().put("/customers/sina", nine_to_five("-11:00"))
        _ = put_targets([target()])
        open("sinas-request", "apia", "2027-02-22T09:00:00Z")
      },
    )
  })
}

test "a help desk that has a manager's name is still a help desk" {
  scenarios.run(main, settings: ["DESK_TOKENS=manager:[REDACTED]", tokens[1]], () => {
    expect desk().put("/offices/apia", nine_to_five("+13:00")).status() == 403
    expect desk().get("/reports/totals").status() == 403
    expect manager().get("/reports/totals").status() == 200
  })
}

test "the server won't start if a help desk has a manager's token" {
  scenarios.run(main, autostart: false, settings: tokens, () => {
    ended = run_command("DESK_TOKENS=desk:[REDACTED]")
    expect ended.exit_code == 2 and ended.stderr.contains("a help desk has a manager's token")
  })
}

// Everyone works for one company, so the search's "customers" share their people and their data.
fn set_up_search(name: Str) -> Customer {
  _ = manager().put("/offices/{name}", nine_to_five("+13:00"))
  _ = manager().put("/customers/sina", nine_to_five("-11:00"))
  _ = put_targets([target()])
  _ = open(name, name, "2027-02-19T16:00:00+13:00")
  _ = hand_off(name, name, "2027-02-19T18:00:00+13:00")
  _ = post(name, "reply", "2027-02-22T10:00:00+13:00")
  Customer { people: [manager(), desk()] }
}

test "no sequence of requests breaks a rule or gets a 500" (seed: request_search.Seed) {
  request_search.run(with_server, seed, set_up_search)
}
