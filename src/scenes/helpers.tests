// The tests in this folder run the real server on a simulated network, disk and clock. Each file
// has one subject. These are the callers, steps, starting points and readers that they share.
import json
import server/scenarios { Reply, TestClient, as_user }
import ../main
import ../samples { nine_to_five }

pub const tokens = [
  "DESK_TOKENS=desk:[REDACTED]",
  "MANAGER_TOKENS=manager:[REDACTED]",
]

pub fn with_server(scene: fn()) { scenarios.run(main.main, settings: tokens, scene) }

pub fn desk() -> TestClient {
  as_user("desk").with_header("authorization", "Bearer [REDACTED]")
}

pub fn manager() -> TestClient {
  as_user("manager").with_header("authorization", "Bearer [REDACTED]")
}

pub fn open(id: Str, office: Str, at: Str, customer: Str = "sina") -> Reply {
  opening = json.object().put("id", id).put("customer", customer).put("office", office)
  desk().post("/requests", opening.put("at", at).finish())
}

pub fn post(id: Str, kind: Str, at: Str) -> Reply {
  desk().post("/requests/{id}/events", json.object().put("kind", kind).put("at", at).finish())
}

pub fn hand_off(id: Str, to: Str, at: Str) -> Reply {
  handoff = json.object().put("kind", "handoff").put("to", to).put("at", at)
  desk().post("/requests/{id}/events", handoff.finish())
}

// The JSON of one entry.
pub fn target(
  from: Str = "2026-11-01T00:00:00Z",
  clock: Str = "office",
  first_reply: Int = 90,
  next_reply: Int = 240,
) -> Text {
  json.object()
    .put("from", from)
    .put("clock", clock)
    .put("first_reply", first_reply)
    .put("next_reply", next_reply)
    .finish()
}

pub fn target_list(entries: [Text]) -> Text { "\{\"targets\":[{entries.join(",")}]}" }

pub fn put_targets(entries: [Text]) -> Reply { manager().put("/targets", target_list(entries)) }

// README.md's two offices. The scene's clock starts on Monday 2027-03-01, just after 09:00 UTC.
pub fn with_offices(scene: fn()) {
  with_server(() => {
    expect manager().put("/offices/apia", nine_to_five("+13:00")).status() == 201
    expect manager().put("/offices/pago-pago", nine_to_five("-11:00")).status() == 201
    scene()
  })
}

// A third office, which README.md doesn't have.
pub fn add_auckland() {
  expect manager().put("/offices/auckland", nine_to_five("+13:00")).status() == 201
}

// README.md's example is request 1. Sina, in Pago Pago, writes on Thursday afternoon, which is
// Friday in Apia.
pub fn open_example() {
  expect manager().put("/customers/sina", nine_to_five("-11:00")).status() == 201
  expect open("1", "apia", "2026-11-19T16:00:00-11:00").status() == 201
}

// Apia hands her on after Pago Pago has closed, and Pago Pago answers on its Friday, which is
// Apia's Saturday.
pub const example_events: List<Text> = [
  `{"kind":"acknowledgment","at":"2026-11-20T16:00:05+13:00"}`,
  `{"kind":"handoff","to":"pago-pago","at":"2026-11-20T17:30:00+13:00"}`,
  `{"kind":"reply","at":"2026-11-20T09:45:00-11:00"}`,
]

pub fn post_example(events: [Text] = example_events) {
  open_example()
  for event in events {
    expect desk().post("/requests/1/events", event).status() == 201
  }
}

// README.md leaves the request open. This closes it at noon, 135 minutes after its reply.
pub fn close_example() {
  expect post("1", "closing", "2026-11-20T12:00:00-11:00").status() == 201
}

pub fn with_example(scene: fn()) {
  with_offices(() => {
    post_example()
    scene()
  })
}

// The example, and README.md's one target entry.
pub fn with_target(scene: fn()) {
  with_example(() => {
    expect put_targets([target()]).status() == 200
    scene()
  })
}

// Adds requests a, b and c, which are still waiting. c is from before the target.
pub fn with_three_unanswered(scene: fn()) {
  with_target(() => {
    expect open("a", "apia", "2026-11-20T16:30:00+13:00").status() == 201
    expect open("b", "pago-pago", "2026-11-19T16:45:00-11:00").status() == 201
    expect open("c", "apia", "2026-10-30T09:00:00+13:00").status() == 201
    scene()
  })
}

// Each change is a date, and the JSON of the hours from then on.
pub fn change_pago_pagos_hours(changes: [(Str, Str)]) {
  listed = changes.map(((from, hours)) => "\{\"from\":\"{from}\",\"hours\":{hours}}").join(",")
  calendar = nine_to_five("-11:00", "\"hours_changes\":[{listed}],")
  expect manager().put("/offices/pago-pago", calendar).status() == 200
}

pub fn refusal(reply: Reply) -> Text { "{reply.status()} {reply.text_at("error")}" }

// These fields of the object at `path`, with spaces between them.
pub fn fields_at(reply: Reply, path: Str, fields: [Str]) -> Text {
  fields.map(field => reply.json_at("{path}.{field}").replace("\"", "")).join(" ")
}

// The same for each item of the list at `path`.
pub fn rows_at(reply: Reply, path: Str, fields: [Str]) -> List<Text> {
  List.filled_by(reply.int_at("{path}.size"), index => fields_at(reply, "{path}.{index}", fields))
}

pub fn waits_of(id: Str) -> List<Text> {
  rows_at(desk().get("/requests/{id}"), "waits", ["minutes", "ending"])
}

// Describes the target at this path of a reply.
pub fn target_at(shown: Reply, path: Str) -> Text {
  if shown.json_at(path) == "null" { return "none" }
  fields = ["kind", "clock", "minutes", "used_minutes", "due_at", "outcome", "missed_by"]
  fields_at(shown, path, fields)
}

pub fn target_of(id: Str, wait: Int = 0) -> Text {
  target_at(desk().get("/requests/{id}"), "waits.{wait}.target")
}

// The opening-hour report's rows. It also checks that `best` is the first, unless that saves
// nothing.
pub fn advised(query: Str) -> List<Text> {
  advice = manager().get("/reports/opening-hour?{query}")
  rows = List.filled_by(advice.int_at("by_office.size"), index => {
    row = "by_office.{index}"
    hour = fields_at(advice, row, ["office", "weekday", "hours"])
    "{hour}: {advice.int_at("{row}.minutes_saved")} in {advice.int_at("{row}.waits_shortened")}"
  })

  helps = not rows.is_empty() and advice.int_at("by_office.0.minutes_saved") > 0
  expect advice.json_at("best") == if helps { advice.json_at("by_office.0") } else { "null" }
  rows
}

// Describes each count of the targets report that isn't 0.
pub fn counts_in(query: Str) -> List<Text> {
  report = manager().get("/reports/targets?{query}")
  var found = List<Text>()
  for index in 0..report.int_at("offices.size") {
    for field in ["first_reply.met", "first_reply.missed", "next_reply.met", "next_reply.missed"] {
      count = report.int_at("offices.{index}.{field}")
      if count != 0 {
        found.push("{report.text_at("offices.{index}.office")} {field} {count}")
      }
    }
  }

  found
}
