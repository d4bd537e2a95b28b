// Sends the built server the largest calendars, targets and history that it allows, kills it, and
// asks the restarted server for each report. Then it adds a backlog of the longest waits, and
// checks that no more is accepted, and that the most offices can be compared.
import json
import time
import web
import ./built_server { client, kill_and_restart, manager_token, open_request, send, start, stop }

const office_ids: List<Text> = ["apia", "auckland", "pago-pago"]

const weekdays: List<Text> = [
  "monday", "tuesday", "wednesday", "thursday", "friday", "saturday", "sunday",
]

const day = 24h

// Midnight in UTC, that many days after 2020-01-01.
fn days_in(days: Int) -> Moment { Moment.from_seconds(1_577_836_800) + day * days }

fn list_of(count: Int, item: fn(Int) -> Text) -> Text {
  "[{List.filled_by(count, item).join(",")}]"
}

// It's open for the first half hour of every three hours, on either offset. Its holidays all come
// after the request.
fn largest_calendar() -> Text {
  shifts = list_of(8, i => "\"{(i * 3).zero_pad(2)}:00-{(i * 3).zero_pad(2)}:30\"")
  week = "\{" + weekdays.map(name => "\"{name}\":{shifts}").join(",") + "}"
  offsets = list_of(200, i => {
    offset = if i % 2 == 0 { "-12:00" } else { "+12:00" }
    json.object().put("at", days_in(i * 5)).put("utc_offset", offset).finish()
  })

  hours = list_of(100, i => "\{\"from\":\"{time.date(days_in(i * 10))}\",\"hours\":{week}}")
  holidays = list_of(2_000, i => "\"{time.date(days_in(1_200 + i))}\"")
  "\{\"utc_offset\":\"+12:00\",\"offset_changes\":{offsets},\"hours\":{week},"
    + "\"hours_changes\":{hours},\"holidays\":{holidays}}"
}

// They begin at the earliest time that's allowed, and each is the longest.
fn largest_targets() -> Text {
  entries = list_of(100, i => {
    json.object()
      .put("from", Moment.from_seconds(946_684_800) + 1m * i)
      .put("clock", "office")
      .put("first_reply", 100_000)
      .put("next_reply", 100_000)
      .finish()
  })

  "\{\"targets\":{entries}}"
}

fn put_calendars_and_targets(api: web.Client) {
  calendar = largest_calendar()
  for office in office_ids { _ = send(api, "PUT", "/offices/{office}", calendar) }
  _ = send(api, "PUT", "/customers/sina", calendar)
  _ = send(api, "PUT", "/targets", largest_targets(), status: 200)
}

// A request that changes hands each day, at an hour when every office is closed.
fn post_longest_history(api: web.Client) {
  _ = open_request(api, "1", "{days_in(0) + 1h}")
  for number in 1..=1_100 {
    var event = json.object().put("at", days_in(number) + 1h)
    event = match number {
      1_099 => event.put("kind", "reply")
      1_100 => event.put("kind", "closing")
      else => event.put("kind", "handoff").put("to", office_ids[number % 3])
    }

    _ = send(api, "POST", "/requests/1/events", event.finish())
  }
}

fn check_its_wait(api: web.Client) {
  request = json.parse(api.get("/requests/1").body)
  wait = request.at("waits").item(0)
  if wait.at("minutes").int() != 1_099 * 1440 { panic("the wait is wrong") }
  if wait.at("customer_working_minutes").int() != 1_099 * 240 {
    panic("the customer's time is wrong")
  }
}

fn check_its_totals(api: web.Client) {
  totals = json.parse(api.get("/reports/totals").body)
  for office in totals.at("offices").items() {
    days = if office.at("office").text() == "apia" { 367 } else { 366 }
    if office.at("held").at("working_minutes").int() != days * 240 { panic("a total is wrong") }
  }
}

fn check_its_handoffs(api: web.Client) {
  handoffs = json.parse(api.get("/reports/closed-handoffs?limit=1000").body)
  if handoffs.at("total").int() != 1_098 { panic("a handoff is missing") }
  if handoffs.at("handoffs").items().count() != 1_000 { panic("the largest page is short") }
  first_page = json.parse(api.get("/reports/closed-handoffs").body)
  if first_page.at("handoffs").items().count() != 100 { panic("the usual page isn't 100") }
}

fn check_its_advice(api: web.Client) {
  advice = json.parse(api.get("/reports/opening-hour").body)
  if advice.at("best").at("minutes_saved").int() <= 0 { panic("no hour was suggested") }
}

// The longest history uses 240 minutes a day, so it's due on the day that Pago Pago's 139th leg
// begins. Apia and Auckland have each had 139 whole days by then, and Apia had the first.
fn check_its_target(api: web.Client) {
  request = json.parse(api.get("/requests/1").body)
  if request.at("waits").item(0).at("target").at("used_minutes").int() != 1_099 * 240 {
    panic("the used minutes are wrong")
  }

  report = json.parse(api.get("/reports/targets").body)
  for office in report.at("offices").items() {
    missed = if office.at("office").text() == "apia" { 1 } else { 0 }
    if office.at("first_reply").at("missed").int() != missed { panic("the miss is misplaced") }
  }

  listed = json.parse(api.get("/waiting?until={days_in(1_099)}").body)
  if listed.at("waiting").item(0).at("target").at("missed_by").text() != "apia" {
    panic("the wait isn't listed as it stood")
  }
}

// Requests from the earliest time that's allowed, which were all answered in 2026.
fn answer_a_backlog(api: web.Client) {
  var saved_by_one = 0
  for number in 1..=40 {
    _ = open_request(api, "old-{number}", "2000-01-01T00:00:00Z")
    reply = `{"kind":"reply","at":"2026-12-01T00:00:00Z"}`
    _ = send(api, "POST", "/requests/old-{number}/events", reply)
    if number is not 1 | 40 { continue }

    advice = json.parse(api.get("/reports/opening-hour?from=2026-12-01T00:00:00Z").body)
    saved = advice.at("best").at("minutes_saved").int(min: 1)
    if number == 1 { saved_by_one = saved }
    if saved != number * saved_by_one { panic("the backlog's waits weren't all replayed") }
  }
}

// More than the largest page of requests, which have been waiting for a day.
fn list_a_crowd(api: web.Client) {
  for number in 0..1_001 { _ = open_request(api, "new-{number}", "{Clock.now() - day}") }

  listed = json.parse(api.get("/waiting?limit=1000").body)
  if listed.at("total").int() != 1_001 { panic("a waiting request is missing") }
  if listed.at("waiting").items().count() != 1_000 { panic("the largest page is short") }
  first_page = json.parse(api.get("/waiting").body)
  if first_page.at("waiting").items().count() != 100 { panic("the usual page isn't 100") }
}

fn go_past_the_limits(api: web.Client) {
  closing = json.object().put("kind", "closing").put("at", days_in(1_101)).finish()
  if not send(api, "POST", "/requests/1/events", closing, status: 409).contains("too_many_events") {
    panic("an event was refused for the wrong reason")
  }

  never_open = `{"utc_offset":"+00:00","hours":{}}`
  for number in office_ids.size..1_000 { _ = send(api, "PUT", "/offices/{number}", never_open) }
  if not send(api, "PUT", "/offices/suva", never_open, status: 409).contains("too many offices") {
    panic("an office was refused for the wrong reason")
  }

  _ = send(api, "PUT", "/offices/999", `{"utc_offset":"+01:00","hours":{}}`, status: 200)
}

// The other 997 offices are retired at first. Then they work all but the week's last minute, which
// makes the longest search for an hour to add.
fn compare_every_office(api: web.Client) {
  usual = json.parse(api.get("/reports/opening-hour").body).at("best").json()
  path: Url = "/reports/opening-hour?days={weekdays.join(",")}&hours=00:00-24:00"
  in_service = json.parse(api.get(path).body)
  if in_service.at("by_office").items().count() != 3 { panic("a retired office has a row") }

  all_day = list_of(8, i => "\"{(i * 3).zero_pad(2)}:00-{(i * 3 + 3).zero_pad(2)}:00\"")
  days = weekdays.map(
    name => "\"{name}\":{if name == "sunday" { all_day.replace("24:00", "23:59") } else { all_day }}"
  )
  calendar = "\{\"utc_offset\":\"+00:00\",\"hours\":\{{days.join(",")}}}"
  for number in office_ids.size..1_000 {
    _ = send(api, "PUT", "/offices/{number}", calendar, status: 200)
  }

  advice = json.parse(api.get(path).body)
  if advice.at("best").json() != usual { panic("allowing every hour changed the best") }
  if advice.at("by_office").items().count() != 1_000 { panic("an office has no row") }
  last = advice.at("by_office").item(999)
  if last.at("weekday").text() != "sunday" or last.at("hours").text() != "23:00-24:00" {
    panic("an hour that's already worked was suggested")
  }
}

fn main() {
  api = client(manager_token)
  var server = start()
  put_calendars_and_targets(api)
  post_longest_history(api)
  server = kill_and_restart(server)

  check_its_wait(api)
  check_its_totals(api)
  check_its_handoffs(api)
  check_its_advice(api)
  check_its_target(api)

  answer_a_backlog(api)
  list_a_crowd(api)
  go_past_the_limits(api)
  compare_every_office(api)
  stop(server)
}
