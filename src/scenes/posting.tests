// Opening a request and posting its events, also at the same time and with retries.
import tasks
import server/scenarios { Reply }
import ./helpers {
  add_auckland, desk, example_events, hand_off, open, open_example, post, refusal, with_offices,
  with_target,
}

with scenarios

test "a request is opened once, at a known office, and not in the future" {
  with_offices(() => {
    expect refusal(open("1", "suva", "2027-02-22T09:00:00Z")) == "400 unknown_office"
    expect refusal(open("1", "apia", "2027-03-01T09:06:00Z")) == "400 in_the_future"
    expect open("1", "apia", "1970-01-01T00:00:00Z").text_at("field") == "at"
    expect open("a/b", "apia", "2027-02-22T09:00:00Z").text_at("field") == "id"
    expect open("1", "apia", "2027-03-01T09:04:00Z").status() == 201
    expect refusal(open("1", "pago-pago", "2027-02-22T09:00:00Z")) == "409 id_taken"
  })
}

test "an event needs a request, a time in that request's life, and for a handoff an office" {
  with_offices(() => {
    at = "2027-02-22T09:00:00Z"
    expect post("1", "reply", at).status() == 404
    expect open("1", "apia", at).status() == 201
    expect refusal(post("1", "reply", "2027-02-22T08:59:59Z")) == "409 before_opening"
    expect refusal(post("1", "reply", "2027-03-02T00:00:00Z")) == "400 in_the_future"
    expect refusal(hand_off("1", "suva", at)) == "400 unknown_office"
    expect post("1", "handoff", at).text_at("field") == "to"
    misplaced = `{"kind":"reply","to":"apia","at":"2027-02-22T09:00:00Z"}`
    expect desk().post("/requests/1/events", misplaced).text_at("field") == "to"
    expect hand_off("1", "pago-pago", at).status() == 201
  })
}

test "a help desk's clock may be five minutes ahead, and no more" {
  with_offices(() => {
    expect open("1", "apia", "2027-02-22T09:00:00Z").status() == 201
    expect refusal(post("1", "reply", "{Clock.now() + 5m + 2s}")) == "400 in_the_future"
    expect post("1", "reply", "{Clock.now() + 5m - 2s}").status() == 201
    expect desk().get("/requests/1").int_at("events.size") == 1
  })
}

test "when two desks open the same request at once, only one succeeds" {
  with_offices(() => {
    statuses = simulate(only: [], () => tasks.map_index(2, i => {
      open("1", ["apia", "pago-pago"][i], "2027-02-22T09:00:00Z").status()
    }))

    expect statuses.has(201) and statuses.has(409)
    expect desk().get("/requests/1").text_at("office")
      == if statuses[0] == 201 { "apia" } else { "pago-pago" }
  })
}

// Posts one of the example's three events, with a retry key.
fn post_part(part: Int) -> Reply {
  desk()
    .with_header("idempotency-key", "part-{part}")
    .post("/requests/1/events", example_events[part])
}

fn expect_each_part_once() {
  shown = desk().get("/requests/1")
  expect shown.int_at("events.size") == 3 and shown.int_at("waits.0.minutes") == 1065
  expect shown.int_at("waits.0.legs.1.working_minutes") == 45
}

test "events that are posted at once are all kept, and give the same wait in any order" {
  with_offices(() => {
    open_example()
    statuses = simulate(only: [], () => tasks.map_index(3, part => post_part(part).status()))
    expect statuses == [201, 201, 201]
    expect_each_part_once()
  })
}

test "whatever fails, an accepted event is kept, and a retry doesn't record it twice" {
  with_offices(() => {
    open_example()
    replies = simulate(() => tasks.map_index(3, part => post_part(part)))
    saved = desk().get("/requests/1").json_at("events")
    for reply in replies {
      if reply.end is :status(201) { expect saved.contains(reply.body) }
    }

    for part in 0..3 { expect post_part(part).status() == 201 }
    expect_each_part_once()
  })
}

test "a post that was refused can be sent again under its key, and then counts once" {
  with_target(() => {
    keyed = desk().with_header("idempotency-key", "to-auckland")
    handoff = `{"kind":"handoff","to":"auckland","at":"2026-11-20T10:00:00-11:00"}`
    expect refusal(keyed.post("/requests/1/events", handoff)) == "400 unknown_office"

    add_auckland()
    for _ in 0..2 {
      expect keyed.post("/requests/1/events", handoff).status() == 201
    }

    expect desk().get("/requests/1").int_at("events.size") == 4
  })
}
