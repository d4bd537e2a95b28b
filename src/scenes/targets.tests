// Setting the targets, each wait's target, and the report of those met and missed.
import server/scenarios { kill, start }
import ../instants { Instant }
import ../samples
import ./helpers {
  add_auckland, change_pago_pagos_hours, counts_in, desk, hand_off, manager, open, post,
  put_targets, target, target_list, target_of, with_example, with_server, with_target,
  with_three_unanswered,
}

with scenarios

test "the targets start empty, are a manager's to replace, and survive a crash" {
  with_server(() => {
    expect desk().get("/targets").body == `{"targets":[]}`
    expect desk().put("/targets", target_list([target()])).status() == 403
    expect put_targets([target(first_reply: 5), target("2026-12-01T00:00:00Z")]).status() == 200
    expect put_targets([target()]).status() == 200
    kill()
    start([])
    expect desk().get("/targets").body
      == `{"targets":[{"from":"2026-11-01T00:00:00Z","clock":"office","first_reply":90,"next_reply":240}]}`
    expect put_targets([]).status() == 200
    expect desk().get("/targets").body == `{"targets":[]}`
  })
}

// Entries a minute apart, with the shortest and the longest target.
fn many_targets(count: Size) -> List<Text> {
  first = samples.minute("2026-11-01T00:00:00Z")
  List.filled_by(count, index => {
    target("{Instant.start_of(first + index)}", "customer", 1, 100_000)
  })
}

test "targets that make no sense are refused, and change nothing" {
  with_server(() => {
    expect put_targets(many_targets(100)).status() == 200
    refused: List<List<Text>> = [
      [target(first_reply: 0)],
      [target(next_reply: 100_001)],
      [target(clock: "wall")],
      [`{"from":"2026-11-01T00:00:00Z","clock":"office","first_reply":90}`],
      [target(), target("2026-11-01T00:00:30Z")],
      many_targets(2).reversed(),
      many_targets(101),
    ]

    for entries in refused { expect put_targets(entries).status() == 400 }
    for body in [`{}`, `{"targets":null}`] {
      expect manager().put("/targets", body).status() == 400
    }

    expect desk().get("/targets").body == target_list(many_targets(100))
  })
}

test "a wait is measured against the targets as they now stand" {
  with_example(() => {
    expect target_of("1") == "none"
    expect put_targets([target()]).status() == 200
    expect desk().get("/requests/1").json_at("waits.0.target")
      == `{"kind":"first_reply","clock":"office","minutes":90,"used_minutes":105,"due_at":"2026-11-20T20:30:00Z","outcome":"missed","missed_by":"apia"}`

    for (first_reply, expected) in [
      (105, "first_reply office 105 105 2026-11-20T20:45:00Z met null"),
      (104, "first_reply office 104 105 2026-11-20T20:44:00Z missed apia"),
      (60, "first_reply office 60 105 2026-11-20T20:00:00Z missed apia"),
    ] {
      expect put_targets([target(first_reply: first_reply)]).status() == 200
      expect target_of("1") == expected
    }
  })
}

test "a next reply is on time until the end of the minute that it's due in" {
  (at, expected) = each(
    ("09:00:59", "next_reply office 240 240 2026-11-23T20:00:00Z met null"),
    ("09:01:00", "next_reply office 240 241 2026-11-23T20:00:00Z missed pago-pago"),
  )

  with_target(() => {
    expect post("1", "customer_message", "2026-11-20T13:00:00-11:00").status() == 201
    expect post("1", "reply", "2026-11-23T{at}-11:00").status() == 201
    expect target_of("1", wait: 1) == expected
  })
}

test "the customer's clock runs while the office is closed, if they have a calendar" {
  with_example(() => {
    expect put_targets([target(clock: "customer")]).status() == 200
    for customer in ["sina", "tavita"] {
      expect open(customer, "apia", "2026-11-20T10:00:00-11:00", customer).status() == 201
      expect post(customer, "reply", "2026-11-23T09:10:00+13:00").status() == 201
      expect desk().get("/requests/{customer}").int_at("waits.0.office_working_minutes") == 10
    }

    expect target_of("sina") == "first_reply customer 90 420 2026-11-20T22:30:00Z missed apia"
    expect target_of("tavita") == "first_reply office 90 10 2026-11-22T21:30:00Z met null"
  })
}

test "a wait at a retired office only misses its target on the customer's clock" {
  with_target(() => {
    change_pago_pagos_hours([("2026-11-23", "\{}")])
    expect open("2", "pago-pago", "2026-11-23T09:00:00-11:00").status() == 201
    expect post("2", "reply", "2026-11-23T11:00:00-11:00").status() == 201
    expect desk().get("/requests/2").int_at("waits.0.office_working_minutes") == 0
    expect target_of("2") == "first_reply office 90 0 null met null"

    expect put_targets([target(clock: "customer")]).status() == 200
    expect desk().get("/requests/2").int_at("waits.0.office_working_minutes") == 0
    expect target_of("2") == "first_reply customer 90 120 2026-11-23T21:30:00Z missed pago-pago"
  })
}

test "a wait keeps the entry that it began under, and a closing isn't a first reply" {
  with_example(() => {
    shorter = target("2026-11-24T09:30:00-11:00", first_reply: 30)
    expect put_targets([target(), shorter]).status() == 200
    expect open("2", "pago-pago", "2026-11-24T09:00:00-11:00").status() == 201
    expect post("2", "closing", "2026-11-24T10:00:00-11:00").status() == 201
    expect post("2", "reopening", "2026-11-24T11:00:00-11:00").status() == 201
    expect hand_off("2", "apia", "2026-11-24T11:15:00-11:00").status() == 201
    expect post("2", "closing", "2026-11-24T12:00:00-11:00").status() == 201
    expect target_of("2", wait: 0) == "first_reply office 90 60 2026-11-24T21:30:00Z closed null"
    expect target_of("2", wait: 1)
      == "first_reply office 30 60 2026-11-24T22:30:00Z missed pago-pago"
    expect target_of("1") == "first_reply office 90 105 2026-11-20T20:30:00Z missed apia"
  })
}

test "the targets report lists every office, and a met wait is for the one that answered" {
  with_example(() => {
    add_auckland()
    zeros = `"first_reply":{"met":0,"missed":0},"next_reply":{"met":0,"missed":0}`
    offices = ["apia", "auckland", "pago-pago"].map(id => "\{\"office\":\"{id}\",{zeros}}")
    expect manager().get("/reports/targets").body == "\{\"offices\":[{offices.join(",")}]}"
    expect desk().get("/reports/targets").status() == 403

    expect put_targets([target(first_reply: 105)]).status() == 200
    expect counts_in("") == ["pago-pago first_reply.met 1"]
    expect post("1", "customer_message", "2026-11-20T13:00:00-11:00").status() == 201
    expect counts_in("") == ["pago-pago first_reply.met 1", "pago-pago next_reply.missed 1"]
  })
}

test "a miss counts in the minute that it was due, and a late reply can take it back" {
  with_three_unanswered(() => {
    expect counts_in("until=2026-11-20T20:30:00Z").is_empty()
    expect counts_in("from=2026-11-20T20:30:00Z&until=2026-11-21T00:00:00Z")
      == ["apia first_reply.missed 1", "pago-pago first_reply.missed 1"]
    expect counts_in("from=2026-11-21T00:00:00Z&until=2026-12-01T00:00:00Z")
      == ["apia first_reply.missed 1"]

    expect post("b", "reply", "2026-11-20T10:00:00-11:00").status() == 201
    expect post("a", "reply", "2026-12-02T10:00:00+13:00").status() == 201
    expect counts_in("from=2026-11-01T00:00:00Z&until=2026-12-01T00:00:00Z")
      == ["apia first_reply.missed 2", "pago-pago first_reply.met 1"]
    expect counts_in("from=2026-12-01T00:00:00Z").is_empty()
  })
}
