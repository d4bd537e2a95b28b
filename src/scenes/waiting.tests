// The list of who is waiting.
import tasks
import server/scenarios { Reply }
import ./helpers {
  add_auckland, change_pago_pagos_hours, desk, hand_off, open, post, put_targets, refusal, rows_at,
  target, target_at, with_target, with_three_unanswered,
}

with scenarios

// The requests in a page of the waiting list.
fn order_of(listed: Reply) -> List<Text> { rows_at(listed, "waiting", ["request"]) }

test "the waiting list has those with no due time first, and then the rest as they're due" {
  with_three_unanswered(() => {
    early = desk().get("/waiting?until=2026-11-20T04:00:00Z")
    expect early.int_at("total") == 4 and order_of(early) == ["c", "b", "1", "a"]
    expect early.json_at("waiting.0")
      == `{"request":"c","customer":"sina","office":"apia","from":"2026-10-29T20:00:00Z","minutes":30720,"target":null}`
    expect early.text_at("waiting.2.office") == "apia"
    expect [1, 2, 3].map(row => target_at(early, "waiting.{row}.target")) == [
      "first_reply office 90 15 2026-11-20T21:15:00Z running null",
      "first_reply office 90 60 2026-11-22T20:30:00Z running null",
      "first_reply office 90 30 2026-11-22T21:00:00Z running null",
    ]

    later = desk().get("/waiting?until=2026-11-20T20:31:00Z")
    expect order_of(later) == ["c", "1", "b", "a"]
    expect later.text_at("waiting.1.office") == "pago-pago"
    expect later.int_at("waiting.1.minutes") == 1_051
    expect target_at(later, "waiting.1.target")
      == "first_reply office 90 91 2026-11-20T20:30:00Z missed apia"

    current = desk().get("/waiting")
    expect order_of(current) == ["c", "b", "a"]
    expect [1, 2].all(row => current.text_at("waiting.{row}.target.outcome") == "missed")
    expect desk().get("/waiting?until=2030-01-01T00:00:00Z").body == current.body
  })
}

test "the waiting list is read by office and in pages" {
  with_three_unanswered(() => {
    add_auckland()
    page = desk().get("/waiting?until=2026-11-20T04:00:00Z&office=apia&skip=1&limit=1")
    expect page.int_at("total") == 3 and order_of(page) == ["1"]
    expect desk().get("/waiting?skip=9").body == `{"total":3,"waiting":[]}`
    expect desk().get("/waiting?office=auckland").body == `{"total":0,"waiting":[]}`
    expect desk().get("/waiting?office=").int_at("total") == 3
    expect desk().get("/waiting?until=2000-01-01T00:00:00Z").int_at("total") == 0
    for office in ["suva", "a%2Fb", "a".repeat(9_000)] {
      expect refusal(desk().get("/waiting?office={office}")) == "400 unknown_office"
    }

    for (field, value) in [("limit", "0"), ("limit", "1001"), ("skip", "-1"), ("until", "soon")] {
      expect desk().get("/waiting?{field}={value}").text_at("field") == field
    }
  })
}

test "a reply between two pages makes them skip a customer, unless they're read with `until`" {
  with_target(() => {
    for (id, minute) in [("a", "00"), ("b", "10"), ("c", "20"), ("d", "30")] {
      expect open(id, "pago-pago", "2026-11-23T09:{minute}:00-11:00").status() == 201
    }

    first = desk().get("/waiting?limit=2")
    expect first.int_at("total") == 4 and order_of(first) == ["a", "b"]
    expect post("a", "reply", "2026-11-23T10:00:00-11:00").status() == 201

    shifted = desk().get("/waiting?limit=2&skip=2")
    expect shifted.int_at("total") == 3 and order_of(shifted) == ["d"]
    as_it_stood = desk().get("/waiting?limit=2&skip=2&until=2026-11-23T21:00:00Z")
    expect as_it_stood.int_at("total") == 4 and order_of(as_it_stood) == ["c", "d"]
  })
}

test "a request at a retired office heads the list, until it's handed on" {
  with_target(() => {
    change_pago_pagos_hours([("2026-12-01", "\{}")])
    expect open("d", "apia", "2026-11-30T09:00:00+13:00").status() == 201
    expect open("e", "pago-pago", "2026-11-30T16:00:00-11:00").status() == 201
    stranded = desk().get("/waiting")
    expect order_of(stranded) == ["e", "d"]
    expect target_at(stranded, "waiting.0.target") == "first_reply office 90 60 null running null"
    expect stranded.text_at("waiting.1.target.due_at") == "2026-11-29T21:30:00Z"

    expect hand_off("e", "apia", "2026-12-03T09:00:00+13:00").status() == 201
    handed_on = desk().get("/waiting")
    expect order_of(handed_on) == ["d", "e"]
    expect handed_on.text_at("waiting.1.target.due_at") == "2026-12-02T20:30:00Z"
    expect handed_on.text_at("waiting.1.target.outcome") == "missed"
    expect handed_on.text_at("waiting.1.target.missed_by") == "pago-pago"
  })
}

test "a desk that polls while others write sees each request once, with one of the targets" {
  with_three_unanswered(() => {
    replies = simulate(only: [], () => tasks.map_index(4, caller => match caller {
      0 => put_targets([target(first_reply: 30)])
      1 => put_targets([target(first_reply: 60)])
      2 => hand_off("a", "pago-pago", "2026-11-20T16:45:00+13:00")
      else => desk().get("/waiting")
    }))

    expect replies.map(reply => reply.status()) == [200, 200, 201, 200]
    expect order_of(replies[3]).sorted() == ["a", "b", "c"]
    seen = replies[3].int_at("waiting.1.target.minutes")
    expect seen is 30 | 60 | 90 and replies[3].int_at("waiting.2.target.minutes") == seen
    saved = desk().get("/targets").body
    expect saved == replies[0].body or saved == replies[1].body
  })
}
