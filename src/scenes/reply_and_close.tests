// A reply and a closing that have the same time.
import server/scenarios { kill, start }
import ../main
import ./helpers {
  advised, counts_in, desk, hand_off, manager, open, post, rows_at, tokens, waits_of, with_target,
}

with scenarios

const closed_at = "2026-11-24T09:30:00-11:00"

// The offices and the target are README.md's. Sina wrote on Monday evening, and her request was
// closed, with no reply so far, half an hour after Pago Pago opened.
fn with_closed_request(scene: fn()) {
  with_target(() => {
    expect open("2", "pago-pago", "2026-11-23T18:00:00-11:00").status() == 201
    expect post("2", "closing", closed_at).status() == 201
    scene()
  })
}

// Each office's responses, and the waits that it closed unanswered.
fn endings_in(query: Str) -> List<Text> {
  totals = manager().get("/reports/totals?{query}")
  rows_at(totals, "offices", ["office", "responses", "closed_unanswered"])
}

fn expect_answered_and_closed() {
  shown = desk().get("/requests/2")
  expect shown.text_at("status") == "closed" and shown.int_at("events.size") == 2
  expect [0, 1].map(index => shown.text_at("events.{index}.kind")).sorted() == ["closing", "reply"]
  expect waits_of("2") == ["930 answered"]
  expect shown.int_at("waits.0.office_working_minutes") == 30
  expect shown.text_at("waits.0.target.outcome") == "met"

  period = "from=2026-11-24T00:00:00Z"
  expect endings_in(period).has("pago-pago 1 0")
  expect counts_in(period) == ["pago-pago first_reply.met 1"]
  expect advised(period) == ["pago-pago monday 18:00-19:00: 900 in 1"]

  expect post("2", "customer_message", "2026-11-24T10:00:00-11:00").status() == 201
  expect desk().get("/requests/2").text_at("waits.1.target.kind") == "next_reply"
}

test "a reply counts even if the closing at its instant was posted first" {
  with_closed_request(() => {
    expect post("2", "reply", closed_at).status() == 201
    expect_answered_and_closed()
  })
}

// The data folder of a server whose tickets were at version 1. It was sent README.md's example and
// target, and then request 2, its closing and its reply.
const version_1_data = embed "saved_by_version_1/"

test "a reply that was saved after the closing at its instant counts too" {
  paths = version_1_data.map(((name, _)) => "data/{name}")
  files = List.filled_by(paths.size, index => (paths[index][..], version_1_data[index].1))
  scenarios.run(main.main, settings: tokens, files: files, () => {
    expect_answered_and_closed()
    kill()
    start([])
    expect waits_of("1") == ["1065 answered"] and waits_of("2")[0] == "930 answered"
  })
}

test "a reply that's any later than the closing answers nothing" {
  with_closed_request(() => {
    expect post("2", "reply", "2026-11-24T09:30:{each("01", "00.000001")}-11:00").status() == 201
    expect waits_of("2") == ["930 closed_unanswered"]
  })
}

test "a reply at its closing's instant is for the office that closed the request" {
  with_closed_request(() => {
    expect hand_off("2", "apia", closed_at).status() == 201
    expect post("2", "reply", closed_at).status() == 201
    expect waits_of("2") == ["930 answered"]
    expect endings_in("from=2026-11-24T00:00:00Z") == ["apia 0 0", "pago-pago 1 0"]
    shown = desk().get("/requests/2")
    expect shown.text_at("office") == "apia" and shown.text_at("status") == "closed"
  })
}

test "a reply that finds its request open again answers the new wait" {
  with_closed_request(() => {
    expect post("2", each("reopening", "customer_message"), closed_at).status() == 201
    expect post("2", "reply", closed_at).status() == 201
    expect waits_of("2") == ["930 closed_unanswered", "0 answered"]
  })
}

test "of two closings at its instant, a reply goes ahead of the one that wasn't undone" {
  with_closed_request(() => {
    for kind in ["reopening", "closing", "reply"] {
      expect post("2", kind, closed_at).status() == 201
    }

    shown = desk().get("/requests/2")
    expect shown.text_at("status") == "closed"
    expect rows_at(shown, "events", ["kind"]) == ["closing", "reopening", "reply", "closing"]
    expect waits_of("2") == ["930 closed_unanswered", "0 answered"]
  })
}
