// Editing with ETags, so as not to undo another manager's change.
import random
import tasks
import server/scenarios { Reply, kill, start }
import ../samples { nine_to_five }
import ./helpers {
  change_pago_pagos_hours, desk, manager, refusal, target, target_list, target_of, with_example,
  with_target,
}

with scenarios

fn tag_of(path: Str) -> Text { manager().get(path).header("etag") }

fn put_if(tags: Str, path: Str, body: Str) -> Reply {
  manager().with_header("if-match", tags).put(path, body)
}

test "a manager who sends the tag that they read doesn't undo another's holiday" {
  with_target(() => {
    read_by_both = tag_of("/offices/apia")
    with_holiday = nine_to_five("+13:00", `"holidays":["2026-11-20"],`)
    expect put_if(read_by_both, "/offices/apia", with_holiday).status() == 200

    new_hours = nine_to_five("+13:00", `"hours_changes":[{"from":"2027-06-01","hours":{}}],`)
    expect refusal(put_if(read_by_both, "/offices/apia", new_hours)) == "412 precondition_failed"
    expect desk().get("/offices/apia").json_at("holidays") == `["2026-11-20"]`
    expect target_of("1") == "first_reply office 90 45 2026-11-20T21:30:00Z met null"
    expect desk().with_header("if-match", read_by_both).put("/offices/apia", new_hours).status()
      == 403

    latest = tag_of("/offices/apia")
    kill()
    start([])
    change_pago_pagos_hours([("2026-12-01", "\{}")])
    expect put_if(latest, "/offices/apia", new_hours).status() == 200
    expect put_if("*", "/offices/apia", new_hours).status() == 200
    expect manager().put("/offices/apia", new_hours).status() == 200
  })
}

test "a stale tag is refused for a customer's calendar and for the targets too" {
  (path, body) = each(
    ("/customers/sina", nine_to_five("-10:00")),
    ("/targets", target_list([target(first_reply: 30)])),
  )

  with_target(() => {
    (stale, original) = (tag_of(path), manager().get(path).body)
    expect put_if(stale, path, body).status() == 200
    expect put_if(stale, path, original).status() == 412
    expect manager().get(path).body != original
  })
}

test "a tag that's now stale doesn't stop a retry, or hide a body that makes no sense" {
  with_target(() => {
    (path, tag) = ("/offices/apia", tag_of("/offices/apia"))
    with_holiday = nine_to_five("+13:00", `"holidays":["2026-11-20"],`)
    keyed = manager().with_header("if-match", tag).with_header("idempotency-key", "holiday")
    expect keyed.put(path, with_holiday).status() == 200
    expect keyed.put(path, with_holiday).status() == 200
    expect put_if(tag, path, with_holiday).status() == 412
    expect put_if(tag, path, nine_to_five("13")).status() == 400
  })
}

test "nothing matches a calendar that isn't there, but the empty list of targets is there" {
  with_example(() => {
    for path in ["/offices/auckland", "/customers/tavita"] {
      for tags in ["*", tag_of("/offices/apia")] {
        expect put_if(tags, path, nine_to_five("+13:00")).status() == 412
        expect manager().get(path).status() == 404
      }
    }

    expect put_if("*", "/targets", target_list([target()])).status() == 200
  })
}

test "If-Match takes a list of tags, and compares them strongly" {
  with_example(() => {
    (path, body) = ("/offices/apia", nine_to_five("+13:00"))
    tag = tag_of(path)
    many = List.filled_by(300, number => "\"{number.zero_pad(64)}\"").join(", ")
    for tags in ["\"a,b\", {tag}", "{tag},W/\"a\"", ", {tag} ,\t,", "{many}, {tag}"] {
      expect put_if(tags, path, body).status() == 200
    }

    for tags in ["W/{tag}", tag.replace("\"", ""), `"a", "b"`, `"*"`, `"a,*,b"`, many, ","] {
      expect put_if(tags, path, body).status() == 412
    }
  })
}

test "a PUT without If-Match goes through, whatever other conditions it has" {
  (name, value) =
    each(("if-none-match", "*"), ("if-unmodified-since", "Sat, 01 Jan 2000 00:00:00 GMT"))
  with_example(() => {
    careful = manager().with_header(name, value)
    expect careful.put("/offices/apia", nine_to_five("+13:00")).status() == 200
    expect careful.put("/offices/auckland", nine_to_five("+13:00")).status() == 201
  })
}

const editable_paths: List<Text> = [
  "/offices/apia", "/offices/pago-pago", "/customers/sina", "/targets",
]

// Each differs from the first in one field, and two only differ in the order of their holidays.
fn versions_of(path: Str) -> List<Text> {
  if path == "/targets" {
    entries = [
      target(),
      target("2026-11-01T00:00:01Z"),
      target(clock: "customer"),
      target(first_reply: 91),
      target(next_reply: 241),
    ]
    return entries.map(entry => target_list([entry])) + [target_list([])]
  }

  [
    nine_to_five("+13:00"),
    nine_to_five("+14:00"),
    nine_to_five("+13:00").replace("17:00", "17:01"),
    nine_to_five("+13:00", samples.auckland_winter),
    nine_to_five("+13:00", `"hours_changes":[{"from":"2027-06-01","hours":{}}],`),
    nine_to_five("+13:00", `"holidays":["2026-11-20","2026-12-25"],`),
    nine_to_five("+13:00", `"holidays":["2026-12-25","2026-11-20"],`),
  ]
}

test "a PUT with a tag goes through exactly when what was read with it still stands" (seed: u64) {
  with_example(() => {
    var rng = random.new(seed)
    var reads = editable_paths.map(path => (copy path, manager().get(path)))
    for _ in 0..30 {
      if rng.below(15) == 0 {
        kill()
        start([])
      }

      (path, read) = copy reads[rng.below(reads.size)]
      versions = versions_of(path)
      body = versions[rng.below(versions.size)]
      before = manager().get(path)
      is_careful = rng.below(4) > 0
      put = if is_careful {
        put_if(read.header("etag"), path, body)
      } else {
        manager().put(path, body)
      }

      after = manager().get(path)
      if is_careful and before.body != read.body {
        expect put.status() == 412 and after.body == before.body
      } else {
        expect put.status() == 200 and after.body == put.body
      }

      expect (after.header("etag") == read.header("etag")) == (after.body == read.body)
      reads.push((path, after))
    }
  })
}

test "of managers who edit what they all read at once, just one succeeds, and that edit stays" {
  path = editable_paths[each(0, 2, 3)]
  with_example(() => {
    (tag, versions) = (tag_of(path), versions_of(path))
    replies = simulate(only: [], () => tasks.map_index(3, i => put_if(tag, path, versions[i + 1])))
    expect replies.map(reply => reply.status()).sorted() == [200, 412, 412]
    expect manager().get(path).body == replies.first_where(reply => reply.status() == 200)?.body
  })
}
