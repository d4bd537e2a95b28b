// The report of handoffs that landed in a closed office.
import server/scenarios
import ../samples { nine_to_five }
import ./helpers { close_example, desk, hand_off, manager, open, post, with_example }

with scenarios

test "handoffs to a closed office are listed, with why it was closed and when it opens" {
  with_example(() => {
    close_example()
    holiday = nine_to_five("+13:00", `"holidays":["2026-11-09"],`)
    expect manager().put("/offices/auckland", holiday).status() == 201
    expect manager().put("/offices/suva", `{"utc_offset":"+12:00","hours":{}}`).status() == 201
    expect open("2", "apia", "2026-11-09T09:00:00+13:00").status() == 201
    expect hand_off("2", "auckland", "2026-11-09T10:00:00+13:00").status() == 201
    expect hand_off("2", "apia", "2026-11-10T09:00:00+13:00").status() == 201  // just open
    expect post("2", "reply", "2026-11-10T09:30:00+13:00").status() == 201
    expect hand_off("2", "suva", "2026-11-10T10:00:00+13:00").status() == 201

    listed = manager().get("/reports/closed-handoffs")
    expect listed.int_at("total") == 3
    expect listed.text_at("handoffs.0.reason") == "holiday"
    expect listed.json_at("handoffs.1.opens_at") == "null"
    expect listed.json_at("handoffs.1.customer_waiting") == "false"
    expect listed.json_at("handoffs.2")
      == `{"request":"1","at":"2026-11-20T04:30:00Z","from":"apia","to":"pago-pago","customer_waiting":true,"local_time":"2026-11-19 17:30","weekday":"thursday","reason":"outside_hours","opens_at":"2026-11-20T20:00:00Z"}`

    page = manager().get("/reports/closed-handoffs?skip=1&limit=1")
    expect page.int_at("total") == 3 and page.int_at("handoffs.size") == 1
    expect page.text_at("handoffs.0.to") == "suva"
    for limit in [0, 1_001] {
      expect manager().get("/reports/closed-handoffs?limit={limit}").text_at("field") == "limit"
    }

    expect manager().get("/reports/closed-handoffs?skip=9").int_at("handoffs.size") == 0
    expect manager().get("/reports/closed-handoffs?from=2026-11-10T00:00:00Z").int_at("total") == 1
    expect manager().get("/reports/closed-handoffs?until=2026-11-10T00:00:00Z").int_at("total") == 2
    expect desk().get("/reports/closed-handoffs").status() == 403
  })
}
