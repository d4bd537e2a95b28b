// Supplying and reading calendars.
import server/scenarios { kill, start }
import ../samples { nine_to_five }
import ./helpers { desk, manager, with_server, with_target }

with scenarios

test "an office's calendar survives a crash, and can be replaced" {
  with_server(() => {
    expect manager().put("/offices/apia", nine_to_five("+14:00")).status() == 201
    kill()
    start([])
    replaced = manager().put("/offices/apia", nine_to_five("+13:00"))
    expect replaced.status() == 200 and replaced.text_at("utc_offset") == "+13:00"
    expect replaced.text_at("hours.friday.0") == "09:00-17:00"
  })
}

test "a calendar that makes no sense is refused, and the field is named" {
  with_server(() => {
    for (body, field) in [
      (`{"utc_offset":"13","hours":{}}`, "utc_offset"),
      (`{"utc_offset":"+13:00"}`, "hours"),
      (`{"utc_offset":"+13:00","hours":{"friday":["22:00-06:00"]}}`, "hours.friday[0]"),
    ] {
      refused = manager().put("/offices/apia", body)
      expect refused.status() == 400 and refused.text_at("field") == field
    }
  })
}

test "a body may have 256 KiB, and a larger one changes nothing" {
  with_target(() => {
    largest = nine_to_five("+13:00", `"holidays":["2026-12-25"],`).pad_end(262_144)
    expect manager().put("/offices/apia", largest).status() == 200
    too_large = nine_to_five("+13:00", `"holidays":["2026-12-26"],`).pad_end(262_145)
    expect manager().put("/offices/apia", too_large).status() == 413
    expect desk().get("/offices/apia").json_at("holidays") == `["2026-12-25"]`
  })
}

test "a help desk reads calendars, and an office's is apart from a customer's" {
  with_server(() => {
    expect manager().put("/offices/apia", nine_to_five("+13:00")).status() == 201
    holiday = `"holidays":["2027-04-19"],`
    expect manager().put("/customers/apia", nine_to_five("-11:00", holiday)).status() == 201
    expect desk().get("/offices").json_at("offices") == `["apia"]`
    expect desk().get("/offices/apia").text_at("utc_offset") == "+13:00"
    expect desk().get("/customers/apia").json_at("holidays") == `["2027-04-19"]`
    expect desk().get("/offices/suva").status() == 404
    expect desk().get("/customers/sina").status() == 404
  })
}
