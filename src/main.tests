// These run the real server on a simulated network, disk and clock.
import server/scenarios { TestClient, anonymous, as_user, kill, start }
import ./samples { nine_to_five }

with scenarios

const tokens = [
  "DESK_TOKENS=desk:[REDACTED]",
  "MANAGER_TOKENS=manager:[REDACTED]",
]

fn with_server(scene: fn()) { scenarios.run(main, settings: tokens, scene) }

fn desk() -> TestClient {
  as_user("desk").with_header("authorization", "Bearer [REDACTED]")
}

fn manager() -> TestClient {
  as_user("manager").with_header("authorization", "Bearer [REDACTED]")
}

test "an office's calendar survives a crash, and can be replaced" {
  with_server(() => {
    expect manager().put("/offices/apia", nine_to_five("+14:00")).status() == 201
    kill()
    start([])
    replaced = manager().put("/offices/apia", nine_to_five("+13:00"))
    expect replaced.status() == 200 and replaced.text_at("utc_offset") == "+13:00"
    expect replaced.text_at("hours.friday.0") == "09:00-17:00"
  })
}

test "only a manager supplies a calendar" {
  with_server(() => {
    expect desk().put("/offices/apia", nine_to_five("+13:00")).status() == 403
    expect anonymous().put("/offices/apia", nine_to_five("+13:00")).status() == 401
  })
}

test "a calendar that makes no sense is refused, and the field is named" {
  with_server(() => {
    for (body, field) in [
      (`{"utc_offset":"13","hours":{}}`, "utc_offset"),
      (`{"utc_offset":"+13:00"}`, "hours"),
      (`{"utc_offset":"+13:00","hours":{"friday":["22:00-06:00"]}}`, "hours.friday[0]"),
    ] {
      refused = manager().put("/offices/apia", body)
      expect refused.status() == 400 and refused.text_at("field") == field
    }
  })
}
