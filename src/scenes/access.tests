// Who may do what.
import server/scenarios { anonymous, as_user, run_command }
import server/two_worlds
import ../main
import ../samples { nine_to_five }
import ./helpers {
  desk, manager, open, put_targets, target, target_list, tokens, with_example, with_offices,
  with_server,
}

with scenarios

test "only a manager supplies a calendar" {
  with_server(() => {
    for path in ["/offices/apia", "/customers/sina"] {
      expect desk().put(path, nine_to_five("+13:00")).status() == 403
      expect anonymous().put(path, nine_to_five("+13:00")).status() == 401
    }
  })
}

test "a stranger sees nothing" {
  with_example(() => {
    for stranger in [anonymous(), anonymous().with_header("authorization", "Bearer a-guess")] {
      for path in [
        "/offices",
        "/offices/apia",
        "/customers/sina",
        "/requests/1",
        "/targets",
        "/waiting",
        "/reports/totals",
        "/reports/closed-handoffs",
        "/reports/opening-hour",
        "/reports/targets",
      ] {
        expect stranger.get(path).status() == 401
      }

      expect stranger.put("/targets", target_list([])).status() == 401
      expect stranger.post("/requests", "\{}").status() == 401
      expect stranger.post("/requests/1/events", "\{}").status() == 401
    }
  })
}

test "a stranger can't tell what has been stored" {
  two_worlds.run(with_offices, worlds => {
    _ = worlds.secretly(
      owner: manager(),
      outsiders: [anonymous(), as_user("guest").with_header("authorization", "Bearer a-guess")],
      () => {
        _ = manager().put("/customers/sina", nine_to_five("-11:00"))
        _ = put_targets([target()])
        open("sinas-request", "apia", "2027-02-22T09:00:00Z")
      },
    )
  })
}

test "a help desk that has a manager's name is still a help desk" {
  scenarios.run(main.main, settings: ["DESK_TOKENS=manager:[REDACTED]", tokens[1]], () => {
    expect desk().put("/offices/apia", nine_to_five("+13:00")).status() == 403
    expect desk().get("/reports/totals").status() == 403
    expect manager().get("/reports/totals").status() == 200
  })
}

test "the server won't start if a help desk has a manager's token" {
  scenarios.run(main.main, autostart: false, settings: tokens, () => {
    ended = run_command("DESK_TOKENS=desk:[REDACTED]")
    expect ended.exit_code == 2 and ended.stderr.contains("a help desk has a manager's token")
  })
}
