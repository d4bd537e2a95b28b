// These break each rule in `State.rules` on purpose, which no route does.
import ./access { desk_role }
import ./local_time { UtcOffset, Week }
import ./samples { instant }
import ./targets { Target }
import ./ticket { Action, Event }

fn never_open() -> Calendar {
  Calendar { utc_offset: UtcOffset { minutes: 0 }, hours: Week {} }
}

fn ticket_with(customer: Str, office: Str, actions: [Action]) -> Ticket {
  at = instant("2027-02-22T09:00:00Z")
  var ticket = Ticket(customer, office, at)
  for action in actions {
    ticket.record(Event { at, action }) catch _ { panic("it was refused") }
  }

  ticket
}

// Returns whether the rules let someone with this role make the edit.
fn is_allowed(role: Int, make_edit: fn(edit State)) -> Bool {
  var before = State {}
  before.offices.put("apia", never_open())
  before.offices.put("pago-pago", never_open())
  before.tickets.put("1", ticket_with("sina", "apia", [:reply, :closing]))
  var after = copy before, tx = saved_state.fake_tx("someone", Moment.epoch(), role)
  make_edit(edit after)
  saved_state.run_rules(before, after, edit tx)
  tx.broken_rule is none
}

test "only a manager changes a calendar" {
  expect is_allowed(manager_role, state => state.offices.put("auckland", never_open()))
  expect not is_allowed(desk_role, state => state.offices.put("auckland", never_open()))
  expect not is_allowed(desk_role, state => state.customers.put("sina", never_open()))
}

test "only a manager changes the targets" {
  from = instant("2026-11-01T00:00:00Z")
  target = Target { from, clock: :office, first_reply: 90, next_reply: 240 }
  expect is_allowed(manager_role, state => state.targets.push(target))
  expect not is_allowed(desk_role, state => state.targets.push(target))
}

test "an office is never removed" {
  expect not is_allowed(manager_role, state => state.offices.remove("apia"))
}

fn add_offices(edit state: State, count: Int) {
  for number in 0..count { state.offices.put("{number}", never_open()) }
}

test "there are at most 1,000 offices" {
  expect is_allowed(manager_role, state => add_offices(edit state, 998))
  expect not is_allowed(manager_role, state => add_offices(edit state, 999))
}

fn may_save(id: Str, ticket: Ticket) -> Bool {
  is_allowed(desk_role, state => state.tickets.put(id, ticket))
}

test "only an office with a calendar holds a request" {
  expect may_save("2", ticket_with("sina", "apia", [:handoff("apia")]))
  expect not may_save("2", ticket_with("sina", "suva", []))
  expect not may_save("2", ticket_with("sina", "apia", [:handoff("suva")]))
}

test "what was posted is never removed or rewritten" {
  expect may_save("1", ticket_with("sina", "apia", [:reply, :acknowledgment, :closing]))
  expect not may_save("1", ticket_with("sina", "apia", [:reply]))
  expect not may_save("1", ticket_with("sina", "apia", [:closing, :reopening, :reply]))
  expect not may_save("1", ticket_with("tavita", "apia", [:reply, :closing]))
  expect not may_save("1", ticket_with("sina", "pago-pago", [:reply, :closing]))
  expect not is_allowed(manager_role, state => state.tickets.remove("1"))
}
