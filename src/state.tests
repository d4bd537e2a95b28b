// These break each rule in `State.rules` on purpose, which no route does.
import ./access { desk_role }
import ./samples { history, instant, never_open, state_with }
import ./targets { Target }
import ./ticket { Action }

// Every ticket here is opened at this instant, and has all of its events then too.
const nine = "2027-02-22T09:00:00Z"

// Returns whether the rules let someone with this role make the edit.
fn is_allowed(role: Int, make_edit: fn(edit State)) -> Bool {
  before = state_with([history("apia", nine, [(nine, :reply), (nine, :closing)])])
  var after = copy before, tx = saved_state.fake_tx("someone", Moment.epoch(), role)
  make_edit(edit after)
  saved_state.run_rules(before, after, edit tx)
  tx.broken_rule is none
}

test "only a manager changes a calendar" {
  expect is_allowed(manager_role, state => state.offices.put("nadi", never_open()))
  expect not is_allowed(desk_role, state => state.offices.put("nadi", never_open()))
  expect not is_allowed(desk_role, state => state.customers.put("sina", never_open()))
}

test "only a manager changes the targets" {
  from = instant("2026-11-01T00:00:00Z")
  target = Target { from, clock: :office, first_reply: 90, next_reply: 240 }
  expect is_allowed(manager_role, state => state.targets.push(target))
  expect not is_allowed(desk_role, state => state.targets.push(target))
}

test "an office is never removed" {
  expect not is_allowed(manager_role, state => state.offices.remove("apia"))
}

fn add_offices(edit state: State, total: Int) {
  for number in state.offices.size()..total { state.offices.put("{number}", never_open()) }
}

test "there are at most 1,000 offices" {
  expect is_allowed(manager_role, state => add_offices(edit state, total: 1_000))
  expect not is_allowed(manager_role, state => add_offices(edit state, total: 1_001))
}

fn may_save(id: Str, ticket: Ticket) -> Bool {
  is_allowed(desk_role, state => state.tickets.put(id, ticket))
}

test "only an office with a calendar holds a request" {
  expect may_save("2", history("apia", nine, [(nine, :handoff("apia"))]))
  expect not may_save("2", history("nadi", nine, []))
  expect not may_save("2", history("apia", nine, [(nine, :handoff("nadi"))]))
}

test "what was posted is never removed or rewritten" {
  reply = (nine, Action.reply)
  closing = (nine, Action.closing)
  expect may_save("1", history("apia", nine, [reply, (nine, :acknowledgment), closing]))
  expect not may_save("1", history("apia", nine, [reply]))
  expect not may_save("1", history("apia", nine, [closing, (nine, :reopening), reply]))
  expect not may_save("1", history("apia", nine, [reply, closing], customer: "tavita"))
  expect not may_save("1", history("pago-pago", nine, [reply, closing]))
  expect not is_allowed(manager_role, state => state.tickets.remove("1"))
}
