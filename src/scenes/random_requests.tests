// Sends the server random sequences of requests.
import server/access_test { Customer }
import server/request_search
import server/scenarios
import ../samples { nine_to_five }
import ./helpers { desk, hand_off, manager, open, post, put_targets, target, with_server }

with scenarios

// Everyone works for one company, so the search's "customers" share their people and their data.
fn set_up_search(name: Str) -> Customer {
  _ = manager().put("/offices/{name}", nine_to_five("+13:00"))
  _ = manager().put("/customers/sina", nine_to_five("-11:00"))
  _ = put_targets([target()])
  _ = open(name, name, "2027-02-19T16:00:00+13:00")
  _ = hand_off(name, name, "2027-02-19T18:00:00+13:00")
  _ = post(name, "reply", "2027-02-22T10:00:00+13:00")
  Customer { people: [manager(), desk()] }
}

test "no sequence of requests breaks a rule or gets a 500" (seed: request_search.Seed) {
  request_search.run(with_server, seed, set_up_search)
}
