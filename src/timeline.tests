import random
import ./instants { Instant }
import ./model { Post, Story, origin, world_minutes }
import ./samples { minute }
import ./ticket { Event }
import ./worlds

// Opens a ticket in Apia at minute 0, and describes its waits at minute 100.
fn waits_after(events: [(Int, Action)]) -> Text {
  start = minute("2027-02-22T00:00:00Z")
  var ticket = Ticket("sina", "apia", Instant.start_of(start))
  for (after, action) in events {
    ticket.record(Event { at: Instant.start_of(start + after), action })
  }

  described = waits(ticket, start + 100).map(wait => {
    legs = wait.legs.map(leg => "{leg.standing.office} {leg.until - leg.from}").join(", ")
    "{wait.from - start}-{wait.until - start} {wait.ending.name} ({legs})"
  })

  described.join("; ")
}

test "a handoff splits a wait, and doesn't restart it" {
  expect waits_after([(10, :handoff("auckland")), (25, :handoff("apia")), (30, :reply)])
    == "0-30 answered (apia 10, auckland 15, apia 5)"
  expect waits_after([(10, :handoff("apia"))]) == "0-100 still_waiting (apia 100)"
}

test "an acknowledgment doesn't end a wait, and a second message doesn't restart it" {
  expect waits_after([(0, :acknowledgment), (20, :customer_message), (25, :reopening)])
    == "0-100 still_waiting (apia 100)"
}

test "the next wait begins when the customer writes again, with whoever holds the ticket then" {
  expect waits_after([(5, :reply), (6, :reply), (7, :handoff("auckland")), (50, :customer_message)])
    == "0-5 answered (apia 5); 50-100 still_waiting (auckland 50)"
}

test "a closing isn't a reply, and a reopening or a message starts a new wait" {
  expect waits_after([(5, :closing), (6, :reply), (40, each(:reopening, :customer_message))])
    == "0-5 closed_unanswered (apia 5); 40-100 still_waiting (apia 60)"
}

test "a reply in the same minute is a wait of no minutes" {
  expect waits_after([(0, :reply)]) == "0-0 answered (apia 0)"
}

test "an event from a clock that's a little ahead already counts" {
  expect waits_after([(102, :handoff("auckland"))]) == "0-102 still_waiting (apia 102, auckland 0)"
}

// Every event is at one of four instants, so most of them tie, and many are posted late.
test "crowded events give the model's waits, whatever order they're posted in" (seed: u64) {
  var rng = random.new(seed)
  opened = world_minutes - 3
  for _ in 0..50 {
    events = List.filled_by(rng.below(12), _ => {
      Post {
        minute: opened + rng.below(2),
        second: rng.below(2),
        action: worlds.random_action(edit rng),
      }
    })

    story = Story { customer: "sina", office: "apia", opened, events }
    found = waits(worlds.ticket_of(story), model.now).map(wait => {
      (wait.legs.map(leg => (leg.from - origin, leg.standing.office)), wait.legs.last()?.ended_by)
    })

    expect found == model.live(story).waits.map(wait => (wait.legs, wait.ended_by))
  }
}
