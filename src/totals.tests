import ./model { now, office_ids }
import ./worlds { random_world }

test "the totals agree with counting each minute" (seed: u64) {
  world = random_world(seed)
  totals = Totals.of(world.state, world.period(), now)
  expect totals.offices == office_ids.map(office => world.totals_for(office))
  expect totals.with_customer_minutes
    == world.lives.sum(life => life.customer_minutes.count(minute => world.has(minute)))
}
