import ./fixtures { at, plan_of, set_shallows, trip }
import ./model
import ./random_plans { random_plan, random_plan_with_votes }

fn runs_of(plan: Plan) -> List<(Int, Int)> {
  Search(plan, plan.trips[0]).run().runs().map(((from, to)) => (from * 60, to * 60))
}

test "the vote sets the latest departure when there are no shallows" {
  // Right is 10 hours from the fork, so the boat has to land at the fork by dusk on day 3.
  plan = plan_of([trip(1, 0, [3])])
  expect Search(plan, plan.trips[0]).run().latest == at(3, 12) / 60
}

test "the way home sets it when the water is falling" {
  // The boat has to be back over the bar on day 3. From the fork at dawn it can just do that, with
  // 6 hours up, 1 at Left and 4 back.
  expect runs_of(plan_of([trip(1, 0, [2])])) == [(0, at(2, 12))]
}

test "a trip can have no departure that works" {
  var plan = plan_of([trip(1, 0, [2])])
  set_shallows(edit plan, 2, [(0, 69)])
  expect Search(plan, plan.trips[0]).run() == Departures { hours: [], latest: none }
}

test "a departure doesn't work if it spoils the boat's other trip" {
  // Trip 2 has to leave by noon on day 3, and is back at 09:20 on day 6. Trip 1 takes 9h20, and
  // delivers nothing, so it can go before or after.
  plan = plan_of([trip(1, 0, [1]), trip(2, at(3, 12), [3])])
  expect runs_of(plan) == [(0, at(2, 12)), (at(3, 13), at(7, 8))]
}

test "the departures that work are those that work in the slow model" (seed: u64) {
  set_time_limit(120s)
  plan = each(random_plan(seed), random_plan_with_votes(seed))
  for planned in plan.trips {
    found = Search(plan, planned).run()
    expected = model.working_hours(plan, planned.id)
    expect found.hours.map(hour => Int(hour)) == expected
    expect found.latest.map(hour => Int(hour)) == expected.max()
  }
}
