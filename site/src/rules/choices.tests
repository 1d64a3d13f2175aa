import ./departures { Search }
import ./fixtures { plan_of, trip }
import ./model
import ./random_plans { random_busy_plan, random_plan, random_plan_with_votes, random_queue_plan }

fn choices_of(plan: Plan, planned: Trip) -> List<(Int, Int, Int?)> {
  latest = Search(plan, planned).run().latest else return []
  choices_for(plan, planned, latest).map(choice => (choice.days, Int(choice.hour), choice.loser))
}

test "days in hand go back as far as the calendar's first hour" {
  (first_day, latest, expected) = each((0, 48, 2), (0, 47, 1), (2, 72, 1), (2, 71, 0), (0, 99, 3))
  var plan = plan_of([trip(1, 0, [1])])
  plan.season.first_day = first_day
  expect choices_for(plan, plan.trips[0], latest).map(choice => choice.days)
    == [0, 1, 2, 3][..expected + 1]
}

test "the choices are the slow model's, and only fail to work at another trip's cost" (seed: u64) {
  set_time_limit(120s)
  plan = each(
    random_plan(seed),
    random_plan_with_votes(seed),
    random_busy_plan(seed),
    random_queue_plan(seed),
  )
  for planned in plan.trips {
    expect choices_of(plan, planned) == model.choices(plan, planned.id)
  }
}

fn choices_in(plans: [Plan]) -> List<(Int, Int, Int?)> {
  plans.flat_map(plan => plan.trips.flat_map(planned => choices_of(plan, planned)))
}

test "the busy plans have days in hand that work, and some that don't" {
  set_time_limit(120s)
  choices = choices_in(List.filled_by(1000, seed => random_busy_plan(u64(seed))))
  expect [true, false].all(
    works => choices.count(choice => choice.0 > 0 and (choice.2 is none) == works) >= 10
  )
}

test "in the plans with a queue, leaving at the latest often costs another trip" {
  choices = choices_in(List.filled_by(100, seed => random_queue_plan(u64(seed))))
  expect choices.count(choice => choice.0 == 0 and choice.2 is not none) >= 10
}
