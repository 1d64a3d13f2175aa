import ./departures { Search }
import ./fixtures { plan_of, trip }
import ./model
import ./random_plans { random_busy_plan, random_plan, random_plan_with_votes, random_queue_plan }

fn choices_of(plan: Plan, planned: Trip) -> List<Choice> {
  latest = Search(plan, planned).run().latest else return []
  choices_for(plan, planned, latest)
}

test "days in hand go back as far as the calendar's first hour" {
  (first_day, latest, expected) = each((0, 48, 2), (0, 47, 1), (2, 72, 1), (2, 71, 0), (0, 99, 3))
  var plan = plan_of([trip(1, 0, [1])])
  plan.season.first_day = first_day
  expect choices_for(plan, plan.trips[0], latest).map(choice => choice.days)
    == [0, 1, 2, 3][..expected + 1]
}

test "the choices are the slow model's, and only fail to work at another trip's cost" (seed: u64) {
  set_time_limit(120s)
  plan = each(
    random_plan(seed),
    random_plan_with_votes(seed),
    random_busy_plan(seed),
    random_queue_plan(seed),
  )
  for planned in plan.trips {
    expect choices_of(plan, planned) == model.choices(plan, planned.id)
  }
}

fn choices_in(plans: [Plan]) -> List<Choice> {
  plans.flat_map(plan => plan.trips.flat_map(planned => choices_of(plan, planned)))
}

test "the busy plans have days in hand that are offered, and some with each snag" {
  set_time_limit(120s)
  choices = choices_in(List.filled_by(1000, seed => random_busy_plan(u64(seed))))
  snags = choices.filter(choice => choice.days > 0).map(choice => choice.snag)
  expect snags.count(snag => snag is none) >= 10
  expect snags.count(snag => snag is some(:costs(_))) >= 10
  expect snags.count(snag => snag is some(:waits(_))) >= 10
}

test "in the plans with a queue, leaving at the latest often costs another trip" {
  choices = choices_in(List.filled_by(100, seed => random_queue_plan(u64(seed))))
  expect choices.count(choice => choice.days == 0 and choice.snag is not none) >= 10
}
