import ../example { october }
import ./fixtures { at }
import ./model
import ./outcome { outcome_of }
import ./random_plans { random_plan_with_votes }
import ./still_river { fetching_plan, perto, there_and_back, waiting_plan }

fn fates(plan: Plan) -> List<Fate> { outcome_of(plan).collections.map(it => it.fate) }

test "a boat waits for the polls, and picks up each village's votes on its way home" {
  home = at(october(3), 10)
  expect fates(waiting_plan()) == [
    :no_vote,
    :in_time(at(october(2), 16), home),
    :in_time(at(october(2), 10), home),
    :in_time(at(october(1), 17), home),
  ]
}

test "votes are home the same day only if the polls close early enough to land before dusk" {
  (closing, home) =
    each((17, at(october(2), 10)), (11, at(october(1), 17)), (12, at(october(2), 10)))
  var plan = fetching_plan([perto])
  plan.season.closing_time = closing * 60
  expect outcome_of(plan).outings[1].journey.passages[0].arrives == at(october(1), 10)
  expect fates(plan)[0] == :in_time(at(october(1), closing), home)
}

test "votes are uncollected if the stay before their stop lasts to the calendar's end" {
  // The boat lands at 10:00 on the eve of the vote, which is 134 hours from the end.
  var plan = there_and_back(at(october(0), 6), perto)
  plan.trips[0].stops[0].stay = 133
  expect fates(plan)[0] == :stranded(at(october(5), 23), "Launch", perto)
  plan.trips[0].stops[0].stay = 134
  expect fates(plan)[0] == :uncollected
}

fn time_at(events: [(Place, Minute)], place: Place) -> Minute? {
  found = events.filter(event => event.0 == place)
  expect found.size <= 1
  found.first().map(event => event.1)
}

fn modeled_fate(plan: Plan, logs: [model.Log], place: Place) -> Fate {
  delivered = time_at(logs.flat_map(log => log.handovers), place) else return :no_vote
  if delivered / 1440 >= plan.season.voting_day { return :no_vote }

  picked_up = time_at(logs.flat_map(log => log.pickups), place) else return :uncollected
  if picked_up / 1440 > plan.season.last_day { return :uncollected }

  handed_in = time_at(logs.flat_map(log => log.hand_ins), place) else {
    aboard = logs.first_where(log => log.pickups.has((place, picked_up))) else panic("no log")
    return :stranded(
      picked_up,
      "Boat {plan.trip(aboard.trip)?.boat else 0}",
      aboard.places[aboard.places.size - 1],
    )
  }

  if handed_in / 1440 > (plan.season.due_day else 0) { return :late(picked_up, handed_in) }
  :in_time(picked_up, handed_in)
}

test "each village's votes have the fate that the slow model gives them" (seed: u32) {
  for offset in 0..10 {
    var plan = random_plan_with_votes(u64(seed) * 10 + u64(offset))
    for edit boat in plan.boats { boat.name = "Boat {boat.id}" }

    logs = model.sail(plan)
    villages = plan.river.places().filter(it => plan.river.landing(it).voters is not none)
    expect outcome_of(plan).collections.map(it => (it.place, it.fate))
      == villages.map(place => (place, modeled_fate(plan, logs, place)))
  }
}

test "the random plans have votes with every fate" {
  all = List.filled_by(1000, seed => random_plan_with_votes(u64(seed))).flat_map(fates)
  counts = [
    all.count(it => it == :no_vote),
    all.count(it => it == :uncollected),
    all.count(it => it is :stranded(_, _, _)),
    all.count(it => it is :late(_, _)),
    all.count(it => it is :in_time(_, _)),
  ]
  expect counts.all(count => count >= 10)
}
