import random
import ./fixtures { at, plan_of, trip }
import ./outcome { outcome_of }
import ./random_plans { random_plan, random_plan_with_votes }
import ./still_river { alto, fim, launch_trip, meio, perto, votes_plan }

fn stops(plan: Plan) -> List<List<Place>> { plan.trips.map(it => it.stops.map(stop => stop.place)) }

test "a new trip goes to the least busy boat, at the first dawn" {
  var plan = plan_of([trip(4, 0, [2])])
  add_trip(edit plan)
  expect plan.trips[1] == trip(5, at(0, 6), [], boat: 2)
}

test "a new stop goes where the boat first passes it" {
  var plan = plan_of([trip(1, 0, [4])])
  for place in [1, 2, 2] { add_ordinary_stop(edit plan, 1, place) }
  expect stops(plan) == [[1, 2, 4]]
  expect plan.carries(1, 2) and not plan.carriers.has(1)
}

test "a farther stop doesn't make the boat pass a village with its equipment aboard" {
  // The boat lands at Left on the eve of the vote, and has no light left for Far.
  var plan = plan_of([trip(1, at(3, 6), [2])])
  plan.season.voting_day = 4
  add_ordinary_stop(edit plan, 1, 4)
  expect outcome_of(plan).deliveries[0].fate == :in_time(at(3, 17))
  expect stops(plan) == [[2, 4]]
}

// The stops at which the boat calls the first time that it lands there.
fn prompt_stops(plan: Plan, planned: Trip) -> List<Place> {
  legs = plan.voyage(planned).legs
  planned.stops
    .map(stop => stop.place)
    .filter(place => legs.first_where(leg => leg.to == place)?.has_ordinary_stop() == true)
}

fn kilometers(plan: Plan, planned: Trip) -> Int {
  plan.voyage(planned).legs.sum(leg => Int(leg.reach.distance))
}

test "a new stop takes the shortest way, and makes the boat pass by no stop" (seed: u64) {
  plan = random_plan(seed)
  for before in plan.trips {
    for place in plan.river.places().filter(it => not before.has_ordinary_stop_at(it)) {
      var changed = copy plan
      add_ordinary_stop(edit changed, before.id, place)
      after = changed.trip(before.id) else panic("the trip has gone")
      expect after.stops.filter(stop => stop.place != place) == before.stops
      expect prompt_stops(changed, after).sorted()
        == (prompt_stops(plan, before) + [place]).sorted()

      for position in 0..=before.stops.size {
        var other = copy before
        other.stops.insert(position, Stop { place, stay: 0 })
        expect kilometers(changed, after) <= kilometers(plan, other)
      }
    }
  }
}

test "a stop doesn't take equipment from another trip, and removing it doesn't unload that trip" {
  var plan = plan_of([trip(1, 0, [2]), trip(2, 0, [])])
  add_ordinary_stop(edit plan, 2, 2)
  expect plan.carries(1, 2) and stops(plan) == [[2], [2]]
  remove_stop(edit plan, 2, ordinary(2))
  expect plan.carries(1, 2) and stops(plan) == [[2], []]
}

test "however a stop is removed, every other keeps its order and its stay" (seed: u64) {
  plan = each(random_plan(seed), random_plan_with_votes(seed))
  for planned in plan.trips {
    for index, stop in planned.stops {
      var expected = copy plan.trips
      for edit it in expected {
        if it.id == planned.id { _ = it.stops.remove(index) }
      }

      var removed = copy plan, unloaded = copy plan
      remove_stop(edit removed, planned.id, stop.id())
      if stop.collects {
        give_votes_to(edit unloaded, stop.place, none)
      } else {
        give_equipment_to(edit unloaded, stop.place, none)
      }

      expect removed.trips == expected
      expect unloaded.trips == expected
        or not (stop.collects or plan.carries(planned.id, stop.place))
    }
  }
}

test "equipment moves from one trip to another with its stop" {
  var plan = plan_of([trip(1, 0, [2, 4]), trip(2, 0, [])])
  give_equipment_to(edit plan, 4, 2)
  expect plan.carries(2, 4) and stops(plan) == [[2], [4]]
  give_equipment_to(edit plan, 4, none)
  expect not plan.carriers.has(4) and stops(plan) == [[2], []]
}

test "a removed trip's equipment isn't inherited by the next trip with its id" {
  var plan = plan_of([trip(1, 0, [2])])
  remove_trip(edit plan, 1)
  add_trip(edit plan)
  expect plan.trips[0].id == 1 and plan.carriers.is_empty()
}

fn ids(planned: Trip) -> List<StopId> { planned.stops.map(stop => stop.id()) }

fn add(edit plan: Plan, id: Int, stop: StopId) {
  if stop.collects {
    add_collecting_stop(edit plan, id, stop.place)
  } else {
    add_ordinary_stop(edit plan, id, stop.place)
  }
}

test "in whatever order they're added, a branch is served going out and collected coming home" (
  seed: u64,
) {
  expected = [alto, meio, fim].map(ordinary) + [fim, meio, alto].map(collecting)
  var shuffled = copy expected, plan = votes_plan([launch_trip(1, 0, [])]), rng = random.new(seed)
  rng.shuffle(edit shuffled)
  for count, stop in shuffled {
    add(edit plan, 1, stop)
    expect ids(plan.trips[0]) == expected.filter(it => shuffled[..count + 1].has(it))
  }
}

test "a new stop keeps to its side of the other kind, and takes the shortest way that does" (
  seed: u64,
) {
  var plan = random_plan_with_votes(seed)
  collects = each(false, true)
  for place in plan.river.places().filter(it => plan.river.is_village(it)) {
    stop = Stop { place, stay: 2, collects }
    var without = copy plan
    for planned in plan.trips { remove_stop(edit without, planned.id, stop.id()) }

    for index, before in without.trips {
      var allowed = List<Trip>(), changed = copy without
      for position in 0..=before.stops.size {
        (earlier, later) = (before.stops[..position], before.stops[position..])
        if (if collects { later } else { earlier }).all(it => it.collects == collects) {
          allowed.push(Trip { ..before, stops: earlier + [stop] + later })
        }
      }

      add(edit changed, before.id, stop.id())
      expect allowed.has(changed.trips[index])
      expect allowed.all(other => kilometers(plan, changed.trips[index]) <= kilometers(plan, other))
    }
  }
}

test "a trip collects on its way home just where it delivers and no other trip collects" {
  out = [perto, alto, meio, fim].map(ordinary)
  var plan =
    votes_plan([launch_trip(1, 0, out), launch_trip(2, 0, [ordinary(perto), collecting(meio)])])
  collect_on_the_way_home(edit plan, 1)
  expect ids(plan.trips[0]) == out + [collecting(fim), collecting(alto)]
  expect plan.collector(meio) == 2
}

fn stops_that(plan: Plan, collect: Bool) -> List<List<Stop>> {
  plan.trips.map(it => it.stops.filter(stop => stop.collects == collect))
}

test "moving a village's votes leaves all equipment alone, and the reverse" (seed: u64) {
  plan = random_plan_with_votes(seed)
  villages = plan.river.places().filter(it => plan.river.is_village(it))
  for place in villages {
    for planned in plan.trips {
      var votes = copy plan, equipment = copy plan
      give_votes_to(edit votes, place, planned.id)
      expect votes.carriers == plan.carriers and stops_that(votes, false) == stops_that(plan, false)
      expect villages.all(
        it => votes.collector(it) == if it == place { some(planned.id) } else { plan.collector(it) }
      )
      expect votes == plan or plan.collector(place) != planned.id

      give_equipment_to(edit equipment, place, planned.id)
      expect equipment.carries(planned.id, place)
        and stops_that(equipment, true) == stops_that(plan, true)
    }
  }
}
