import random
import ./fixtures { at, plan_of, trip, week }
import ./outings { sail_all }

fn sailing_order(plan: Plan) -> List<Int> { sail_all(plan).map(outing => outing.voyage.trip) }

test "new dates keep each boat's order, and the same hour of the nearest day where that does" (
  seed: u64,
) {
  var rng = random.new(seed)
  var ids = List.filled_by(1 + rng.below(8), index => index + 1)
  rng.shuffle(edit ids)
  var before = plan_of([])
  for id in ids {
    departure = at(rng.below(8), [0, 6, 14, 22, 23, 23][rng.below(6)])
    before.trips.push(trip(id, departure, [1], boat: 1 + rng.below(2)))
  }

  first = rng.below(7)
  last = first + 1 + rng.below(3)
  var after = copy before
  set_season(edit after, Season { ..week, first_day: first, voting_day: last, last_day: last })
  expect sailing_order(after) == sailing_order(before)
  expect after.trips.all(it => first <= it.departure / 24 <= last)

  var nearest = copy before
  for edit it in nearest.trips {
    while it.departure / 24 < first { it.departure += 24 }
    while it.departure / 24 > last { it.departure -= 24 }
  }

  for boat in before.boats {
    ours = nearest.trips.filter(it => it.boat == boat.id)
    if sailing_order(Plan { ..before, trips: ours })
        == sailing_order(before).filter(id => ours.any(it => it.id == id)) {
      expect after.trips.filter(it => it.boat == boat.id) == ours
    }
  }
}

// The calendar is cut to days 2 and 3.
fn departures_after_cut(trips: [Trip]) -> List<Int> {
  var plan = plan_of(trips)
  set_season(edit plan, Season { ..week, first_day: 2, voting_day: 3, last_day: 3 })
  plan.trips.map(it => it.departure * 60)
}

test "a trip that would get ahead is put off no more than it has to be" {
  trips = [
    trip(2, at(0, 14), []),
    trip(3, at(1, 6), []),
    trip(1, at(2, 9), []),
    trip(4, at(2, 16), []),
  ]
  expect departures_after_cut(trips) == [at(2, 14), at(2, 14), at(2, 15), at(2, 16)]
}

test "trips that are pushed off the end of the calendar are brought back" {
  trips = [
    trip(4, at(3, 9), []),
    trip(3, at(3, 23), []),
    trip(2, at(5, 6), []),
    trip(1, at(6, 6), []),
  ]
  expect departures_after_cut(trips) == [at(3, 9), at(3, 21), at(3, 22), at(3, 23)]
}

test "a boat's trips stay where they were if the calendar has too few hours to keep their order" {
  trips = List.filled_by(49, index => trip(100 - index, index * 120, []))
  expect departures_after_cut(trips[..48]) == List.filled_by(48, index => at(2, index))
  expect departures_after_cut(trips) == List.filled_by(49, index => index * 120)
}
