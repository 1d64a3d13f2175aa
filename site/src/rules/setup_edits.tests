import random
import ./fixtures { at, plan_of, trip, week }
import ./outings { sail_all }

fn sailing_order(plan: Plan) -> List<Int> { sail_all(plan).map(outing => outing.voyage.trip) }

test "new dates keep each boat's order, and the same hour of the nearest day where that does" (
  seed: u64,
) {
  var rng = random.new(seed)
  var ids = List.filled_by(1 + rng.below(8), index => index + 1)
  rng.shuffle(edit ids)
  var before = plan_of([])
  for id in ids {
    departure = at(rng.below(8), [0, 6, 14, 22, 23, 23][rng.below(6)])
    before.trips.push(trip(id, departure, [1], boat: 1 + rng.below(2)))
  }

  first = rng.below(7)
  last = first + 1 + rng.below(3)
  var after = copy before
  set_season(edit after, Season { ..week, first_day: first, voting_day: last, last_day: last })
  expect sailing_order(after) == sailing_order(before)
  expect after.trips.all(it => first <= it.departure / 24 <= last)

  var nearest = copy before
  for edit it in nearest.trips {
    while it.departure / 24 < first { it.departure += 24 }
    while it.departure / 24 > last { it.departure -= 24 }
  }

  for boat in before.boats {
    ours = nearest.trips.filter(it => it.boat == boat.id)
    if sailing_order(Plan { ..before, trips: ours })
        == sailing_order(before).filter(id => ours.any(it => it.id == id)) {
      expect after.trips.filter(it => it.boat == boat.id) == ours
    }
  }
}
