import ./fixtures { at, plan_of, trip }
import ./outings { sail_all }
import ./plan { Trip }

fn fates(trips: [Trip]) -> List<(Place, Int?, Fate)> {
  plan = plan_of(trips)
  account_for(plan, sail_all(plan)).map(delivery => (delivery.place, delivery.trip, delivery.fate))
}

test "with no trips, every village is missing, and a bare landing isn't listed" {
  expect fates([]) == [(2, none, :missing), (3, none, :missing), (4, none, :missing)]
}

test "a village that's only passed is missing, and one that's reached on voting day is late" {
  expect fates([trip(1, at(0, 6), [4]), trip(2, at(4, 6), [3], boat: 2)]) == [
    (2, none, :missing),
    (3, 2, :late(at(5, 16))),
    (4, 1, :in_time(at(1, 9))),
  ]
}

test "equipment that's aboard a stuck boat is missing" {
  expect fates([trip(1, at(4, 6), [2])])[0] == (2, 1, :missing)
}

test "of two trips that stop at a village, only the one with its equipment delivers" {
  expect fates([trip(1, at(2, 6), [3]), trip(2, at(0, 6), [3], boat: 2)])[1]
    == (3, 1, :in_time(at(3, 16)))
}
