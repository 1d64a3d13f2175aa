import ./fixtures { at, plan_of, trip }

test "trips wait only for their own boat, which makes the earlier departure first" {
  plan = plan_of([trip(1, at(0, 8), [1]), trip(2, at(0, 6), [1]), trip(3, at(0, 7), [1], boat: 2)])
  starts = sail_all(plan).map(outing => (outing.voyage.trip, outing.journey.passages[0].leaves))

  // Trip 2 is back at 15:20, which leaves too little light for the five hours to the fork.
  expect starts == [(2, at(0, 6)), (1, at(1, 6)), (3, at(0, 7))]
}
