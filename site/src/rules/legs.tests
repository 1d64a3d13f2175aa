import ./fixtures { at, forecast, launch, week }

const reach = Reach { from: 0, distance: 48, current: 2.0 }
const up = Leg { from: 0, to: 1, reach }
const down = Leg { from: 1, to: 0, reach }

test "a leg is longer against the current, whichever way the base lies" {
  expect up.minutes(launch) == 360 and down.minutes(launch) == 240

  below_base = Reach { ..reach, lies: :downstream }
  expect Leg { ..up, reach: below_base }.minutes(launch) == 240
  expect Leg { ..down, reach: below_base }.minutes(launch) == 360
}

test "a boat waits for dawn" {
  expect up.first_start(launch, week, at(1, 3)) == :at(at(1, 6), at(1, 12))
}

test "a boat that would land just as it gets dark waits for the next day" {
  expect up.first_start(launch, week, at(1, 11, minute: 59))
    == :at(at(1, 11, minute: 59), at(1, 17, minute: 59))
  expect up.first_start(launch, week, at(1, 12)) == :at(at(2, 6), at(2, 12))
}

test "shallows are checked on the day of crossing, and not the day that the boat is ready" {
  leg = Leg { ..up, reach: Reach { ..reach, shallows: forecast([(0, 100), (5, 50)]) } }
  expect leg.first_start(launch, week, at(3, 11)) == :at(at(3, 11), at(3, 17))
  expect leg.first_start(launch, week, at(3, 13)) == :stopped_by(:low_water)
}

test "a boat waits for rain that's forecast" {
  leg = Leg { ..down, reach: Reach { ..reach, shallows: forecast([(3, 69), (4, 70)]) } }
  expect leg.first_start(launch, week, at(0, 9)) == :at(at(4, 6), at(4, 10))
}

test "a leg that can never be sailed says why" {
  expect up.first_start(Boat { ..launch, speed: 2.0 }, week, 0) == :stopped_by(:strong_current)
  expect up.first_start(Boat { ..launch, speed: 6.0 }, week, 0) == :stopped_by(:too_far_for_a_day)
  expect up.first_start(launch, week, at(7, 12)) == :stopped_by(:end_of_calendar)
}
