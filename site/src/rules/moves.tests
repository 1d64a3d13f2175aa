import ./fixtures { at, plan_of, trip, week }
import ./stop { ordinary }

test "a move changes one trip, and stops at the calendar's edge" {
  var plan = plan_of([trip(1, at(1, 6), [2, 3]), trip(2, at(1, 6), [3])])
  apply(edit plan, :departure(1, 9999))
  apply(edit plan, :stay(1, ordinary(3), -4))
  apply(edit plan, :stay(9, ordinary(3), 50))
  expect plan.trips.map(it => it.departure * 60) == [at(7, 23), at(1, 6)]
  expect plan.trips.flat_map(it => it.stops.map(stop => stop.stay)) == [1, 0, 1]
}

test "a departure that's dragged into the night stays in that day's light" {
  times = [at(2, 1), at(2, 9, minute: 29), at(2, 9, minute: 30), at(2, 23, minute: 50), at(8, 0)]
  expect times.map(time => daylight_hour_near(week, time) * 60)
    == [at(2, 6), at(2, 9), at(2, 10), at(2, 17), at(7, 17)]
}

test "a step skips the night, and doesn't leave the calendar" {
  expect daylight_hour_after(week, 17, 1) == 24 + 6
  expect daylight_hour_after(week, 24 + 6, -1) == 17
  expect daylight_hour_after(week, 6, -1) == 6
  expect daylight_hour_after(week, 9, 24) == 24 + 9
}
