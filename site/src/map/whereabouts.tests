import ../rules/fixtures { at, plan_of, trip, week }
import ../rules/outings { sail_all }

test "a boat is followed out and back, and through its second trip until it's stuck" {
  outings = sail_all(plan_of([trip(1, at(3, 6), [2]), trip(2, at(0, 6), [2])]))
  times = [at(0, 2), at(0, 14), at(0, 22), at(1, 7), at(2, 12), at(3, 17), at(4, 12)]
  expect times.map(time => of(1, outings, week, time)) == [
    :moored(base),
    :under_way(2, 0.5),
    :moored(2),
    :under_way(2, 0.75),
    :moored(base),
    :moored(2),
    :stuck(2),
  ]
  expect of(2, outings, week, at(0, 14)) == :moored(base)
}
