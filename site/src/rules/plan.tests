import json
import ./fixtures { at, plan_of, trip }

test "a route calls at its stops in order, and delivers only where it stops with the equipment" {
  plan = plan_of([trip(1, 0, [3]), trip(2, 0, [4, 3, 1])])
  legs = plan.voyage(plan.trips[1]).legs
  expect legs.map(leg => leg.to) == [1, 2, 4, 2, 1, 3, 1, 0]
  expect legs.map(leg => leg.stay else 0) == [0, 0, 1, 0, 0, 1, 1, 0]
  expect legs.filter(leg => leg.delivers).map(leg => leg.to) == [4]
}

test "a trip with no stops goes nowhere" {
  plan = plan_of([trip(1, 0, [])])
  expect plan.voyage(plan.trips[0]).legs.is_empty()
}

test "a saved plan is only read if its parts fit together" {
  plan = plan_of([trip(7, at(1, 6), [4, 3]), trip(8, 0, [])])
  saved = json.encode(plan)
  expect json.try_decode<Plan>(saved) == plan

  (good, bad) = each(
    (`"boat":1`, `"boat":3`),
    (`"id":8`, `"id":7`),
    (`"place":4`, `"place":5`),
    (`"place":4`, `"place":0`),
    (`"place":4`, `"place":3`),
  )
  expect json.try_decode<Plan>(saved.replace(good, bad)) is none
}

test "a saved plan is only read if each village's equipment is on a trip that stops there" {
  saved = json.encode(plan_of([trip(7, 0, [1, 4]), trip(8, 0, [])]))
  carriers = `"carriers":[[4,7]]`
  expect saved.contains(carriers)

  bad = each(
    `[[4,9]]`,  // There's no trip 9.
    `[[4,8]]`,  // Trip 8 doesn't stop at Far.
    `[[2,7]]`,  // Trip 7 only passes Left.
    `[[1,7]]`,  // The fork isn't a village.
    `[[0,7]]`,  // Nor is the base.
    `[[5,7]]`,  // There's no fifth landing.
  )
  expect json.try_decode<Plan>(saved.replace(carriers, `"carriers":` + bad)) is none
}

test "a new number follows the highest, or else fills the first gap" {
  expect unused_id([]) == 1 and unused_id([7, 2]) == 8
  expect unused_id([2, Int.max_value(), 4, -3, 1]) == 3
}
