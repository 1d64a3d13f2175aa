import json
import ./fixtures { at, plan_of, trip }
import ./still_river { alto, launch_trip, meio, votes_plan }
import ./stop { collecting, ordinary }

test "a route calls at its stops in order, and delivers only where it stops with the equipment" {
  plan = plan_of([trip(1, 0, [3]), trip(2, 0, [4, 3, 1])])
  legs = plan.voyage(plan.trips[1]).legs
  expect legs.map(leg => leg.to) == [1, 2, 4, 2, 1, 3, 1, 0]
  expect legs.map(leg => leg.stops.sum(stop => Int(stop.stay))) == [0, 0, 1, 0, 0, 1, 1, 0]
  expect legs.filter(leg => leg.delivers).map(leg => leg.to) == [4]
}

test "a trip with no stops goes nowhere" {
  plan = plan_of([trip(1, 0, [])])
  expect plan.voyage(plan.trips[0]).legs.is_empty()
}

test "a saved plan is only read if its parts fit together" {
  plan = plan_of([trip(7, at(1, 6), [4, 3]), trip(8, 0, [])])
  saved = json.encode(plan)
  expect json.try_decode<Plan>(saved) == plan

  (good, bad) = each(
    (`"boat":1`, `"boat":3`),
    (`"id":8`, `"id":7`),
    (`"place":4`, `"place":5`),
    (`"place":4`, `"place":0`),
    (`"place":4`, `"place":3`),
  )
  expect json.try_decode<Plan>(saved.replace(good, bad)) is none
}

test "a saved plan is only read if each village's equipment is on a trip that stops there" {
  saved = json.encode(plan_of([trip(7, 0, [1, 4]), trip(8, 0, [])]))
  carriers = `"carriers":[[4,7]]`
  expect saved.contains(carriers)

  bad = each(
    `[[4,9]]`,  // There's no trip 9.
    `[[4,8]]`,  // Trip 8 doesn't stop at Far.
    `[[2,7]]`,  // Trip 7 only passes Left.
    `[[1,7]]`,  // The fork isn't a village.
    `[[0,7]]`,  // Nor is the base.
    `[[5,7]]`,  // There's no fifth landing.
  )
  expect json.try_decode<Plan>(saved.replace(carriers, `"carriers":` + bad)) is none
}

test "a new number follows the highest, or else fills the first gap" {
  expect unused_id([]) == 1 and unused_id([7, 2]) == 8
  expect unused_id([2, Int.max_value(), 4, -3, 1]) == 3
}

test "two stops in a row at a village have no leg between them, and are made in their order" {
  plan = votes_plan([
    launch_trip(1, 0, [ordinary(alto), collecting(alto)]),
    launch_trip(2, 0, [collecting(meio), ordinary(meio)]),
  ])
  expect plan.voyage(plan.trips[0]).legs.map(leg => leg.to) == [alto, base]

  // These are the hours from the close of the polls to the landing, the handover, the pickup and
  // the end of both stays.
  (index, hours) =
    each((0, [-5, -5, 0, 2]), (0, [-1, -1, 1, 3]), (1, [-5, 2, 0, 4]), (1, [1, 3, 1, 5]))
  (leg, season) = (plan.voyage(plan.trips[index]).legs[index], plan.season)
  lands = season.polls_close() + hours[0] * 60
  times = [
    lands,
    leg.handover_time(season, lands),
    leg.pickup_time(season, lands),
    leg.ready_time(season, lands),
  ]
  expect times == hours.map(hour => season.polls_close() + hour * 60)
}

test "a saved plan is only read if each collecting stop is the only one for a village's votes" {
  plan = votes_plan([
    launch_trip(1, 0, [ordinary(alto), collecting(alto)]),
    launch_trip(2, 0, [collecting(meio)]),
  ])
  saved = json.encode(plan)
  expect json.try_decode<Plan>(saved) == plan

  (good, bad) = each(
    (`"place":3`, `"place":2`),  // Both trips collect at Alto.
    (`"name":"Meio","voters":100`, `"name":"Meio"`),
    (`,"due_day":21460`, ""),
    (`"due_day":21460`, `"due_day":21457`),
    (`"due_day":21460`, `"due_day":21463`),
  )
  expect json.try_decode<Plan>(saved.replace(good, bad)) is none
}
