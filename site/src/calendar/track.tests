import ../rules/fixtures { at, plan_of, trip }
import ../rules/outings { sail_all }
import ../rules/random_plans { random_plan }

fn track_for(departure: Minute, stops: [Place]) -> Track {
  plan = plan_of([trip(1, departure, stops)])
  of(plan, sail_all(plan)[0], [])
}

test "shallows are drawn halfway along their reach, with sand on the days that they're too low" {
  // The bar is 64 km out, and Far is 112.
  [bar] = track_for(0, [4]).bars else panic("there should be one bar")
  expect (bar.y.to_fixed(1), bar.low_days) == ("42.9", [4, 5, 6, 7])
}

test "sand is marked where the boat's line crosses it on another branch" {
  // The boat is back from Left at dusk on day 3, and sails to Right and back on days 4 and 5.
  bar = track_for(at(2, 6), [2, 3]).bars[0]
  expect (bar.low_days, bar.striped_days()) == ([4, 5, 6, 7], [4, 5])
}

test "sand is marked while the boat is tied up at its height, but only on another branch" {
  // The bar is 64 km out, and so is Right.
  var plan = plan_of([trip(1, at(1, 6), [2, 3])])
  plan.river.landings[2].reach.distance = 24
  plan.trips[0].stops[1].stay = 72
  expect of(plan, sail_all(plan)[0], []).bars[0].striped_days() == [4, 5]

  // Now the boat is trapped at Left, which is only a kilometer past the bar.
  plan.river.landings[1].reach.distance = 2
  plan.trips[0].stops[0].stay = 100
  expect of(plan, sail_all(plan)[0], []).bars[0].striped_days().is_empty()
}

test "all shallows on a route have sand on just the days that are too low for its boat" (
  seed: u64,
) {
  plan = random_plan(seed)
  for outing in sail_all(plan) {
    var expected = Map<Place, List<Int>>()
    for leg in outing.voyage.legs {
      shallows = leg.reach.shallows else continue
      needed = outing.voyage.boat.draft + plan.season.margin
      expected[max(leg.from, leg.to)] =
        plan.season.days().filter(day => shallows.depth_on(day) < needed)
    }

    expect Map.of(of(plan, outing, []).bars, bar => (bar.place, bar.low_days)) == expected
  }
}
