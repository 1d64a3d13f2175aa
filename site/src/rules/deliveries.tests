import ./fixtures { at, plan_of, trip }
import ./model
import ./outcome { outcome_of }
import ./outings { sail_all }
import ./plan { Trip }
import ./random_plans { random_plan, random_plan_with_votes }

fn fates(trips: [Trip]) -> List<(Place, Int?, Fate)> {
  plan = plan_of(trips)
  account_for_equipment(plan, sail_all(plan))
    .map(delivery => (delivery.place, delivery.trip, delivery.fate))
}

test "with no trips, every village is missing, and a bare landing isn't listed" {
  expect fates([]) == [(2, none, :missing), (3, none, :missing), (4, none, :missing)]
}

test "a village that's only passed is missing, and one that's reached on voting day is late" {
  expect fates([trip(1, at(0, 6), [4]), trip(2, at(4, 6), [3], boat: 2)]) == [
    (2, none, :missing),
    (3, 2, :late(at(5, 16))),
    (4, 1, :in_time(at(1, 9))),
  ]
}

test "equipment that's aboard a stuck boat is missing" {
  expect fates([trip(1, at(4, 6), [2])])[0] == (2, 1, :missing)
}

test "of two trips that stop at a village, only the one with its equipment delivers" {
  expect fates([trip(1, at(2, 6), [3]), trip(2, at(0, 6), [3], boat: 2)])[1]
    == (3, 1, :in_time(at(3, 16)))
}

test "each village has the fate that the slow model gives it" (seed: u64) {
  plan = each(random_plan(seed), random_plan_with_votes(seed))
  handovers = model.sail(plan).flat_map(log => log.handovers)
  var expected = List<(Place, Fate)>()
  for index, landing in plan.river.landings {
    if landing.voters is none { continue }
    fate: Fate = match handovers.filter(((place, _)) => place == index + 1) {
      [] => :missing
      [(_, time)] => if time < plan.season.voting_day * 1440 { :in_time(time) } else { :late(time) }
      else => panic("equipment was delivered twice")
    }

    expected.push((index + 1, fate))
  }

  expect outcome_of(plan).deliveries.map(it => (it.place, it.fate)) == expected
}
