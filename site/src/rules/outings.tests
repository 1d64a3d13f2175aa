import ./fixtures { at, forecast, launch, plan_of, trip, week }
import ./journeys { Ending }
import ./model { Log }
import ./plan { Trip }
import ./random_plans { random_plan, random_plan_with_votes }
import ./river { Direction, Landing, Reach, River, Speed }
import ./stop { Stop }

test "trips wait only for their own boat, which makes the earlier departure first" {
  plan = plan_of([trip(1, at(0, 8), [1]), trip(2, at(0, 6), [1]), trip(3, at(0, 7), [1], boat: 2)])
  starts = sail_all(plan).map(outing => (outing.voyage.trip, outing.journey.passages[0].leaves))

  // Trip 2 is back at 15:20, which leaves too little light for the five hours to the fork.
  expect starts == [(2, at(0, 6)), (1, at(1, 6)), (3, at(0, 7))]
}

type Few = Int where 0 <= it <= 3

data Stretch { from: Few, lies: Direction, tens_of_km: Few, current: Few, depths: (Few, Few)? }

fn river_of(stretches: [Stretch; 4]) -> River {
  var landings = List<Landing>()
  for index, stretch in stretches {
    reach = Reach {
      from: stretch.from % (index + 1),
      lies: stretch.lies,
      distance: stretch.tens_of_km * 20 + 7,
      current: Speed.units(stretch.current * 15),
      shallows: stretch.depths.map(((early, late)) => forecast([
        (0, 110 - early * 15),
        (5, 85 - late * 15),
      ])),
    }

    landings.push(Landing { name: "Landing", voters: 1, reach })
  }

  River { base_name: "Base", landings }
}

test "a trip sails as a slow model does" (
  stretches: [Stretch; 4],
  calls: [(Few, Few); 3],
  start: u8,
) {
  var stops = List<Stop>()
  for (place, stay) in calls {
    if stops.all(stop => stop.place != place + 1) {
      stops.push(Stop { place: place + 1, stay: stay * 5 })
    }
  }

  river = river_of(stretches)
  planned = Trip { id: 1, boat: 1, departure: start % 96, stops }
  plan = Plan { season: week, river, boats: [launch], trips: [planned] }
  expect sail_all(plan)[0].journey.passages == model.sail(plan)[0].passages
}

fn log_of(outing: Outing, season: Season) -> Log {
  var log = Log {
    trip: outing.voyage.trip,
    ending: outing.journey.ending,
    is_trapped: outing.is_trapped(),
  }

  for i, passage in outing.journey.passages {
    leg = outing.voyage.legs[i]
    log.passages.push(passage)
    log.places.push(leg.to)
    if leg.delivers {
      log.handovers.push((leg.to, leg.handover_time(season, passage.arrives)))
    }

    if leg.collects() {
      log.pickups.push((leg.to, leg.pickup_time(season, passage.arrives)))
      if outing.journey.hand_in_time(outing.voyage, i) is some(time) {
        log.hand_ins.push((leg.to, time))
      }
    }
  }

  log
}

test "a whole plan sails as the slow model does" (seed: u32) {
  for offset in 0..20 {
    drawn = u64(seed) * 20 + u64(offset)
    for plan in [random_plan(drawn), random_plan_with_votes(drawn)] {
      logs = sail_all(plan).map(outing => log_of(outing, plan.season))
      expect logs.sorted_by(log => log.trip) == model.sail(plan)
    }
  }
}

test "the random plans have trips that end in every way" {
  logs = List.filled_by(200, seed => random_plan(u64(seed))).flat_map(plan => model.sail(plan))
  endings: List<Ending> = [
    :home, :no_boat, :stopped(:strong_current), :stopped(:too_far_for_a_day), :stopped(:low_water),
    :stopped(:end_of_calendar),
  ]
  for ending in endings { expect logs.count(log => log.ending == ending) >= 10 }

  expect logs.count(log => log.is_trapped) >= 5
}
