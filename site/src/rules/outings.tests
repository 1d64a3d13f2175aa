import ./fixtures { at, forecast, launch, plan_of, trip, week }
import ./journeys { Passage }
import ./plan { Stop, Trip }
import ./river { Direction, Landing, Reach, River, Speed, base }

test "trips wait only for their own boat, which makes the earlier departure first" {
  plan = plan_of([trip(1, at(0, 8), [1]), trip(2, at(0, 6), [1]), trip(3, at(0, 7), [1], boat: 2)])
  starts = sail_all(plan).map(outing => (outing.voyage.trip, outing.journey.passages[0].leaves))

  // Trip 2 is back at 15:20, which leaves too little light for the five hours to the fork.
  expect starts == [(2, at(0, 6)), (1, at(1, 6)), (3, at(0, 7))]
}

type Few = Int where 0 <= it <= 3

data Stretch { from: Few, lies: Direction, tens_of_km: Few, current: Few, depths: (Few, Few)? }

fn river_of(stretches: [Stretch; 4]) -> River {
  var landings = List<Landing>()
  for index, stretch in stretches {
    reach = Reach {
      from: stretch.from % (index + 1),
      lies: stretch.lies,
      distance: stretch.tens_of_km * 20 + 7,
      current: Speed.units(stretch.current * 15),
      shallows: stretch.depths.map(((early, late)) => forecast([
        (0, 110 - early * 15),
        (5, 85 - late * 15),
      ])),
    }

    landings.push(Landing { name: "Landing", voters: 1, reach })
  }

  River { base_name: "Base", landings }
}

// A slow model that shares no arithmetic with the rules. It waits a minute at a time, and times a
// leg by moving the boat along it.
fn model_passages(river: River, stops: [Stop], departure: Int) -> List<Passage> {
  var passages = List<Passage>(), now = departure, here = base
  for stop in stops + [Stop { place: base, stay: 0 }] {
    for next in river.way(here, stop.place)[1..] {
      reach = river.landings[max(here, next) - 1].reach
      is_against = if reach.lies == :upstream { next > here } else { next < here }
      speed = if is_against { 100 - reach.current.units } else { 100 + reach.current.units }
      var taken = 0
      while taken * speed < reach.distance * 600 { taken += 1 }

      while now % 1440 < 360
          or now % 1440 + taken >= 1080
          or (reach.shallows?.depth_on(now / 1440) else 70) < 70 {
        now += 1
        if now >= 8 * 1440 { return passages }
      }

      if now >= 8 * 1440 { return passages }
      passages.push(Passage { leaves: now, arrives: now + taken })
      (now, here) = (now + taken, next)
    }

    now += stop.stay * 60
  }

  passages
}

test "a trip sails as a slow model does" (
  stretches: [Stretch; 4],
  calls: [(Few, Few); 3],
  start: u8,
) {
  var stops = List<Stop>()
  for (place, stay) in calls {
    if stops.all(stop => stop.place != place + 1) {
      stops.push(Stop { place: place + 1, stay: stay * 5 })
    }
  }

  river = river_of(stretches)
  planned = Trip { id: 1, boat: 1, departure: start % 96, stops }
  plan = Plan { season: week, river, boats: [launch], trips: [planned] }
  expect sail_all(plan)[0].journey.passages == model_passages(river, stops, planned.departure * 60)
}
