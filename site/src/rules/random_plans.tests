// Small plans drawn from a seed. Their figures are few and round, so that departures often tie, a
// leg often ends just at dusk, and the water is often just deep enough.
import random
import ../example { october, september }
import ./fixtures { at, set_shallows }
import ./legs { Boat }
import ./plan { Plan, Trip }
import ./river { Landing, Place, Reach, River, Speed }
import ./season { Minute, Season }
import ./shallows { Reading, Shallows }
import ./still_river { alto, fim, launch_trip, meio, perto, votes_plan }
import ./stop { Stop, StopId, collecting, ordinary }

pub fn random_plan(seed: u64) -> Plan {
  var rng = random.new(seed)
  first_day = 3 + rng.below(3)
  voting_day = first_day + 2 + rng.below(4)
  season = Season {
    first_day,
    voting_day,
    last_day: voting_day + rng.below(3),
    dawn: [0, 360, 360, 385][rng.below(4)],
    dusk: [720, 1080, 1080, 1439][rng.below(4)],
    margin: rng.below(3) * 10,
  }

  var river = River { base_name: "Base" }
  for index in 0..2 + rng.below(4) { river.landings.push(random_landing(edit rng, index)) }

  var plan = Plan { season, river }
  for id in [7, 3] {
    speed = Speed.units([40, 100, 100, 135][rng.below(4)])
    plan.boats.push(Boat { id, name: "Boat", speed, draft: 30 + rng.below(3) * 10 })
  }

  // The ids are out of order, as they may be in a file.
  for id in [5, 2, 9, 4][..1 + rng.below(4)] { add_random_trip(edit rng, edit plan, id) }

  plan
}

fn random_landing(edit rng: random.Rng, last_place: Place) -> Landing {
  var readings = List<Reading>(), day = rng.below(5)
  for _ in 0..[0, 0, 1, 2, 2, 3, 4][rng.below(7)] {
    readings.push(Reading { day, depth: 30 + rng.below(8) * 10 })
    day += 1 + rng.below(3)
  }

  reach = Reach {
    from: rng.below(last_place + 1),
    lies: if rng.below(4) == 0 { :downstream } else { :upstream },
    distance: [8, 12, 24, 24, 37, 48][rng.below(6)],
    current: Speed.units([0, 20, 20, 35, 40][rng.below(5)]),
    shallows: if readings.is_empty() { none } else { some(Shallows { name: "Bar", readings }) },
  }

  Landing { name: "Landing", voters: if rng.below(4) == 0 { none } else { some(100) }, reach }
}

// It may leave the day before the calendar begins, as a trip in a file may.
fn add_random_trip(edit rng: random.Rng, edit plan: Plan, id: Int) {
  var places = plan.river.places()
  rng.shuffle(edit places)
  places.truncate([0, 1, 1, 1, 2, 2, 3][rng.below(7)])

  var stops = List<Stop>()
  for place in places {
    stops.push(Stop { place, stay: [0, 1, 3, 20, 30][rng.below(5)] })
  }

  departure = (plan.season.first_day - 1 + rng.below(5)) * 24 + [6, 6, 11, 20][rng.below(4)]
  plan.trips.push(Trip { id, boat: [7, 7, 3][rng.below(3)], departure, stops })
  for stop in stops {
    if plan.river.is_village(stop.place) and rng.below(4) > 0 { plan.carriers[stop.place] = id }
  }
}

// The same, with the votes brought home. A collecting stop may be anywhere in its trip, and is
// often next to the village's ordinary stop.
pub fn random_plan_with_votes(seed: u64) -> Plan {
  var plan = random_plan(seed), rng = random.new(~seed)
  plan.season.closing_time = [0, 600, 1020, 1439][rng.below(4)]
  plan.season.last_day += rng.below(3)
  plan.season.due_day =
    plan.season.voting_day + rng.below(plan.season.last_day - plan.season.voting_day + 1)
  for place in plan.river.places() {
    if not plan.river.is_village(place) or rng.below(5) == 0 { continue }
    edit trip = plan.trips[rng.below(plan.trips.size)]
    beside = trip.stops.find_where(stop => stop.place == place) else rng.below(trip.stops.size + 1)
    position = min(trip.stops.size, beside + [0, 1, 1, 9][rng.below(4)])
    trip.stops.insert(position, Stop { place, stay: [0, 1, 3, 30][rng.below(4)], collects: true })
  }

  plan
}

// The same again, but one boat makes every trip, and they leave in the days around the vote. So a
// trip that leaves earlier often gets in another's way.
pub fn random_busy_plan(seed: u64) -> Plan {
  var plan = random_plan_with_votes(seed), rng = random.new(seed +% 1)
  plan.boats[0].speed = 13.5
  for edit trip in plan.trips {
    trip.boat = plan.boats[0].id
    trip.departure = (plan.season.voting_day - 2 + rng.below(4)) * 24 + rng.below(24)
  }

  plan
}

// On the still river, trips queue for the boat on the last day before the shallows close, and
// others follow. So moving one often decides whether another sets out, and whether that traps the
// boat.
pub fn random_queue_plan(seed: u64) -> Plan {
  var rng = random.new(seed)
  last_water = september(26 + rng.below(3))
  var trips: List<(Minute, List<StopId>)> = [
    (at(last_water, 5 + rng.below(3)), [ordinary(perto)]),
    (at(last_water, 7 + rng.below(2)), [ordinary([alto, meio, meio, fim][rng.below(4)])]),
    (at(october(1) - 1 + rng.below(3), 6), [collecting(perto)]),
  ]

  if rng.below(2) == 0 {
    trips.push((at(october(1) - rng.below(3), 9), [collecting(alto)]))
  }

  rng.shuffle(edit trips)
  var plan = votes_plan(List.filled_by(trips.size, i => launch_trip(i + 1, trips[i].0, trips[i].1)))
  plan.season.first_day = last_water - 1 - rng.below(4)
  set_shallows(edit plan, alto, [(last_water, 70), (last_water + 1, 60)])
  plan
}
