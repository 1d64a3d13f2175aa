// A river with no current, on the example's dates, as the owner uses to describe a case.
import ../example { october, september }
import ./fixtures { at, launch, set_shallows }
import ./plan { Plan, Trip }
import ./river { Kilometers, Landing, Place, Reach, River }
import ./season { Day, Minute, Season }
import ./stop { Hours, Stop, StopId, collecting, ordinary }

pub const perto: Place = 1
pub const alto: Place = 2
pub const meio: Place = 3
pub const fim: Place = 4

pub fn village(name: Str, from: Place, distance: Kilometers) -> Landing {
  Landing { name, voters: 100, reach: Reach { from, distance, current: 0.0 } }
}

// `stays` has the hours for each stop in turn. Without it, each stay is 2 hours.
pub fn launch_trip(id: Int, departure: Minute, ids: [StopId], stays: [Hours] = []) -> Trip {
  stops = List.filled_by(ids.size, i => {
    stay = if stays.is_empty() { 2 } else { stays[i] }
    Stop { place: ids[i].place, stay, collects: ids[i].collects }
  })

  Trip { id, boat: launch.id, departure: departure / 60, stops }
}

// Base --40-- Perto
//   \----40-- Alto --40-- Meio --40-- Fim
//
// The launch takes four hours for each leg. A village's equipment is on the last trip that has an
// ordinary stop there.
pub fn still_plan(trips: [Trip], due_day: Day? = none) -> Plan {
  season = Season {
    first_day: september(18),
    voting_day: october(1),
    last_day: october(5),
    dawn: 6 * 60,
    dusk: 18 * 60,
    margin: 20,
    due_day,
  }

  landings = [
    village("Perto", 0, 40),
    village("Alto", 0, 40),
    village("Meio", alto, 40),
    village("Fim", meio, 40),
  ]
  var carriers = Map<Place, Int>()
  for trip in trips {
    for stop in trip.stops {
      if not stop.collects { carriers[stop.place] = trip.id }
    }
  }

  Plan { season, river: River { base_name: "Base", landings }, boats: [launch], trips, carriers }
}

// The same, with the votes brought home. They're due on Tue 3 Oct.
pub fn votes_plan(trips: [Trip]) -> Plan { still_plan(trips, due_day: october(3)) }

// One trip delivers to Alto, Meio and Fim, waits for the polls, and collects on the way home.
pub fn waiting_plan() -> Plan {
  votes_plan([
    launch_trip(
      1,
      at(september(28), 6),
      [alto, meio, fim].map(ordinary) + [fim, meio, alto].map(collecting),
    ),
  ])
}

// One trip delivers on the first day, and another leaves on voting day to fetch the votes.
pub fn fetching_plan(places: [Place]) -> Plan {
  votes_plan([
    launch_trip(1, at(september(18), 6), places.map(ordinary)),
    launch_trip(2, at(october(1), 6), places.map(collecting)),
  ])
}

// Trip 1 delivers to Perto. Trip 2 collects there, and then stops over for 14 hours.
pub fn stopover_plan() -> Plan {
  var plan = fetching_plan([perto])
  plan.trips[1].stops.push(Stop { place: perto, stay: 14 })
  plan
}

pub fn there_and_back(departure: Minute, place: Place) -> Plan {
  votes_plan([launch_trip(1, departure, [ordinary(place), collecting(place)])])
}

// The launch can't cross the shallows before Alto after voting day.
pub fn with_falling_water(take plan: Plan) -> Plan {
  set_shallows(edit plan, alto, [(october(1), 70), (october(2), 60)])
  plan
}

// Four villages with long names lie close together, and one trip stops at them all.
pub fn crowded_plan() -> Plan {
  var plan =
    still_plan([launch_trip(1, at(september(18), 6), [perto, alto, meio, fim].map(ordinary))])
  plan.boats[0].speed = 16.0
  plan.river.landings = [
    village("Santa Rita do Mamirauá", 0, 50),
    village("São Francisco do Aiucá", 1, 15),
    village("Boca do Jarauá", 2, 15),
    village("Nossa Senhora de Fátima", 3, 20),
  ]

  plan
}
