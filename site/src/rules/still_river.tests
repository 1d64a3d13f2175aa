// A river with no current, on the example's dates, as the owner uses to describe a case.
import ../example { october, september }
import ./fixtures { at, forecast, launch }
import ./plan { Plan, Trip }
import ./river { Kilometers, Landing, Place, Reach, River }
import ./season { Minute, Season }
import ./stop { Hours, Stop, StopId, collecting, ordinary }

pub const perto: Place = 1
pub const alto: Place = 2
pub const meio: Place = 3
pub const fim: Place = 4

pub fn village(name: Str, from: Place, distance: Kilometers) -> Landing {
  Landing { name, voters: 100, reach: Reach { from, distance, current: 0.0 } }
}

pub fn launch_trip(id: Int, departure: Minute, stops: [(Place, Hours)]) -> Trip {
  Trip {
    id,
    boat: launch.id,
    departure: departure / 60,
    stops: stops.map(((place, stay)) => Stop { place, stay }),
  }
}

// Base --40-- Perto
//   \----40-- Alto --40-- Meio --40-- Fim
//
// The launch takes four hours for each leg, and a trip carries the equipment for its stops.
pub fn still_plan(trips: [Trip]) -> Plan {
  season = Season {
    first_day: september(18),
    voting_day: october(1),
    last_day: october(5),
    dawn: 6 * 60,
    dusk: 18 * 60,
    margin: 20,
  }

  landings = [
    village("Perto", 0, 40),
    village("Alto", 0, 40),
    village("Meio", alto, 40),
    village("Fim", meio, 40),
  ]
  var carriers = Map<Place, Int>()
  for trip in trips {
    for stop in trip.stops { carriers[stop.place] = trip.id }
  }

  Plan { season, river: River { base_name: "Base", landings }, boats: [launch], trips, carriers }
}

// Votes are due on Tue 3 Oct. The launch's trips are numbered from 1, and each stay is 2 hours.
pub fn votes_plan(trips: [(Minute, List<StopId>)]) -> Plan {
  var plan = still_plan([])
  plan.season.due_day = october(3)
  for index, (departure, ids) in trips {
    stops = ids.map(id => Stop { place: id.place, stay: 2, collects: id.collects })
    plan.trips.push(Trip { id: index + 1, boat: launch.id, departure: departure / 60, stops })
    for id in ids {
      if not id.collects { plan.carriers[id.place] = index + 1 }
    }
  }

  plan
}

// One trip delivers to Alto, Meio and Fim, waits for the polls, and collects on the way home.
pub fn waiting_plan() -> Plan {
  votes_plan([
    (at(september(28), 6), [alto, meio, fim].map(ordinary) + [fim, meio, alto].map(collecting)),
  ])
}

// One trip delivers on the first day, and another leaves on voting day to fetch the votes.
pub fn fetching_plan(places: [Place]) -> Plan {
  votes_plan([
    (at(september(18), 6), places.map(ordinary)),
    (at(october(1), 6), places.map(collecting)),
  ])
}

// Trip 1 delivers to Perto. Trip 2 collects there, and then stops over for 14 hours.
pub fn stopover_plan() -> Plan {
  var plan = fetching_plan([perto])
  plan.trips[1].stops.push(Stop { place: perto, stay: 14 })
  plan
}

pub fn there_and_back(departure: Minute, place: Place) -> Plan {
  votes_plan([(departure, [ordinary(place), collecting(place)])])
}

// The launch can't cross the shallows before Alto after voting day.
pub fn with_falling_water(take plan: Plan) -> Plan {
  plan.river.landings[alto - 1].reach.shallows = forecast([(october(1), 70), (october(2), 60)])
  plan
}

// Four villages with long names lie close together, and one trip stops at them all.
pub fn crowded_plan() -> Plan {
  var plan = still_plan([launch_trip(1, at(september(18), 6), [(1, 2), (2, 2), (3, 2), (4, 2)])])
  plan.boats[0].speed = 16.0
  plan.river.landings = [
    village("Santa Rita do Mamirauá", 0, 50),
    village("São Francisco do Aiucá", 1, 15),
    village("Boca do Jarauá", 2, 15),
    village("Nossa Senhora de Fátima", 3, 20),
  ]

  plan
}
