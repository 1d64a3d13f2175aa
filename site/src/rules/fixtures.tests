// Small rivers and round numbers, so that a test's answers can be worked out by hand.
import ./legs { Boat }
import ./plan { Plan, Trip }
import ./river { Kilometers, Landing, Place, Reach, River, Voters }
import ./season { Centimeters, Day, Minute, Season }
import ./shallows { Reading, Shallows }
import ./stop { Stop }

// Days 0 to 7, with the vote on day 5, and light from 06:00 to 18:00.
pub const week = Season {
  first_day: 0,
  voting_day: 5,
  last_day: 7,
  dawn: 6 * 60,
  dusk: 18 * 60,
  margin: 20,
}

pub fn forecast(readings: [(Day, Centimeters)]) -> Shallows {
  Shallows { name: "Bar", readings: readings.map(((day, depth)) => Reading { day, depth }) }
}

// Puts shallows on the way to a landing, in place of any that are there.
pub fn set_shallows(
  edit plan: Plan,
  place: Place,
  readings: [(Day, Centimeters)],
  name: Str = "Bar",
) {
  plan.river.landings[place - 1].reach.shallows = Shallows { ..forecast(readings), name }
}

fn landing(name: Str, voters: Voters?, from: Place, distance: Kilometers) -> Landing {
  Landing { name, voters, reach: Reach { from, distance, current: 2.0 } }
}

// Base --40-- Fork (1) --48-- Left (2) --24-- Far (4)
//                  \----80-- Right (3)
//
// The current is 2 km/h everywhere. The bar before Left has 100 cm on day 0, and loses 10 a day.
pub fn forked_river() -> River {
  var left = landing("Left", 200, 1, 48)
  left.reach.shallows = forecast([(0, 100), (5, 50)])

  River {
    base_name: "Base",
    landings: [
      landing("Fork", none, 0, 40),
      left,
      landing("Right", 30, 1, 80),
      landing("Far", 4, 2, 24),
    ],
  }
}

// With the current at 2 km/h, it makes 8 km/h upstream and 12 down. It needs 70 cm of water.
pub const launch = Boat { id: 1, name: "Launch", speed: 10.0, draft: 50 }

pub fn at(day: Day, hour: Int, minute: Int = 0) -> Minute { (day * 24 + hour) * 60 + minute }

// A trip that stays an hour at each of its stops.
pub fn trip(id: Int, departure: Minute, places: [Place], boat: Int = 1) -> Trip {
  Trip { id, boat, departure: departure / 60, stops: places.map(place => Stop { place, stay: 1 }) }
}

// Each village's equipment goes with the first trip that stops there. Boat 2 is the launch's twin.
pub fn plan_of(trips: [Trip]) -> Plan {
  river = forked_river()
  var carriers = Map<Place, Int>()
  for planned in trips {
    for stop in planned.stops {
      if river.is_village(stop.place) { _ = carriers.get_or_insert(stop.place, planned.id) }
    }
  }

  twin = Boat { ..launch, id: 2, name: "Twin" }
  Plan { season: week, river, boats: [launch, twin], trips, carriers }
}
