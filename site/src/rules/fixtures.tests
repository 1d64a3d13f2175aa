// Small rivers and round numbers, so that a test's answers can be worked out by hand.
import ./river { Kilometers, Landing, Place, Reach, River, Voters }
import ./season { Centimeters, Day, Season }
import ./shallows { Reading, Shallows }

// Days 0 to 7, with the vote on day 5, and light from 06:00 to 18:00.
pub const week = Season {
  first_day: 0,
  voting_day: 5,
  last_day: 7,
  dawn: 6 * 60,
  dusk: 18 * 60,
  margin: 20,
}

pub fn forecast(readings: [(Day, Centimeters)]) -> Shallows {
  Shallows { name: "Bar", readings: readings.map(((day, depth)) => Reading { day, depth }) }
}

fn landing(name: Str, voters: Voters?, from: Place, distance: Kilometers) -> Landing {
  Landing { name, voters, reach: Reach { from, distance, current: 2.0 } }
}

// Base --40-- Fork (1) --48-- Left (2) --24-- Far (4)
//                  \----80-- Right (3)
//
// The current is 2 km/h everywhere. The bar before Left has 100 cm on day 0, and loses 10 a day.
pub fn forked_river() -> River {
  var left = landing("Left", 200, 1, 48)
  left.reach.shallows = forecast([(0, 100), (5, 50)])

  River {
    base_name: "Base",
    landings: [
      landing("Fork", none, 0, 40),
      left,
      landing("Right", 30, 1, 80),
      landing("Far", 4, 2, 24),
    ],
  }
}
