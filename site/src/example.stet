// The plan that a first visit opens with. The river is made up. Four things are wrong with the
// plan, and each can be put right by changing a trip.
import time
import ./rules/legs { Boat }
import ./rules/plan { Plan, Trip }
import ./rules/river { Direction, Kilometers, Landing, Place, Reach, River, Speed, Voters }
import ./rules/season { Centimeters, Day, Hour, Season }
import ./rules/shallows { Reading, Shallows }
import ./rules/stop { Hours, Stop }

pub fn plan() -> Plan {
  Plan {
    season: Season {
      first_day: september(18),
      voting_day: october(1),
      last_day: october(5),
      dawn: 6 * 60,
      dusk: 18 * 60,
      margin: 20,
      due_day: october(4),
    },
    river: River { base_name: "Porto Aurora", landings: landings() },
    boats: [
      Boat { id: 1, name: "Dona Flor", speed: 12.0, draft: 80 },
      Boat { id: 2, name: "Andorinha", speed: 14.0, draft: 55 },
      Boat { id: 3, name: "Piaba", speed: 10.0, draft: 30 },
      Boat { id: 4, name: "Flecha", speed: 20.0, draft: 35 },
    ],
    trips: [
      trip(1, 1, hour(september(23), 6), [(2, 3), (4, 22), (5, 26)]),
      trip(2, 2, hour(september(19), 7), [(6, 4), (7, 20)]),
      trip(3, 3, hour(september(29), 6), [(8, 3), (10, 24)]),
      // Andorinha waits for the polls to close, and Flecha goes out to fetch.
      trip(4, 2, hour(september(27), 8), [(11, 24)], collects: [11]),
      trip(5, 4, hour(september(29), 10), [], collects: [7, 6, 5, 4, 2]),
    ],
    carriers: Map.of(
      [(2, 1), (4, 1), (5, 1), (6, 2), (7, 2), (8, 3), (10, 3), (11, 4)],
      pair => pair,
    ),
  }
}

fn landings() -> List<Landing> {
  boto = shallows("Praia do Boto", [(september(18), 155), (october(1), 77)])
  onca = shallows("Pedral da Onça", [(september(18), 118), (september(25), 76), (october(2), 58)])

  // Rain in the headwaters lifts this one for a few days.
  garcas = shallows("Baixio das Garças", [
    (september(18), 70), (september(23), 40), (september(27), 82), (october(5), 58),
  ])

  [
    landing("Boca do Arumã", none, 0, 58, 3.0),
    landing("São Raimundo", 310, 1, 64, 3.0),
    landing("Três Bocas", none, 2, 52, 3.5),
    landing("Santa Luzia", 245, 3, 60, 3.5, bar: boto),
    landing("Cachoeirinha", 128, 4, 55, 4.0),
    landing("Nova Esperança", 186, 3, 48, 2.5),
    landing("Seringal Velho", 74, 6, 57, 2.5, bar: onca),
    landing("Vila Tucumã", 402, 1, 46, 2.0),
    landing("Remanso", none, 8, 62, 2.0, bar: garcas),
    landing("Bom Jesus", 163, 9, 58, 2.5),
    landing("Lago Verde", 221, 0, 70, 3.0, lies: :downstream),
    landing("Ponta Alegre", 97, 11, 54, 3.0, lies: :downstream),
  ]
}

fn landing(
  name: Str,
  voters: Voters?,
  from: Place,
  distance: Kilometers,
  current: Speed,
  lies: Direction = :upstream,
  bar: Shallows? = none,
) -> Landing {
  Landing { name, voters, reach: Reach { from, lies, distance, current, shallows: bar } }
}

fn shallows(name: Str, readings: [(Day, Centimeters)]) -> Shallows {
  Shallows { name, readings: readings.map(((day, depth)) => Reading { day, depth }) }
}

fn trip(
  id: Int,
  boat: Int,
  departure: Hour,
  stops: [(Place, Hours)],
  collects: [Place] = [],
) -> Trip {
  pickups = collects.map(place => Stop { place, stay: 1, collects: true })
  Trip { id, boat, departure, stops: stops.map(((place, stay)) => Stop { place, stay }) + pickups }
}

pub fn september(day: Int) -> Day { time.Date { year: 2028, month: 9, day }.day_number() }

pub fn october(day: Int) -> Day { september(30) + day }

fn hour(day: Day, of_day: Int) -> Hour { day * 24 + of_day }
