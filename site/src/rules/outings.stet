// What comes of each trip in a plan.
import ./journeys { Journey, Voyage, keeps_the_rules, sail_in_turn }
import ./plan { Plan }

pub data Outing { voyage: Voyage, journey: Journey } where journey.passages.size <= voyage.legs.size

// A boat makes its trips in the order of their departures.
pub fn in_sailing_order(voyages: [Voyage]) -> List<Voyage> {
  voyages.sorted_by(voyage => (voyage.departure, voyage.trip))
}

pub fn voyages_of(plan: Plan, boat: Int) -> List<Voyage> {
  in_sailing_order(plan.trips.filter(trip => trip.boat == boat).map(trip => plan.voyage(trip)))
}

// There's one for each trip, boat by boat.
pub fn sail_all(plan: Plan) -> List<Outing> {
  claim every outing in result { keeps_the_rules(outing.journey, outing.voyage, plan.season) }

  var outings = List<Outing>()
  for boat in plan.boats {
    voyages = voyages_of(plan, boat.id)
    for i, journey in sail_in_turn(voyages, plan.season) {
      outings.push(Outing { voyage: voyages[i], journey })
    }
  }

  outings
}
