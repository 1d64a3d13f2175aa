// What comes of each trip in a plan.
import ./journeys { Journey, Voyage, keeps_the_rules, presses_on, sail_in_turn }
import ./legs { has_light, may_start }
import ./plan { Plan, is_route }
import ./river { base }
import ./season { Minute }

pub data Outing { voyage: Voyage, journey: Journey } where journey.passages.size <= voyage.legs.size

// A boat that low water stops on its way back toward the base is trapped.
pub fn Outing.is_trapped(self) -> Bool {
  @journey.ending == :stopped(:low_water) and not @voyage.legs[@journey.passages.size].is_outward()
}

// A boat is called trapped just when its next leg leads toward the base, and it still has the light
// for that leg, but never again the water.
pub proof fn trapped_means_cut_off(outing: Outing, plan: Plan) {
  require is_route(outing.voyage.legs, plan.river)
  require outing.journey.ending == :no_boat
    or presses_on(outing.journey, outing.voyage, plan.season)
  claim outing.is_trapped() == is_cut_off(outing, plan)
}

spec fn is_cut_off(outing: Outing, plan: Plan) -> Bool {
  (voyage, journey) = (outing.voyage, outing.journey)
  leg = voyage.legs.get(journey.passages.size) else return false
  ready = journey.ready_for(voyage, journey.passages.size)
  journey.ending != :no_boat
    and leg.from != base
    and leg.to == plan.river.landing(leg.from).reach.from
    and any later: Minute {
      later >= ready and has_light(leg, voyage.boat, plan.season, later)
    }
    and every later: Minute {
      later < ready or not may_start(leg, voyage.boat, plan.season, later)
    }
}

// A boat makes its trips in the order of their departures.
pub fn in_sailing_order(voyages: [Voyage]) -> List<Voyage> {
  voyages.sorted_by(voyage => (voyage.departure, voyage.trip))
}

pub fn voyages_of(plan: Plan, boat: Int) -> List<Voyage> {
  in_sailing_order(plan.trips.filter(trip => trip.boat == boat).map(trip => plan.voyage(trip)))
}

// There's one for each trip, boat by boat.
pub fn sail_all(plan: Plan) -> List<Outing> {
  claim every outing in result { keeps_the_rules(outing.journey, outing.voyage, plan.season) }

  var outings = List<Outing>()
  for boat in plan.boats {
    voyages = voyages_of(plan, boat.id)
    for i, journey in sail_in_turn(voyages, plan.season) {
      outings.push(Outing { voyage: voyages[i], journey })
    }
  }

  outings
}
