// What comes of each trip in a plan.
import ./journeys {
  Journey, Voyage, follows, is_back_for, is_stranded, keeps_the_rules, last_landing, presses_on,
  ready_at, sail_in_turn,
}
import ./legs { Leg, has_light, may_start }
import ./plan { Plan, is_route, is_voyage_of }
import ./river { base }
import ./season { Minute, Season }

part proofs/outings

pub data Outing { voyage: Voyage, journey: Journey } where journey.passages.size <= voyage.legs.size

// A boat that low water stops on its way back toward the base is trapped.
pub fn Outing.is_trapped(self) -> Bool {
  @journey.ending == :stopped(:low_water) and not @voyage.legs[@journey.passages.size].is_outward()
}

// For a boat that's stopped on its way out, these are the first shallows between it and the base to
// close for the rest of the calendar, and the day. On a tie they're the nearest to the boat.
pub fn Outing.first_to_close_behind(self, plan: Plan) -> (Text, Int)? {
  if @journey.ending is not :stopped(_) { return none }
  next = @voyage.legs[@journey.passages.size]
  if not next.is_outward() { return none }

  var closures = List<(Text, Int)>()
  for place in plan.river.way(next.from, base) {
    if place == base { break }
    reach = plan.river.landing(place).reach
    shallows = reach.shallows else continue
    back = Leg { from: place, to: reach.from, reach }
    if back.closing_day(@voyage.boat, plan.season) is some(day) {
      closures.push((shallows.name, day))
    }
  }

  closures.sorted_by(closure => closure.1).first()
}

// A boat is called trapped just when its next leg leads toward the base, and it still has the light
// for that leg, but never again the water.
pub proof fn trapped_means_cut_off(outing: Outing, plan: Plan) {
  require is_route(outing.voyage.legs, plan.river)
  require outing.journey.ending == :no_boat
    or presses_on(outing.journey, outing.voyage, plan.season)
  claim outing.is_trapped() == is_cut_off(outing, plan)
}

spec fn is_cut_off(outing: Outing, plan: Plan) -> Bool {
  (voyage, journey) = (outing.voyage, outing.journey)
  leg = voyage.legs.get(journey.passages.size) else return false
  ready = ready_at(journey, voyage, plan.season, journey.passages.size)
  journey.ending != :no_boat
    and leg.from != base
    and leg.to == plan.river.landing(leg.from).reach.from
    and any later: Minute {
      later >= ready and has_light(leg, voyage.boat, plan.season, later)
    }
    and every later: Minute {
      later < ready or not may_start(leg, voyage.boat, plan.season, later)
    }
}

// A boat makes its trips in the order of their departures, and of their ids if those tie.
pub spec fn goes_before(first: Voyage, second: Voyage) -> Bool {
  first.boat.id == second.boat.id
    and (first.departure < second.departure
      or first.departure == second.departure and first.trip < second.trip)
}

pub fn in_sailing_order(voyages: [Voyage]) -> List<Voyage> {
  claim is_permutation(result, voyages)
  claim if voyages.all_distinct(voyage => voyage.trip) {
    result.all_distinct(voyage => voyage.trip)
  }

  voyages.sorted_by(voyage => (voyage.departure, voyage.trip))
}

// These are the voyages of all of one boat's trips, once each, in any order.
pub spec fn are_voyages_of(voyages: [Voyage], plan: Plan, boat: Int) -> Bool {
  voyages.all_distinct(voyage => voyage.trip)
    and every trip in plan.trips {
      if trip.boat == boat {
        any voyage in voyages { voyage.trip == trip.id }
      }
    }
    and every voyage in voyages {
      any trip in plan.trips { trip.boat == boat and is_voyage_of(voyage, trip, plan) }
    }
}

pub fn voyages_of(plan: Plan, boat: Int) -> List<Voyage> {
  claim are_voyages_of(result, plan, boat)
  claim every later in 0..result.size {
    every earlier in 0..later { goes_before(result[earlier], result[later]) }
  }

  trips = plan.trips.filter(trip => trip.boat == boat)
  voyages = trips.map(trip => plan.voyage(trip))
  prove voyages.all_distinct(voyage => voyage.trip)
  in_sailing_order(voyages)
}

// A trip waits for its own boat's earlier trips, and for nothing else. It has no boat if one of
// those is stranded.
pub spec fn takes_its_turn(outing: Outing, outings: [Outing], season: Season) -> Bool {
  (voyage, journey) = (outing.voyage, outing.journey)
  if any other in outings {
    goes_before(other.voyage, voyage) and is_stranded(other.journey)
  } {
    return journey.ending == :no_boat and journey.passages.is_empty()
  }

  presses_on(journey, voyage, season)
    and every other in outings {
      if goes_before(other.voyage, voyage) { last_landing(other.journey) <= journey.ready }
    }
    and (journey.ready == voyage.departure * 60 or any other in outings {
      goes_before(other.voyage, voyage) and last_landing(other.journey) == journey.ready
    })
}

// The outing comes of sailing its boat's voyages in turn, as the search for departures does too.
pub spec fn is_from_line_up(outing: Outing, plan: Plan) -> Bool {
  if not (voyages_of(plan, outing.voyage.boat.id) returns _) { return false }
  voyages = voyages_of(plan, outing.voyage.boat.id)
  sail_in_turn(voyages, plan.season) returns _
    and any i, journey in sail_in_turn(voyages, plan.season) {
      voyages[i] == outing.voyage and journey == outing.journey
    }
}

// Sails one boat's voyages in the order given.
pub fn sail_line_up(voyages: [Voyage], season: Season) -> List<Outing> {
  claim sail_in_turn(voyages, season) returns _ and result.size == voyages.size
  claim every i, journey in sail_in_turn(voyages, season) {
    result[i].voyage == voyages[i] and result[i].journey == journey
  }

  var outings = List<Outing>()
  for i, journey in sail_in_turn(voyages, season) {
    outings.push(Outing { voyage: voyages[i], journey })
  }

  outings
}

fn sail_boat(plan: Plan, boat: Int) -> List<Outing> {
  claim every trip in plan.trips {
    if trip.boat == boat {
      any outing in result { outing.voyage.trip == trip.id }
    }
  }

  claim every outing in result {
    outing.voyage.boat.id == boat
      and any trip in plan.trips { is_voyage_of(outing.voyage, trip, plan) }
  }

  claim every later in 0..result.size {
    every earlier in 0..later { goes_before(result[earlier].voyage, result[later].voyage) }
  }

  claim every outing in result { keeps_the_rules(outing.journey, outing.voyage, plan.season) }
  claim every outing in result { takes_its_turn(outing, result, plan.season) }
  claim every outing in result { is_from_line_up(outing, plan) }

  voyages = voyages_of(plan, boat)
  spec journeys = sail_in_turn(voyages, plan.season)
  outings = sail_line_up(voyages, plan.season)
  prove every i in 0..outings.size { takes_its_turn(outings[i], outings, plan.season) } by {
    follows_in_turn(outings, journeys, i, plan.season)
  }

  outings
}

// Each of the plan's trips is sailed once, as it was planned, by the rules and in its turn.
pub spec fn are_outings_of(outings: [Outing], plan: Plan) -> Bool {
  outings.all_distinct(outing => outing.voyage.trip)
    and every trip in plan.trips {
      any outing in outings { outing.voyage.trip == trip.id }
    }
    and every outing in outings {
      any trip in plan.trips { is_voyage_of(outing.voyage, trip, plan) }
    }
    and every outing in outings { keeps_the_rules(outing.journey, outing.voyage, plan.season) }
    and every outing in outings { takes_its_turn(outing, outings, plan.season) }
}

// There's one for each trip, boat by boat.
pub fn sail_all(plan: Plan) -> List<Outing> {
  claim are_outings_of(result, plan) and are_in_order(result)
  claim every outing in result { is_from_line_up(outing, plan) }

  // Whatever the rules say, no boat is ever out in the dark, aground, or on two trips at once.
  claim every outing in result { is_safe(outing, plan) }
  claim every a, one in result {
    every b, other in result { a == b or not overlap(one, other) }
  }

  var outings = List<Outing>()
  prove plan.boats.all_distinct(boat => boat.id)
  for done, boat in plan.boats {
    invariant every trip in plan.trips {
      if any i in 0..done { plan.boats[i].id == trip.boat } {
        any outing in outings { outing.voyage.trip == trip.id }
      }
    }

    invariant every outing in outings {
      any i in 0..done { plan.boats[i].id == outing.voyage.boat.id }
    }

    invariant every outing in outings {
      keeps_the_rules(outing.journey, outing.voyage, plan.season)
    }

    invariant every outing in outings { takes_its_turn(outing, outings, plan.season) }

    // This boat has no outings yet, so its trips change nobody's turn.
    prove every outing in outings { outing.voyage.boat.id != boat.id }
    outings.append(sail_boat(plan, boat.id))
  }

  proof each_trip_is_sailed_once(outings, plan)
  prove every outing in outings { is_safe(outing, plan) } by { the_rules_are_safe(outing, plan) }
  proof turns_do_not_overlap(outings, plan)

  outings
}

// Each boat's outings are in the order that it sails them.
spec fn are_in_order(outings: [Outing]) -> Bool {
  every later in 0..outings.size {
    every earlier in 0..later {
      if outings[earlier].voyage.boat.id == outings[later].voyage.boat.id {
        goes_before(outings[earlier].voyage, outings[later].voyage)
      }
    }
  }
}

// At every minute under way it's light, and the water that the river has there is deep enough.
spec fn is_safe(outing: Outing, plan: Plan) -> Bool {
  (voyage, season) = (outing.voyage, plan.season)
  every i, passage in outing.journey.passages {
    every minute in passage.leaves..=passage.arrives {
      far_end = max(voyage.legs[i].from, voyage.legs[i].to)
      season.dawn <= minute % 1440 < season.dusk
        and if plan.river.landings.get(far_end - 1)?.reach.shallows is some(shallows) {
          shallows.depth_on(minute / 1440) >= voyage.boat.draft + season.margin
        }
    }
  }
}

// One boat has both trips, and each leaves the base before the other is over.
spec fn overlap(one: Outing, other: Outing) -> Bool {
  one.voyage.boat.id == other.voyage.boat.id
    and not is_back_for(one.journey, other.journey)
    and not is_back_for(other.journey, one.journey)
}
