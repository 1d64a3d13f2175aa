// Changes to the fleet and the season, which keep the trips in step with them.
import ./legs { Boat }
import ./plan { Plan, Trip }
import ./season { Season }
import ./trip_edits

pub fn next_boat_id(plan: Plan) -> Int { (plan.boats.map(boat => boat.id).max() else 0) + 1 }

// Adds the boat, or replaces the one with its id.
pub fn put_boat(edit plan: Plan, boat: Boat) {
  match plan.boats.find_where(other => other.id == boat.id) {
    some(index) => plan.boats[index] = boat
    none => plan.boats.push(boat)
  }
}

// Its trips go with it, so whatever they carried is left ashore.
pub fn remove_boat(edit plan: Plan, id: Int) {
  for trip in plan.trips.filter(it => it.boat == id) { trip_edits.remove_trip(edit plan, trip.id) }
  plan.boats.retain(boat => boat.id != id)
}

spec fn sails_before(first: Trip, second: Trip) -> Bool {
  first.departure < second.departure or first.departure == second.departure and first.id < second.id
}

// Trips keep their dates, apart from any that would now be off the calendar.
pub fn set_season(edit plan: Plan, season: Season) {
  spec before = old plan
  claim plan == Plan { ..before, season, trips: plan.trips }
    and plan.trips.size == before.trips.size
  claim every i, trip in plan.trips {
    trip == Trip { ..before.trips[i], departure: trip.departure }
  }

  // Each boat's trips stay in their order.
  claim every i, one in plan.trips {
    every j, other in plan.trips {
      one.boat != other.boat
        or sails_before(one, other) == sails_before(before.trips[i], before.trips[j])
    }
  }

  plan.season = season
  for edit trip in plan.trips {
    day = (trip.departure / 24).clamp(season.first_day, season.last_day)
    trip.departure = day * 24 + trip.departure % 24
  }
}
