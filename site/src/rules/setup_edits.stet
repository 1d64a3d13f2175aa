// Changes to the fleet and the season, which keep the trips in step with them.
import ./legs { Boat }
import ./plan { Plan, Trip, unused_id }
import ./season { Hour, Season }
import ./trip_edits

pub fn next_boat_id(plan: Plan) -> Int {
  claim never panics
  claim every boat in plan.boats { boat.id != result }

  unused_id(plan.boats.map(boat => boat.id))
}

// Adds the boat, or replaces the one with its id.
pub fn put_boat(edit plan: Plan, boat: Boat) {
  match plan.boats.find_where(other => other.id == boat.id) {
    some(index) => plan.boats[index] = boat
    none => plan.boats.push(boat)
  }
}

// Its trips go with it, so whatever they carried is left ashore.
pub fn remove_boat(edit plan: Plan, id: Int) {
  for trip in plan.trips.filter(it => it.boat == id) { trip_edits.remove_trip(edit plan, trip.id) }
  plan.boats.retain(boat => boat.id != id)
}

spec fn sails_before(first: Trip, second: Trip) -> Bool {
  first.departure < second.departure or first.departure == second.departure and first.id < second.id
}

// A departure that would be off the calendar moves onto it, and may push others along. If
// votes are no longer brought home, the collecting stops go.
pub fn set_season(edit plan: Plan, season: Season) {
  spec before = old plan
  claim plan == Plan { ..before, season, trips: plan.trips }
    and plan.trips.size == before.trips.size
  claim every i, trip in plan.trips {
    stops = before.trips[i].stops
    trip == Trip { ..before.trips[i], departure: trip.departure, stops: trip.stops }
      and trip.stops
        == if season.due_day is none { stops.filter(stop => not stop.collects) } else { stops }
  }

  // Each boat's trips stay in their order.
  claim every i, one in plan.trips {
    every j, other in plan.trips {
      one.boat != other.boat
        or sails_before(one, other) == sails_before(before.trips[i], before.trips[j])
    }
  }

  trips = plan.trips.map(trip => Trip {
    ..trip,
    departure: new_departure(trip, plan.trips, season),
    stops: trip.stops.filter(stop => season.brings_votes_home() or not stop.collects),
  })

  plan = Plan { ..plan, season, trips }
}

fn line_up(trips: [Trip], boat: Int) -> List<Trip> {
  proved require trips.all_distinct(trip => trip.id)
  claim result.strictly_sorted(sails_before)

  trips.filter(trip => trip.boat == boat).sorted_by(trip => (trip.departure, trip.id))
}

fn new_departure(trip: Trip, trips: [Trip], season: Season) -> Hour {
  proved require trips.all_distinct(it => it.id)

  in_order = line_up(trips, trip.boat)
  fitted(in_order, season)[in_order.find(trip) else panic("a trip isn't among its boat's")]
}

// The new departures of one boat's trips.
fn fitted(in_order: [Trip], season: Season) -> List<Hour> {
  proved require in_order.strictly_sorted(sails_before)
  claim result.size == in_order.size
  claim every later in 0..result.size {
    every earlier in 0..later {
      result[earlier] < result[later]
        or result[earlier] == result[later] and in_order[earlier].id < in_order[later].id
    }
  }

  var hours = in_order.map(trip => {
    (trip.departure / 24).clamp(season.first_day, season.last_day) * 24 + trip.departure % 24
  })

  // A trip that would get ahead of the one before it is put off until just after that.
  for i in 1..hours.size {
    hours[i] = max(hours[i], hours[i - 1] + least_gap(in_order[i - 1], in_order[i]))
  }

  // Those that this pushes off the end are brought back, along with any that are in their way.
  for i in reverse 0..hours.size {
    invariant every later in i + 1..hours.size {
      every earlier in i + 1..later {
        hours[earlier] + least_gap(in_order[earlier], in_order[later]) <= hours[later]
      }
    }

    limit = if i + 1 == hours.size {
      season.last_day * 24 + 23
    } else {
      hours[i + 1] - least_gap(in_order[i], in_order[i + 1])
    }

    hours[i] = min(hours[i], limit)
  }

  // The order matters more than being on the calendar, if that has too few hours for both.
  if hours.any(hour => hour < season.first_day * 24) { return in_order.map(trip => trip.departure) }
  hours.map(hour => Hour(hour))
}

// Trips that leave at the same hour go in the order of their numbers.
fn least_gap(first: Trip, second: Trip) -> Int {
  if first.id < second.id { 0 } else { 1 }
}
