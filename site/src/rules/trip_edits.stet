// Changes to the trips, their stops and what they carry. Each does nothing if its trip has gone.
// A plan has to fit together after every write, so equipment is unloaded before its stop goes.
import ./plan { Plan, Stop, Trip, unused_id }
import ./river { Place, River, base }

// This is long enough to unload, and to hand the equipment over.
const usual_stay = 2

pub fn next_id(plan: Plan) -> Int {
  claim never panics
  claim every trip in plan.trips { trip.id != result }

  unused_id(plan.trips.map(trip => trip.id))
}

// The trip goes to the boat that has the fewest, and leaves at the first dawn.
pub fn add_trip(edit plan: Plan) {
  boat = plan.boats.min_by(it => plan.trips.count(trip => trip.boat == it.id)) else return
  departure = plan.season.nearest_hour(plan.season.dawn_on(plan.season.first_day) / 60)
  plan.trips.push(Trip { id: next_id(plan), boat: boat.id, departure })
}

// One trip has gone, its equipment is ashore, and nothing else has changed.
pub spec fn is_without(without: Plan, plan: Plan, id: Int) -> Bool {
  without.season == plan.season
    and without.river == plan.river
    and without.boats == plan.boats
    and without.trips == plan.trips.filter(it => it.id != id)
    and every place: Place {
      without.carriers.get(place)
        == if plan.carriers.get(place) == id { none } else { plan.carriers.get(place) }
    }
}

pub fn remove_trip(edit plan: Plan, id: Int) {
  claim is_without(plan, old plan, id)

  plan.carriers.retain((_, carrier) => carrier != id)
  plan.trips.retain(trip => trip.id != id)
}

pub fn change_trip(edit plan: Plan, id: Int, change: fn(edit Trip)) {
  index = plan.trips.find_where(trip => trip.id == id) else return
  var trip = copy plan.trips[index]
  change(edit trip)
  plan.trips[index] = trip
}

spec fn leaves_other_equipment(after: Plan, before: Plan, place: Place) -> Bool {
  every other: Place {
    other == place or after.carriers.get(other) == before.carriers.get(other)
  }
}

// The trip also takes the village's equipment, unless another already has it.
pub fn add_stop(edit plan: Plan, id: Int, place: Place) {
  spec carrier = (old plan).carriers.get(place)
  spec can_load = (old plan).river.is_village(place) and any it in (old plan).trips { it.id == id }
  claim plan.carriers.get(place) == if carrier is none and can_load { some(id) } else { carrier }
  claim leaves_other_equipment(plan, old plan, place)

  trip = plan.trip(id) else return
  if not trip.stops_at(place) {
    position = best_position(plan.river, trip.stops, place)
    change_trip(edit plan, id, it => it.stops.insert(position, Stop { place, stay: usual_stay }))
  }

  if plan.river.is_village(place) and not plan.carriers.has(place) { plan.carriers[place] = id }
}

pub fn remove_stop(edit plan: Plan, id: Int, place: Place) {
  spec carrier = (old plan).carriers.get(place)
  claim plan.carriers.get(place) == if carrier == id { none } else { carrier }
  claim leaves_other_equipment(plan, old plan, place)

  // Every other stop, on this trip and the rest, keeps its place in the order and its stay.
  claim plan.trips.size == (old plan).trips.size
  claim every i, was in (old plan).trips {
    plan.trips[i]
      == if was.id == id {
        Trip { ..was, stops: was.stops.filter(stop => stop.place != place) }
      } else {
        was
      }
  }

  plan.carriers.retain((village, carrier) => village != place or carrier != id)
  change_trip(edit plan, id, trip => trip.stops.retain(stop => stop.place != place))
}

// Moves a village's equipment to a trip, or leaves it ashore. The trip that had it no longer stops
// there.
pub fn give_to(edit plan: Plan, place: Place, trip: Int?) {
  spec is_possible = (old plan).river.is_village(place)
    and any it in (old plan).trips { it.id == trip }
  claim plan.carriers.get(place) == if is_possible { trip } else { none }
  claim leaves_other_equipment(plan, old plan, place)

  carrier = plan.carriers.get(place)
  if carrier is some(id) and carrier != trip { remove_stop(edit plan, id, place) }
  if trip is some(id) { add_stop(edit plan, id, place) }
}

// Where a stop adds the least distance. Of equals it's the earliest that doesn't take the boat past
// its next stop, so that villages are served on the way out.
fn best_position(river: River, stops: [Stop], place: Place) -> Size {
  calls = [base] + stops.map(stop => stop.place) + [base]
  costs = List.filled_by(calls.size - 1, i => {
    (before, after) = (calls[i], calls[i + 1])
    detour =
      river.distance(before, place) + river.distance(place, after) - river.distance(before, after)
    (detour, river.way(before, place).has(after))
  })

  costs.find_where(cost => cost == costs.min()) else panic("there's no position for a stop")
}
