// Changes to the trips, their stops and what they carry. Each does nothing if its trip has gone.
// A plan has to fit together after every write, so equipment is unloaded before its stop goes.
import ./plan { Plan, Trip, unused_id }
import ./river { Place, River, base }
import ./stop { Stop, StopId, collecting, ordinary }

// This is long enough to unload, and to hand over the equipment or the votes.
const usual_stay = 2

pub fn next_id(plan: Plan) -> Int {
  claim never panics
  claim every trip in plan.trips { trip.id != result }

  unused_id(plan.trips.map(trip => trip.id))
}

// The trip goes to the boat that has the fewest, and leaves at the first dawn.
pub fn add_trip(edit plan: Plan) {
  boat = plan.boats.min_by(it => plan.trips.count(trip => trip.boat == it.id)) else return
  departure = plan.season.nearest_hour(plan.season.dawn_on(plan.season.first_day) / 60)
  plan.trips.push(Trip { id: next_id(plan), boat: boat.id, departure })
}

// One trip has gone, its equipment is ashore, and nothing else has changed.
pub spec fn is_without(without: Plan, plan: Plan, id: Int) -> Bool {
  without.season == plan.season
    and without.river == plan.river
    and without.boats == plan.boats
    and without.trips == plan.trips.filter(it => it.id != id)
    and every place: Place {
      without.carriers.get(place)
        == if plan.carriers.get(place) == id { none } else { plan.carriers.get(place) }
    }
}

pub fn remove_trip(edit plan: Plan, id: Int) {
  claim is_without(plan, old plan, id)

  plan.carriers.retain((_, carrier) => carrier != id)
  plan.trips.retain(trip => trip.id != id)
}

pub fn change_trip(edit plan: Plan, id: Int, change: fn(edit Trip)) {
  index = plan.trips.find_where(trip => trip.id == id) else return
  var trip = copy plan.trips[index]
  change(edit trip)
  plan.trips[index] = trip
}

spec fn leaves_other_equipment(after: Plan, before: Plan, place: Place) -> Bool {
  every other: Place {
    other == place or after.carriers.get(other) == before.carriers.get(other)
  }
}

spec fn stops_that(stops: [Stop], collect: Bool) -> [Stop] {
  stops.filter(stop => stop.collects == collect)
}

// Every trip has the same collecting stops as before, or else the same ordinary ones.
spec fn keeps_stops(after: Plan, before: Plan, collect: Bool) -> Bool {
  after.trips.size == before.trips.size and every i, was in before.trips {
    stops_that(after.trips[i].stops, collect) == stops_that(was.stops, collect)
  }
}

// The trip also takes the village's equipment, unless another already has it.
pub fn add_ordinary_stop(edit plan: Plan, id: Int, place: Place) {
  spec carrier = (old plan).carriers.get(place)
  spec can_load = (old plan).river.is_village(place) and any it in (old plan).trips { it.id == id }
  claim plan.carriers.get(place) == if carrier is none and can_load { some(id) } else { carrier }
  claim leaves_other_equipment(plan, old plan, place)
  claim keeps_stops(plan, old plan, true)

  trip = plan.trip(id) else return
  if not trip.has_ordinary_stop_at(place) {
    position = best_ordinary_position(plan.river, trip.stops, place)
    change_trip(edit plan, id, it => it.stops.insert(position, Stop { place, stay: usual_stay }))
  }

  if plan.river.is_village(place) and not plan.carriers.has(place) { plan.carriers[place] = id }
}

pub fn remove_stop(edit plan: Plan, id: Int, removed: StopId) {
  spec carrier = (old plan).carriers.get(removed.place)
  claim plan.carriers.get(removed.place)
    == if carrier == id and not removed.collects { none } else { carrier }
  claim leaves_other_equipment(plan, old plan, removed.place)
  claim keeps_stops(plan, old plan, not removed.collects)

  // Every other stop, on this trip and the rest, keeps its place in the order and its stay.
  claim plan.trips.size == (old plan).trips.size
  claim every i, was in (old plan).trips {
    plan.trips[i]
      == if was.id == id {
        Trip { ..was, stops: was.stops.filter(stop => stop.id() != removed) }
      } else {
        was
      }
  }

  plan.carriers.retain((village, carrier) => ordinary(village) != removed or carrier != id)
  change_trip(edit plan, id, trip => trip.stops.retain(stop => stop.id() != removed))
  prove every i, was in (old plan).trips {
    stops_that(plan.trips[i].stops, not removed.collects)
      == stops_that(was.stops, not removed.collects)
  } by {
    removal_keeps_the_other_kind(was.stops, removed)
  }
}

proof fn removal_keeps_the_other_kind(stops: [Stop], removed: StopId) {
  claim stops_that(stops.filter(stop => stop.id() != removed), not removed.collects)
    == stops_that(stops, not removed.collects)

  if stops.size > 0 {
    removal_keeps_the_other_kind(stops[..stops.size - 1], removed)
  }
}

// Moves a village's equipment to a trip, or leaves it ashore. The trip that had it no longer stops
// there.
pub fn give_equipment_to(edit plan: Plan, place: Place, trip: Int?) {
  spec is_possible = (old plan).river.is_village(place)
    and any it in (old plan).trips { it.id == trip }
  claim plan.carriers.get(place) == if is_possible { trip } else { none }
  claim leaves_other_equipment(plan, old plan, place)
  claim keeps_stops(plan, old plan, true)

  carrier = plan.carriers.get(place)
  if carrier is some(id) and carrier != trip { remove_stop(edit plan, id, ordinary(place)) }
  if trip is some(id) { add_ordinary_stop(edit plan, id, place) }
}

// Has a trip collect a village's votes, or leaves them uncollected.
pub fn give_votes_to(edit plan: Plan, place: Place, trip: Int?) {
  claim plan.carriers == (old plan).carriers and keeps_stops(plan, old plan, false)

  collector = plan.collector(place)
  if collector == trip { return }
  if collector is some(id) { remove_stop(edit plan, id, collecting(place)) }
  if trip is some(id) { add_collecting_stop(edit plan, id, place) }
}

// It does nothing if there are no votes to collect there, or a trip already collects them.
pub fn add_collecting_stop(edit plan: Plan, id: Int, place: Place) {
  claim plan.carriers == (old plan).carriers and keeps_stops(plan, old plan, false)

  if not needs_collecting(plan, place) { return }

  trip = plan.trip(id) else return
  position = best_collecting_position(plan.river, trip.stops, place)
  stop = Stop { place, stay: usual_stay, collects: true }
  change_trip(edit plan, id, it => it.stops.insert(position, stop))
}

pub fn needs_collecting(plan: Plan, place: Place) -> Bool {
  plan.season.brings_votes_home() and plan.river.is_village(place) and plan.collector(place) is none
}

// The villages that a trip delivers to, and that no trip collects from.
pub fn left_to_collect(plan: Plan, trip: Trip) -> List<Place> {
  trip.stops
    .map(stop => stop.place)
    .filter(place => plan.carries(trip.id, place) and needs_collecting(plan, place))
}

pub fn collect_on_the_way_home(edit plan: Plan, id: Int) {
  trip = plan.trip(id) else return
  for place in left_to_collect(plan, trip).reversed() { add_collecting_stop(edit plan, id, place) }
}

// An ordinary stop goes before all the collecting ones, so that villages are served on the way out.
fn best_ordinary_position(river: River, stops: [Stop], place: Place) -> Size {
  least_detour(river, stops, place, stops.find_where(stop => stop.collects) else stops.size)
}

// This is the same rule with the trip run backward, so votes are collected on the way home.
fn best_collecting_position(river: River, stops: [Stop], place: Place) -> Size {
  backward = stops.reversed()
  last_ordinary = backward.find_where(stop => not stop.collects) else stops.size
  stops.size - least_detour(river, backward, place, last_ordinary)
}

// The position, up to `latest`, where a stop adds the least distance. Of equals it's the earliest
// that doesn't take the boat past its next stop, unless the boat is already there.
fn least_detour(river: River, stops: [Stop], place: Place, latest: Size) -> Size {
  calls = [base] + stops.map(stop => stop.place) + [base]
  costs = List.filled_by(latest + 1, i => {
    (before, after) = (calls[i], calls[i + 1])
    detour =
      river.distance(before, place) + river.distance(place, after) - river.distance(before, after)
    (detour, before != after and river.way(before, place).has(after))
  })

  costs.find_where(cost => cost == costs.min()) else panic("there's no position for a stop")
}
