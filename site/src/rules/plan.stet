// All that the organizer enters, and the route that each trip takes.
import json { Json }
import ./journeys { Voyage }
import ./legs { Boat, Leg }
import ./river { Place, River, base }
import ./season { Hour, Season }
import ./stop { Stop, StopId }

// A trip leaves the base, calls at its stops in order, and comes back. `boat` is a boat's id.
pub data Trip { key id: Int, boat: Int, departure: Hour, stops: List<Stop> = [] }

// `carriers` has the id of the trip that takes each village's equipment. It's a map so that the
// same equipment can't be on two trips.
pub data Plan {
  season: Season,
  river: River,
  boats: List<Boat> = [],
  trips: List<Trip> = [],
  carriers: Map<Place, Int> = Map(),
}
  where fits_together(river, boats, trips)
    and can_deliver(river, trips, carriers)
    and can_collect(season, river, trips)

pub Plan is Json {
  is_saved = true
  version = 2

  // Equipment that its trip could never deliver is left ashore, and so is listed as missing.
  fn upgrade(take old: PlanV1) -> Plan {
    var carriers = copy old.carriers
    carriers.retain((place, id) => calls_at_village(old.river, old.trips, id, place))
    Plan { season: old.season, river: old.river, boats: old.boats, trips: old.trips, carriers }
  }
}

// This is a plan as browsers saved it before its carriers were checked.
data PlanV1 {
  season: Season,
  river: River,
  boats: List<Boat> = [],
  trips: List<Trip> = [],
  carriers: Map<Place, Int> = Map(),
} where fits_together(river, boats, trips) and can_collect(season, river, trips)

pub PlanV1 is Json

// No id is used twice, and a trip has a real boat and stops at real landings, with no stop twice.
fn fits_together(river: River, boats: [Boat], trips: [Trip]) -> Bool {
  are_distinct(boats.map(boat => boat.id))
    and are_distinct(trips.map(trip => trip.id))
    and trips.all(trip => {
      boats.any(boat => boat.id == trip.boat)
        and trip.stops.all(stop => stop.place != base and river.has(stop.place))
        and are_distinct(trip.stops.map(stop => stop.id()))
    })
}

// Only a village has equipment, and the trip that has it aboard exists, and stops there.
fn can_deliver(river: River, trips: [Trip], carriers: Map<Place, Int>) -> Bool {
  carriers.all((place, id) => calls_at_village(river, trips, id, place))
}

fn calls_at_village(river: River, trips: [Trip], id: Int, place: Place) -> Bool {
  river.is_village(place) and trips.any(trip => trip.id == id and trip.has_ordinary_stop_at(place))
}

// Only a village has votes, only one trip collects them, and only if they're being brought home.
fn can_collect(season: Season, river: River, trips: [Trip]) -> Bool {
  trips.all(trip => trip.stops.all(stop => {
    if not stop.collects { return true }
    season.brings_votes_home()
      and river.is_village(stop.place)
      and trips.all(other => other.id == trip.id or not other.collects_at(stop.place))
  }))
}

fn are_distinct<T: Key + Owned + Copy>(ids: [T]) -> Bool {
  claim result == ids.all_distinct(id => id)

  Set.of(ids).size == ids.size
}

// It's the one after the highest. A file may have the highest that there is, and then it's the
// first that's free.
pub fn unused_id(ids: [Int]) -> Int {
  claim never panics
  claim not ids.has(result)

  if (ids.max() else 0).checked_add(1) is some(next) { return next }

  var id = 1
  in_order = ids.sorted()
  for done, used in in_order {
    invariant 1 <= id <= done + 1 and not in_order[..done].has(id)

    if used == id { id += 1 }
  }

  id
}

pub fn Plan.trip(self, id: Int) -> read Trip? { @trips.first_where(trip => trip.id == id) }

pub fn Plan.boat_of(self, trip: Trip) -> read Boat {
  @boats.first_where(boat => boat.id == trip.boat) else panic("a trip has no boat")
}

pub fn Trip.has_ordinary_stop_at(self, place: Place) -> Bool {
  @stops.any(stop => stop.place == place and not stop.collects)
}

pub fn Trip.collects_at(self, place: Place) -> Bool {
  @stops.any(stop => stop.place == place and stop.collects)
}

// The trip that collects a village's votes.
pub fn Plan.collector(self, place: Place) -> Int? {
  claim every id: Int {
    (result == id) == any trip in @trips { trip.id == id and trip.collects_at(place) }
  }

  @trips.first_where(trip => trip.collects_at(place))?.id
}

pub fn Plan.carries(self, trip: Int, place: Place) -> Bool {
  @river.is_village(place) and @carriers.get(place) == trip
}

fn end_of(legs: [Leg]) -> Place { legs.last()?.to else base }

// The legs run on from the base without a gap, and each has the river's own figures. So no shallows
// are missed, in either direction. A leg's stops are at the landing where it ends.
pub spec fn is_route(legs: [Leg], river: River) -> Bool {
  every i, leg in legs {
    leg.from == (if i == 0 { base } else { legs[i - 1].to })
      and river.are_neighbors(leg.from, leg.to)
      and leg.reach == river.landing(max(leg.from, leg.to)).reach
      and every stop in leg.stops { stop.place == leg.to }
  }
}

// The boat only turns back at a stop, so it takes no detour between one and the next.
spec fn is_direct(legs: [Leg]) -> Bool {
  every i in 1..legs.size { legs[i - 1].ends_in_stop() or legs[i].to != legs[i - 1].from }
}

spec fn stops_of(legs: [Leg]) -> [Stop] { legs.flat_map(leg => leg.stops) }

// This lets a proof compare two plans, since a route only depends on the river and the stops.
spec fn follows_route(legs: [Leg], river: River, stops: [Stop]) -> Bool {
  are_separate_landings(stops)
    and route(river, stops) returns _
    and legs.size == route(river, stops).size
    and every i, leg in legs {
      leg == Leg { ..route(river, stops)[i], delivers: leg.delivers }
    }
}

// The voyage is the one that the trip asks for. It has the trip's boat, goes straight to each stop
// in turn and then home, and delivers at just those stops whose equipment the trip has.
pub spec fn is_voyage_of(voyage: Voyage, trip: Trip, plan: Plan) -> Bool {
  voyage.trip == trip.id
    and voyage.departure == trip.departure
    and voyage.boat.id == trip.boat
    and plan.boats.has(voyage.boat)
    and is_route(voyage.legs, plan.river)
    and end_of(voyage.legs) == base
    and is_direct(voyage.legs)
    and stops_of(voyage.legs) == trip.stops
    and follows_route(voyage.legs, plan.river, trip.stops)
    and every leg in voyage.legs {
      leg.delivers == (leg.has_ordinary_stop() and plan.carriers.get(leg.to) == trip.id)
    }
}

pub fn Plan.voyage(self, trip: Trip) -> Voyage {
  claim is_voyage_of(result, trip, self)

  var legs = route(@river, trip.stops)
  for edit leg in legs {
    leg.delivers = leg.has_ordinary_stop() and @carries(trip.id, leg.to)
  }

  Voyage { trip: trip.id, boat: @boat_of(trip), departure: trip.departure, legs: Frozen.of(legs) }
}

fn are_separate_landings(stops: [Stop]) -> Bool {
  stops.all(stop => stop.place != base) and are_distinct(stops.map(stop => stop.id()))
}

fn route(river: River, stops: [Stop]) -> List<Leg> {
  require are_separate_landings(stops)
  claim is_route(result, river) and is_direct(result) and end_of(result) == base
  claim stops_of(result) == stops

  var legs = List<Leg>()
  for done, stop in stops {
    // Each stop extends a route that has no gap, and has just the stops so far.
    invariant is_route(legs, river) and is_direct(legs) and stops_of(legs) == stops[..done]

    // A second stop in a row at one landing adds no leg.
    extend_route(edit legs, river, stop.place)
    end_with_stop(edit legs, stop)
  }

  extend_route(edit legs, river, base)
  legs
}

fn end_with_stop(edit legs: List<Leg>, stop: Stop) {
  proved require legs.last() is some(end) and end.to == stop.place
  claim legs.size == old legs.size and stops_of(legs) == stops_of(old legs) + [stop]
  claim every i, leg in legs {
    was = (old legs)[i]
    if i < legs.size - 1 {
      leg == was
    } else {
      leg == Leg { ..was, stops: leg.stops } and leg.stops == was.stops + [stop]
    }
  }

  var last = legs.remove(legs.size - 1)
  last.stops.push(stop)
  legs.push(last)
}

fn extend_route(edit legs: List<Leg>, river: River, end: Place) {
  proved require is_route(legs, river) and is_direct(legs)
  proved require if legs.last() is some(last) { last.ends_in_stop() }
  claim is_route(legs, river) and is_direct(legs) and end_of(legs) == end
  claim legs.size >= old legs.size and stops_of(legs) == stops_of(old legs)
  claim every i, leg in legs {
    if i < old legs.size { leg == (old legs)[i] } else { not leg.ends_in_stop() }
  }

  way = river.way(end_of(legs), end)
  for i in 1..way.size {
    invariant is_route(legs, river) and end_of(legs) == way[i - 1]
    invariant if legs.last() is some(last) {
      if i == 1 { last.ends_in_stop() } else { last.from == way[i - 2] }
    }

    (from, to) = (way[i - 1], way[i])
    legs.push(Leg { from, to, reach: river.reach_between(from, to) })
  }
}

pub spec fn makes_stop(leg: Leg, id: StopId) -> Bool {
  leg.to == id.place and if id.collects { leg.collects() } else { leg.has_ordinary_stop() }
}

pub spec fn is_made_at_most_once(legs: [Leg], id: StopId) -> Bool {
  every i in 0..legs.size {
    every j in 0..i { not (makes_stop(legs[i], id) and makes_stop(legs[j], id)) }
  }
}

proof fn legs_make_their_stops(legs: [Leg], id: StopId) {
  require every leg in legs {
    every stop in leg.stops { stop.place == leg.to }
  }

  claim (any stop in stops_of(legs) { stop.id() == id }) == any leg in legs { makes_stop(leg, id) }
  claim if stops_of(legs).all_distinct(stop => stop.id()) { is_made_at_most_once(legs, id) }

  if legs.size > 0 {
    (earlier, last) = (legs[..legs.size - 1], legs[legs.size - 1])
    legs_make_their_stops(earlier, id)
  }
}

// Each of a trip's stops is made on exactly one leg, and no other stop is made.
pub proof fn a_stop_has_one_leg(voyage: Voyage, trip: Trip, plan: Plan, id: StopId) {
  require is_voyage_of(voyage, trip, plan)
  claim is_made_at_most_once(voyage.legs, id)
  claim (any stop in trip.stops { stop.id() == id })
    == any leg in voyage.legs { makes_stop(leg, id) }

  legs_make_their_stops(voyage.legs, id)
  prove trip.stops.all_distinct(stop => stop.id())
}

// So `is_voyage_of` leaves nothing open.
pub proof fn a_trip_has_one_voyage(a: Voyage, b: Voyage, trip: Trip, plan: Plan) {
  require is_voyage_of(a, trip, plan) and is_voyage_of(b, trip, plan)
  claim a == b
}
