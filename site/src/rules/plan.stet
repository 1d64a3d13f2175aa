// All that the organizer enters, and the route that each trip takes.
import json { Json }
import ./journeys { Voyage }
import ./legs { Boat, Hours, Leg }
import ./river { Place, River, base }
import ./season { Hour, Season }

pub data Stop { key place: Place, stay: Hours }

// A trip leaves the base, calls at its stops in order, and comes back. `boat` is a boat's id.
pub data Trip { key id: Int, boat: Int, departure: Hour, stops: List<Stop> = [] }

// `carriers` has the id of the trip that takes each village's equipment. It's a map so that the
// same equipment can't be on two trips.
pub data Plan {
  season: Season,
  river: River,
  boats: List<Boat> = [],
  trips: List<Trip> = [],
  carriers: Map<Place, Int> = Map(),
} where fits_together(river, boats, trips) and can_deliver(river, trips, carriers)

pub Plan is Json {
  is_saved = true
  version = 2

  // Equipment that its trip could never deliver is left ashore, and so is listed as missing.
  fn upgrade(take old: PlanV1) -> Plan {
    var carriers = copy old.carriers
    carriers.retain((place, id) => calls_at_village(old.river, old.trips, id, place))
    Plan { season: old.season, river: old.river, boats: old.boats, trips: old.trips, carriers }
  }
}

// This is a plan as browsers saved it before its carriers were checked.
data PlanV1 {
  season: Season,
  river: River,
  boats: List<Boat> = [],
  trips: List<Trip> = [],
  carriers: Map<Place, Int> = Map(),
} where fits_together(river, boats, trips)

pub PlanV1 is Json

// No id is used twice, and a trip has a real boat and stops at real landings, once at each.
fn fits_together(river: River, boats: [Boat], trips: [Trip]) -> Bool {
  are_distinct(boats.map(boat => boat.id))
    and are_distinct(trips.map(trip => trip.id))
    and trips.all(trip => {
      boats.any(boat => boat.id == trip.boat)
        and trip.stops.all(stop => stop.place != base and river.has(stop.place))
        and are_distinct(trip.stops.map(stop => Int(stop.place)))
    })
}

// Only a village has equipment, and the trip that has it aboard exists, and stops there.
fn can_deliver(river: River, trips: [Trip], carriers: Map<Place, Int>) -> Bool {
  carriers.all((place, id) => calls_at_village(river, trips, id, place))
}

fn calls_at_village(river: River, trips: [Trip], id: Int, place: Place) -> Bool {
  river.is_village(place) and trips.any(trip => trip.id == id and trip.stops_at(place))
}

fn are_distinct(numbers: [Int]) -> Bool { Set.of(numbers).size == numbers.size }

pub fn Plan.trip(self, id: Int) -> read Trip? { @trips.first_where(trip => trip.id == id) }

pub fn Plan.boat_of(self, trip: Trip) -> read Boat {
  @boats.first_where(boat => boat.id == trip.boat) else panic("a trip has no boat")
}

pub fn Trip.stops_at(self, place: Place) -> Bool { @stops.any(stop => stop.place == place) }

pub fn Plan.carries(self, trip: Int, place: Place) -> Bool {
  @river.is_village(place) and @carriers.get(place) == trip
}

fn end_of(legs: [Leg]) -> Place { legs.last()?.to else base }

// The legs run on from the base without a gap, and each has the river's own figures. So no shallows
// are missed, in either direction.
pub spec fn is_route(legs: [Leg], river: River) -> Bool {
  every i, leg in legs {
    leg.from == (if i == 0 { base } else { legs[i - 1].to })
      and river.are_neighbors(leg.from, leg.to)
      and leg.reach == river.landing(max(leg.from, leg.to)).reach
  }
}

pub fn Plan.voyage(self, trip: Trip) -> Voyage {
  claim is_route(result.legs, @river) and end_of(result.legs) == base
  claim result.trip == trip.id and result.departure == trip.departure
  claim result.boat.id == trip.boat and @boats.has(result.boat)
  claim every leg in result.legs {
    if leg.delivers { @carriers.get(leg.to) == trip.id }
  }

  var legs = List<Leg>()
  for stop in trip.stops {
    // Each stop extends a route that has no gap so far.
    invariant is_route(legs, @river)
    invariant every leg in legs {
      if leg.delivers { @carriers.get(leg.to) == trip.id }
    }

    extend_route(edit legs, @river, stop.place)
    edit last = legs[legs.size - 1]
    last.stay = stop.stay
    last.delivers = @carries(trip.id, stop.place)
  }

  extend_route(edit legs, @river, base)
  Voyage { trip: trip.id, boat: @boat_of(trip), departure: trip.departure, legs }
}

fn extend_route(edit legs: List<Leg>, river: River, end: Place) {
  proved require is_route(legs, river)
  claim is_route(legs, river) and end_of(legs) == end
  claim every i, leg in legs {
    if i < old legs.size { leg == (old legs)[i] } else { not leg.delivers }
  }

  way = river.way(end_of(legs), end)
  for i in 1..way.size {
    invariant is_route(legs, river) and end_of(legs) == way[i - 1]

    (from, to) = (way[i - 1], way[i])
    legs.push(Leg { from, to, reach: river.landing(max(from, to)).reach })
  }
}
