// The lemmas for `offers_what_works`.
part of departures

proof fn tries_the_moved_plan(search: Search, plan: Plan, trip: Trip, hour: Hour, moved: Plan) {
  require plan.trips.has(trip) and is_moved(moved, plan, trip.id, hour)
  require is_search_for(search, plan, trip)
  claim are_voyages_of(
    search.others + [Voyage { ..search.voyage, departure: hour }],
    moved,
    trip.boat,
  )

  prove plan.trips.all_distinct(it => it.id)

  new_trip = Trip { ..trip, departure: hour }
  prove moved.trips.has(new_trip)
  prove is_voyage_of(Voyage { ..search.voyage, departure: hour }, new_trip, moved)
  prove every other in plan.trips { other.id == trip.id or moved.trips.has(other) }
  prove every voyage in search.others {
    every other in plan.trips {
      if is_voyage_of(voyage, other, plan) { is_voyage_of(voyage, other, moved) }
    }
  }

  prove every voyage in search.others {
    any other in moved.trips {
      other.boat == trip.boat and is_voyage_of(voyage, other, moved)
    }
  }
}

proof fn compares_with_the_plan_without_it(search: Search, plan: Plan, trip: Trip, without: Plan) {
  require plan.trips.has(trip) and is_without(without, plan, trip.id)
  require is_search_for(search, plan, trip)
  claim are_voyages_of(search.others, without, trip.boat)
}

proof fn has_one_order(a: [Voyage], b: [Voyage], plan: Plan, boat: Int) {
  require are_voyages_of(a, plan, boat) and are_voyages_of(b, plan, boat)
  require a.strictly_sorted(goes_before) and b.strictly_sorted(goes_before)
  claim a == b

  prove plan.trips.all_distinct(trip => trip.id)
  prove every x in a {
    every y in b {
      every trip in plan.trips {
        if is_voyage_of(x, trip, plan) and is_voyage_of(y, trip, plan) { x == y }
      }
    }
  } by {
    a_trip_has_one_voyage(x, y, trip, plan)
  }

  same_members_sorted(a, b, goes_before)
}

proof fn successes_are_the_plans(voyages: [Voyage], plan: Plan, boat: Int, outings: [Outing]) {
  require are_voyages_of(voyages, plan, boat) and are_outings_of(outings, plan)
  require every outing in outings { is_from_line_up(outing, plan) }
  claim if successes(voyages, plan.season) returns ids {
    every id: Int {
      ids.has(id)
        == (goes_well_in(outings, id, plan.season)
          and any trip in plan.trips { trip.id == id and trip.boat == boat })
    }
  }

  prove plan.trips.all_distinct(trip => trip.id)

  if in_sailing_order(voyages) returns lined_up and voyages_of(plan, boat) returns planned {
    has_one_order(lined_up, planned, plan, boat)
  }
}
