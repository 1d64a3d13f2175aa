// The lemmas for `offers_what_works`.
part of departures

proof fn tries_the_moved_plan(search: Search, plan: Plan, trip: Trip, hour: Hour, moved: Plan) {
  require is_replanned(moved, plan, Trip { ..trip, departure: hour })
  require is_search_for(search, plan, trip)
  claim are_voyages_of(
    search.others + [Voyage { ..search.voyage, departure: hour }],
    moved,
    trip.boat,
  )

  prove plan.trips.all_distinct(it => it.id)

  new_trip = Trip { ..trip, departure: hour }
  prove moved.trips.has(new_trip)
  prove is_voyage_of(Voyage { ..search.voyage, departure: hour }, new_trip, moved)
  prove every other in plan.trips { other.id == trip.id or moved.trips.has(other) }
  prove every voyage in search.others {
    every other in plan.trips {
      if is_voyage_of(voyage, other, plan) { is_voyage_of(voyage, other, moved) }
    }
  }

  prove every voyage in search.others {
    any other in moved.trips {
      other.boat == trip.boat and is_voyage_of(voyage, other, moved)
    }
  }
}

proof fn compares_with_the_plan_without_it(search: Search, plan: Plan, trip: Trip, without: Plan) {
  require is_without(without, plan, trip.id)
  require is_search_for(search, plan, trip)
  claim are_voyages_of(search.others, without, trip.boat)
}

proof fn offers_what_it_needs(search: Search, hour: Hour, tried: [Voyage]) {
  require search.season.first_day <= hour / 24 <= search.season.last_day
  require tried == search.others + [Voyage { ..search.voyage, departure: hour }]
  claim if search.run() returns found {
    search.needs() returns _
      and achieved_on(tried, search.season) returns _
      and found.hours.has(hour)
        == search.needs().all(success => achieved_on(tried, search.season).has(success))
  }
}

proof fn has_one_order(a: [Voyage], b: [Voyage], plan: Plan, boat: Int) {
  require are_voyages_of(a, plan, boat) and are_voyages_of(b, plan, boat)
  require a.strictly_sorted(goes_before) and b.strictly_sorted(goes_before)
  claim a == b

  prove every x in a {
    every y in b {
      every trip in plan.trips {
        if is_voyage_of(x, trip, plan) and is_voyage_of(y, trip, plan) { x == y }
      }
    }
  } by {
    a_trip_has_one_voyage(x, y, trip, plan)
  }

  same_members_sorted(a, b, goes_before)
}

spec fn is_on_boat(success: Success, plan: Plan, boat: Int) -> Bool {
  match success {
    :home(id) | :in_time(id, _) | :collected(id, _) => any trip in plan.trips {
      trip.id == id and trip.boat == boat
    }
  }
}

proof fn successes_are_the_plans(voyages: [Voyage], plan: Plan, boat: Int, outings: [Outing]) {
  require are_voyages_of(voyages, plan, boat) and are_outings_of(outings, plan)
  require every outing in outings { is_from_line_up(outing, plan) }
  claim if achieved_on(voyages, plan.season) returns found {
    every success: Success {
      found.has(success)
        == (is_achieved(success, outings, plan.season) and is_on_boat(success, plan, boat))
    }
  }

  prove plan.trips.all_distinct(trip => trip.id)

  if in_sailing_order(voyages) returns lined_up and voyages_of(plan, boat) returns planned {
    has_one_order(lined_up, planned, plan, boat)
  }
}

proof fn other_boats_keep_their_voyages(
  voyages: [Voyage],
  boat: Int,
  plan: Plan,
  trip: Trip,
  moved: Plan,
  without: Plan,
) {
  require is_replanned(moved, plan, trip) and is_without(without, plan, trip.id)
  require boat != trip.boat and are_voyages_of(voyages, without, boat)
  claim are_voyages_of(voyages, moved, boat)

  prove every other in without.trips { other.id != trip.id and moved.trips.has(other) }
  prove every other in moved.trips { other == trip or without.trips.has(other) }
  prove every voyage in voyages {
    every other in without.trips {
      if is_voyage_of(voyage, other, without) { is_voyage_of(voyage, other, moved) }
    }
  }
}

proof fn other_boats_sail_alike(
  outing: Outing,
  plan: Plan,
  trip: Trip,
  moved: Plan,
  without: Plan,
  with_it: [Outing],
) {
  require is_replanned(moved, plan, trip) and is_without(without, plan, trip.id)
  require is_from_line_up(outing, without)
  require are_outings_of(with_it, moved)
  require every other in with_it { is_from_line_up(other, moved) }
  claim outing.voyage.boat.id == trip.boat or with_it.has(outing)

  boat = outing.voyage.boat.id
  if boat != trip.boat and voyages_of(without, boat) returns before {
    other_boats_keep_their_voyages(before, boat, plan, trip, moved, without)
    prove moved.trips.all_distinct(it => it.id)
    if with_it.first_where(it => it.voyage.trip == outing.voyage.trip) is some(twin) {
      if voyages_of(moved, boat) returns after { has_one_order(before, after, moved, boat) }
    }
  }
}

// `got` is what the trip's own boat achieves once the trip is moved.
proof fn needs_are_the_rule(
  search: Search,
  got: [Success],
  plan: Plan,
  trip: Trip,
  moved: Plan,
  without: Plan,
  with_it: [Outing],
  without_it: [Outing],
) {
  require is_replanned(moved, plan, trip) and is_without(without, plan, trip.id)
  require search.season == plan.season and search.needs() returns _
  require every success: Success { search.job.has(success) == is_its_job(success, plan, trip) }
  require every outing in without_it {
    any other in without.trips {
      other.id == outing.voyage.trip and other.boat == outing.voyage.boat.id
    }
  }

  require every outing in without_it { outing.voyage.boat.id == trip.boat or with_it.has(outing) }
  require every success: Success {
    got.has(success)
      == (is_achieved(success, with_it, plan.season) and is_on_boat(success, moved, trip.boat))
  }

  require every success: Success {
    achieved_on(search.others, plan.season).has(success)
      == (is_achieved(success, without_it, plan.season) and is_on_boat(success, without, trip.boat))
  }

  claim if search.needs() returns needed {
    works(plan, trip, with_it, without_it) == needed.all(success => got.has(success))
  }

  prove moved.trips.has(trip)
  prove every success: Success {
    if is_its_job(success, plan, trip) { is_on_boat(success, moved, trip.boat) }
  }

  prove every success: Success {
    if is_achieved(success, without_it, plan.season) {
      if is_on_boat(success, without, trip.boat) {
        search.needs().has(success) and is_on_boat(success, moved, trip.boat)
      } else {
        is_achieved(success, with_it, plan.season)
      }
    }
  }
}
