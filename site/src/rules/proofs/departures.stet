// The lemmas for `offers_what_works`, `no_village_loses`, `no_votes_are_lost` and
// `choices_do_no_harm`.
part of departures

proof fn tries_the_moved_plan(search: Search, plan: Plan, trip: Trip, hour: Hour, moved: Plan) {
  require is_replanned(moved, plan, Trip { ..trip, departure: hour })
  require is_search_for(search, plan, trip)
  claim are_voyages_of(
    search.others + [Voyage { ..search.voyage, departure: hour }],
    moved,
    trip.boat,
  )

  prove plan.trips.all_distinct(it => it.id)

  new_trip = Trip { ..trip, departure: hour }
  prove moved.trips.has(new_trip)
  prove is_voyage_of(Voyage { ..search.voyage, departure: hour }, new_trip, moved)
  prove every other in plan.trips { other.id == trip.id or moved.trips.has(other) }
  prove every voyage in search.others {
    every other in plan.trips {
      if is_voyage_of(voyage, other, plan) { is_voyage_of(voyage, other, moved) }
    }
  }

  prove every voyage in search.others {
    any other in moved.trips {
      other.boat == trip.boat and is_voyage_of(voyage, other, moved)
    }
  }
}

proof fn compares_with_the_plan_without_it(search: Search, plan: Plan, trip: Trip, without: Plan) {
  require is_without(without, plan, trip.id)
  require is_search_for(search, plan, trip)
  claim are_voyages_of(search.others, without, trip.boat)
}

proof fn offers_what_it_needs(search: Search, hour: Hour, tried: [Voyage]) {
  require search.season.first_day <= hour / 24 <= search.season.last_day
  require tried == search.others + [Voyage { ..search.voyage, departure: hour }]
  claim if search.run() returns found {
    search.needs() returns _
      and successes(tried, search.season) returns _
      and found.hours.has(hour)
        == search.needs().all(success => successes(tried, search.season).has(success))
  }
}

proof fn has_one_order(a: [Voyage], b: [Voyage], plan: Plan, boat: Int) {
  require are_voyages_of(a, plan, boat) and are_voyages_of(b, plan, boat)
  require a.strictly_sorted(goes_before) and b.strictly_sorted(goes_before)
  claim a == b

  prove every x in a {
    every y in b {
      every trip in plan.trips {
        if is_voyage_of(x, trip, plan) and is_voyage_of(y, trip, plan) { x == y }
      }
    }
  } by {
    a_trip_has_one_voyage(x, y, trip, plan)
  }

  same_members_sorted(a, b, goes_before)
}

spec fn is_on_boat(success: Success, plan: Plan, boat: Int) -> Bool {
  match success {
    :home(id) | :in_time(id, _) | :collected(id, _) => any trip in plan.trips {
      trip.id == id and trip.boat == boat
    }
  }
}

proof fn successes_are_the_plans(voyages: [Voyage], plan: Plan, boat: Int, outings: [Outing]) {
  require are_voyages_of(voyages, plan, boat) and are_outings_of(outings, plan)
  require every outing in outings { is_from_line_up(outing, plan) }
  claim if successes(voyages, plan.season) returns found {
    every success: Success {
      found.has(success)
        == (is_achieved(success, outings, plan.season) and is_on_boat(success, plan, boat))
    }
  }

  prove plan.trips.all_distinct(trip => trip.id)

  if in_sailing_order(voyages) returns lined_up and voyages_of(plan, boat) returns planned {
    has_one_order(lined_up, planned, plan, boat)
  }
}

proof fn needs_its_own_cargo(search: Search, plan: Plan, trip: Trip) {
  require plan.trips.has(trip)
  require is_voyage_of(Voyage { ..search.voyage, departure: trip.departure }, trip, plan)
  claim every village: Place {
    (plan.carriers.get(village) == trip.id)
      == any leg in search.voyage.legs { leg.delivers and leg.to == village }
  }

  claim every village: Place {
    trip.collects_at(village)
      == any leg in search.voyage.legs { leg.collects() and leg.to == village }
  }

  voyage = Voyage { ..search.voyage, departure: trip.departure }
  prove every village: Place {
    trip.collects_at(village) == any leg in voyage.legs { leg.collects() and leg.to == village }
  } by {
    a_stop_has_one_leg(voyage, trip, plan, collecting(village))
  }

  prove every village: Place {
    (plan.carriers.get(village) == trip.id)
      == any leg in voyage.legs { leg.delivers and leg.to == village }
  } by {
    a_voyage_delivers_once(voyage, trip, plan, village)
  }
}

proof fn other_boats_keep_their_voyages(
  voyages: [Voyage],
  boat: Int,
  plan: Plan,
  trip: Trip,
  moved: Plan,
  without: Plan,
) {
  require is_replanned(moved, plan, trip) and is_without(without, plan, trip.id)
  require boat != trip.boat and are_voyages_of(voyages, without, boat)
  claim are_voyages_of(voyages, moved, boat)

  prove every other in without.trips { other.id != trip.id and moved.trips.has(other) }
  prove every other in moved.trips { other == trip or without.trips.has(other) }
  prove every voyage in voyages {
    every other in without.trips {
      if is_voyage_of(voyage, other, without) { is_voyage_of(voyage, other, moved) }
    }
  }
}

proof fn other_boats_sail_alike(
  outing: Outing,
  plan: Plan,
  trip: Trip,
  moved: Plan,
  without: Plan,
  with_it: [Outing],
) {
  require is_replanned(moved, plan, trip) and is_without(without, plan, trip.id)
  require is_from_line_up(outing, without)
  require are_outings_of(with_it, moved)
  require every other in with_it { is_from_line_up(other, moved) }
  claim outing.voyage.boat.id == trip.boat or with_it.has(outing)

  boat = outing.voyage.boat.id
  if boat != trip.boat and voyages_of(without, boat) returns before {
    other_boats_keep_their_voyages(before, boat, plan, trip, moved, without)
    prove moved.trips.all_distinct(it => it.id)
    if with_it.first_where(it => it.voyage.trip == outing.voyage.trip) is some(twin) {
      if voyages_of(moved, boat) returns after { has_one_order(before, after, moved, boat) }
    }
  }
}

proof fn in_time_is_a_success(delivery: Delivery, outings: [Outing], plan: Plan) {
  require is_true(delivery.fate, plan, outings, delivery.place)
  require is_delivered_at_most_once(outings, delivery.place)
  claim (delivery.fate is :in_time(_)) == any outing in outings {
    achieves(
      outing.voyage,
      outing.journey,
      plan.season,
      :in_time(outing.voyage.trip, delivery.place),
    )
  }
}

spec fn is_collected_in_time(outings: [Outing], season: Season, place: Place) -> Bool {
  any outing in outings {
    achieves(outing.voyage, outing.journey, season, :collected(outing.voyage.trip, place))
  }
}

proof fn back_in_time_is_a_success(collection: Collection, outings: [Outing], season: Season) {
  require is_true_of_votes(collection.fate, season, outings, collection.place)
  require is_collected_at_most_once(outings, collection.place)
  require every outing in outings { keeps_the_rules(outing.journey, outing.voyage, season) }
  claim (collection.fate is :in_time(_, _))
    == is_collected_in_time(outings, season, collection.place)
}

spec fn has_true_votes(outcome: Outcome, plan: Plan) -> Bool {
  outcome.collections.size <= outcome.deliveries.size
    and every i, collection in outcome.collections {
      accounts_for(collection, outcome.deliveries[i], plan, outcome.outings)
    }
    and every place: Place { is_collected_at_most_once(outcome.outings, place) }
    and every outing in outcome.outings {
      keeps_the_rules(outing.journey, outing.voyage, plan.season)
    }
}

proof fn successes_keep_the_votes(before: Outcome, without: Plan, after: Outcome, moved: Plan) {
  require has_true_votes(before, without) and has_true_votes(after, moved)
  require without.season == moved.season
  require every was in before.deliveries {
    every now in after.deliveries {
      if now.place == was.place and was.fate is :in_time(_) { now.fate is :in_time(_) }
    }
  }

  require every success: Success {
    if is_achieved(success, before.outings, moved.season) {
      is_achieved(success, after.outings, moved.season)
    }
  }

  claim keeps_its_votes(before, after)

  prove every was in before.collections {
    every now in after.collections {
      if now.place == was.place and was.fate is :in_time(_, _) { now.fate is :in_time(_, _) }
    }
  } by {
    back_in_time_is_a_success(was, before.outings, moved.season)
    back_in_time_is_a_success(now, after.outings, moved.season)
  }
}

pub proof fn kept_successes_keep_the_villages(plan: Plan, changed: Plan) {
  require plan.season == changed.season
  require every success: Success {
    if is_achieved(success, sail_all(plan), plan.season) {
      is_achieved(success, sail_all(changed), plan.season)
    }
  }

  claim keeps_its_villages(plan, changed)

  if outcome_of(plan) returns before and outcome_of(changed) returns after {
    prove every was in before.deliveries {
      every now in after.deliveries {
        if now.place == was.place and was.fate is :in_time(_) { now.fate is :in_time(_) }
      }
    } by {
      in_time_is_a_success(was, before.outings, plan)
      in_time_is_a_success(now, after.outings, changed)
    }

    successes_keep_the_votes(before, plan, after, changed)
  }
}

// `got` is what the trip's own boat achieves once the trip is moved.
proof fn needs_are_the_rule(
  search: Search,
  got: [Success],
  plan: Plan,
  trip: Trip,
  moved: Plan,
  without: Plan,
  with_it: [Outing],
  without_it: [Outing],
) {
  require is_replanned(moved, plan, trip) and is_without(without, plan, trip.id)
  require search.season == plan.season and search.needs() returns _
  require is_voyage_of(Voyage { ..search.voyage, departure: trip.departure }, trip, moved)
  require every outing in without_it {
    any other in without.trips {
      other.id == outing.voyage.trip and other.boat == outing.voyage.boat.id
    }
  }

  require every outing in without_it { outing.voyage.boat.id == trip.boat or with_it.has(outing) }
  require every success: Success {
    got.has(success)
      == (is_achieved(success, with_it, plan.season) and is_on_boat(success, moved, trip.boat))
  }

  require every success: Success {
    successes(search.others, plan.season).has(success)
      == (is_achieved(success, without_it, plan.season) and is_on_boat(success, without, trip.boat))
  }

  claim if search.needs() returns needed {
    works(plan, trip, with_it, without_it) == needed.all(success => got.has(success))
  }

  needs_its_own_cargo(search, moved, trip)
  prove every success: Success {
    if is_achieved(success, without_it, plan.season) {
      if is_on_boat(success, without, trip.boat) {
        search.needs().has(success) and is_on_boat(success, moved, trip.boat)
      } else {
        is_achieved(success, with_it, plan.season)
      }
    }
  }

  prove every success: Success {
    if search.needs().has(success) and not successes(search.others, plan.season).has(success) {
      match success {
        :home(id) => id == trip.id
        :in_time(id, village) => id == trip.id and plan.carriers.get(village) == id
        :collected(id, village) => id == trip.id and trip.collects_at(village)
      }
    }
  }

  prove every success: Success {
    if search.needs().has(success) and works(plan, trip, with_it, without_it) {
      is_achieved(success, with_it, plan.season) and is_on_boat(success, moved, trip.boat)
    }
  }

  prove search.needs().has(:home(trip.id))
  prove every village: Place {
    if plan.carriers.get(village) == trip.id { search.needs().has(:in_time(trip.id, village)) }
  }

  prove every village: Place {
    if trip.collects_at(village) { search.needs().has(:collected(trip.id, village)) }
  }
}
