// The hours at which a trip could leave and still work. They're found by trying each one, since
// rain in the forecast, or the boat's other trips, can leave gaps between them.
import ./journeys { Journey, Voyage, sail_in_turn }
import ./moves { is_moved }
import ./outings {
  Outing, are_outings_of, are_voyages_of, goes_before, in_sailing_order, is_from_line_up, sail_all,
  voyages_of,
}
import ./plan { Plan, Trip, a_trip_has_one_voyage, is_voyage_of }
import ./river { Place }
import ./season { Hour, Season }
import ./trip_edits { is_without }

part proofs/departures

// A trip goes well if all of its deliveries are in time, and its boat gets home.
spec fn is_a_success(voyage: Voyage, journey: Journey, season: Season) -> Bool {
  journey.ending == :home and every i, passage in journey.passages {
    if voyage.legs.get(i) is some(leg) and leg.delivers {
      passage.arrives / 1440 < season.voting_day
    }
  }
}

pub fn goes_well(voyage: Voyage, journey: Journey, season: Season) -> Bool {
  proved require journey.passages.size <= voyage.legs.size
  claim result == is_a_success(voyage, journey, season)

  if journey.ending != :home { return false }
  for i, passage in journey.passages {
    if voyage.legs[i].delivers and not season.is_in_time(passage.arrives) { return false }
  }

  true
}

// The ids of those of one boat's trips that go well.
fn successes(voyages: [Voyage], season: Season) -> List<Int> {
  spec lined_up = in_sailing_order(voyages)
  claim every id: Int {
    result.has(id) == any i, journey in sail_in_turn(lined_up, season) {
      lined_up[i].trip == id and is_a_success(lined_up[i], journey, season)
    }
  }

  in_order = in_sailing_order(voyages)
  var ids = List<Int>()
  for i, journey in sail_in_turn(in_order, season) {
    if goes_well(in_order[i], journey, season) { ids.push(in_order[i].trip) }
  }

  ids
}

// All that a trip's working departures depend on. Its own departure isn't part of that, so the page
// needn't search again while that's being dragged.
pub type Search { voyage: Voyage, others: List<Voyage>, season: Season }

// It has the trip's own voyage, and that of each other trip of its boat.
spec fn is_search_for(search: Search, plan: Plan, trip: Trip) -> Bool {
  search.season == plan.season
    and is_voyage_of(Voyage { ..search.voyage, departure: trip.departure }, trip, plan)
    and search.others.all_distinct(voyage => voyage.trip)
    and every other in plan.trips {
      if other.boat == trip.boat and other.id != trip.id {
        any voyage in search.others { voyage.trip == other.id }
      }
    }
    and every voyage in search.others {
      any other in plan.trips {
        other.boat == trip.boat and other.id != trip.id and is_voyage_of(voyage, other, plan)
      }
    }
}

pub fn Search.new(plan: Plan, trip: Trip) -> Search {
  claim is_search_for(result, plan, trip)

  Search {
    voyage: Voyage { ..plan.voyage(trip), departure: 0 },
    others: voyages_of(plan, trip.boat).filter(voyage => voyage.trip != trip.id),
    season: plan.season,
  }
}

// A departure works if the trip goes well, and so does each of the boat's other trips that would
// have gone well without it.
fn Search.works_at(self, hour: Hour, without_it: [Int]) -> Bool {
  with_it = successes(@others + [Voyage { ..@voyage, departure: hour }], @season)
  with_it.has(@voyage.trip) and without_it.all(id => with_it.has(id))
}

pub data Departures { hours: List<Hour>, latest: Hour? }

pub fn Search.run(self) -> Departures {
  spec first = @season.first_day * 24
  spec end = (@season.last_day + 1) * 24
  claim every hour: Hour {
    result.hours.has(hour) == (first <= hour < end and @works_at(hour, successes(@others, @season)))
  }

  claim match result.latest {
    some(latest) => result.hours.has(latest) and every hour in result.hours { hour <= latest }
    none => result.hours.is_empty()
  }

  without_it = successes(@others, @season)
  var hours = List<Hour>()
  for hour in @season.first_day * 24..(@season.last_day + 1) * 24 {
    if @works_at(hour, without_it) { hours.push(hour) }
  }

  Departures { latest: hours.last(), hours }
}

spec fn goes_well_in(outings: [Outing], id: Int, season: Season) -> Bool {
  any outing in outings {
    outing.voyage.trip == id and is_a_success(outing.voyage, outing.journey, season)
  }
}

spec fn gets_home(outings: [Outing], id: Int) -> Bool {
  any outing in outings { outing.voyage.trip == id and outing.journey.ending == :home }
}

spec fn delivers_in_time(outings: [Outing], id: Int, place: Place, season: Season) -> Bool {
  any outing in outings {
    outing.voyage.trip == id and any i, passage in outing.journey.passages {
      outing.voyage.legs[i].to == place
        and outing.voyage.legs[i].delivers
        and passage.arrives / 1440 < season.voting_day
    }
  }
}

// The trip gets home, and delivers all that it carries in time. No other trip loses a delivery in
// time, or its way home, that it has without this one, whatever other problems it has.
spec fn works(plan: Plan, id: Int, with_it: [Outing], without_it: [Outing]) -> Bool {
  gets_home(with_it, id)
    and every place: Place {
      if plan.carriers.get(place) == id { delivers_in_time(with_it, id, place, plan.season) }
    }
    and every other: Int {
      if gets_home(without_it, other) { gets_home(with_it, other) }
    }
    and every other: Int {
      every place: Place {
        if delivers_in_time(without_it, other, place, plan.season) {
          delivers_in_time(with_it, other, place, plan.season)
        }
      }
    }
}

// The search offers an hour just if the trip works in the plan that the page shows once it's moved
// there.
pub proof fn offers_what_works(plan: Plan, trip: Trip, hour: Hour, moved: Plan, without: Plan) {
  require plan.trips.has(trip)
    and is_moved(moved, plan, trip.id, hour)
    and is_without(without, plan, trip.id)
  require plan.season.first_day <= hour / 24 <= plan.season.last_day
  claim if Search(plan, trip) returns search
      and search.run() returns found
      and sail_all(moved) returns with_it
      and sail_all(without) returns without_it {
    found.hours.has(hour) == works(plan, trip.id, with_it, without_it)
  }

  if Search(plan, trip) returns search
      and search.run() returns found
      and sail_all(moved) returns with_it
      and sail_all(without) returns without_it {
    // The search lines up the very voyages that the two plans do, so the same trips go well.
    tried = search.others + [Voyage { ..search.voyage, departure: hour }]
    tries_the_moved_plan(search, plan, trip, hour, moved)
    compares_with_the_plan_without_it(search, plan, trip, without)
    successes_are_the_plans(tried, moved, trip.boat, with_it)
    successes_are_the_plans(search.others, without, trip.boat, without_it)
    spec (well_with, well_without) =
      (successes(tried, plan.season), successes(search.others, plan.season))
    prove found.hours.has(hour)
      == (well_with.has(trip.id) and every id in well_without { well_with.has(id) })
    prove every other in without.trips { moved.trips.has(other) }

    prove every id in well_without {
      any other in without.trips { other.id == id and other.boat == trip.boat }
    }
  }
}

// The first and last hour of each unbroken run.
pub fn Departures.runs(self) -> List<(Hour, Hour)> {
  claim every hour: Hour {
    @hours.has(hour) == any run in result { run.0 <= hour <= run.1 }
  }

  var runs = List<(Hour, Hour)>()
  for hour in @hours {
    invariant every run in runs { run.0 <= run.1 }

    if runs.last() is some((from, to)) and to + 1 == hour {
      runs[runs.size - 1] = (from, hour)
    } else {
      runs.push((hour, hour))
    }
  }

  runs
}
