// The hours at which a trip could leave and still work. They're found by trying each one, since
// rain in the forecast, or the boat's other trips, can leave gaps between them.
import ./journeys { Voyage, sail_in_turn }
import ./legs { Boat }
import ./outings {
  Outing, are_outings_of, are_voyages_of, goes_before, in_sailing_order, is_from_line_up, sail_all,
  sail_line_up, voyages_of,
}
import ./plan { Plan, Trip, a_trip_has_one_voyage, is_voyage_of }
import ./season { Hour, Season }
import ./successes { Success, achieves, is_achieved, is_its_job, job_of, successes_in, works }
import ./trip_edits { is_without }

part proofs/departures

// All that one boat achieves on these voyages.
fn achieved_on(voyages: [Voyage], season: Season) -> List<Success> {
  spec lined_up = in_sailing_order(voyages)
  claim every success: Success {
    result.has(success) == any i, journey in sail_in_turn(lined_up, season) {
      achieves(lined_up[i], journey, season, success)
    }
  }

  successes_in(sail_line_up(in_sailing_order(voyages), season), season)
}

// All that a trip's working departures depend on. Its own departure isn't part of that, so the page
// needn't search again while that's being dragged.
pub type Search { voyage: Voyage, job: List<Success>, others: List<Voyage>, season: Season }

// It has the trip's own voyage and job, and the voyage of each other trip of its boat.
spec fn is_search_for(search: Search, plan: Plan, trip: Trip) -> Bool {
  search.season == plan.season
    and is_voyage_of(Voyage { ..search.voyage, departure: trip.departure }, trip, plan)
    and every success: Success { search.job.has(success) == is_its_job(success, plan, trip) }
    and search.others.all_distinct(voyage => voyage.trip)
    and every other in plan.trips {
      if other.boat == trip.boat and other.id != trip.id {
        any voyage in search.others { voyage.trip == other.id }
      }
    }
    and every voyage in search.others {
      any other in plan.trips {
        other.boat == trip.boat and other.id != trip.id and is_voyage_of(voyage, other, plan)
      }
    }
}

pub fn Search.new(plan: Plan, trip: Trip) -> Search {
  claim is_search_for(result, plan, trip)

  Search {
    voyage: Voyage { ..plan.voyage(trip), departure: 0 },
    job: job_of(plan, trip),
    others: voyages_of(plan, trip.boat).filter(voyage => voyage.trip != trip.id),
    season: plan.season,
  }
}

// The trip has to do its job, and the boat's other trips have to keep all that they achieve without
// it. No other boat's can be affected.
fn Search.needs(self) -> List<Success> {
  claim achieved_on(@others, @season) returns _
  claim every success: Success {
    result.has(success) == (@job.has(success) or achieved_on(@others, @season).has(success))
  }

  @job + achieved_on(@others, @season)
}

fn Search.works_at(self, hour: Hour, needed: [Success]) -> Bool {
  with_it = achieved_on(@others + [Voyage { ..@voyage, departure: hour }], @season)
  needed.all(success => with_it.has(success))
}

pub data Departures { hours: List<Hour>, latest: Hour? }

pub fn Search.run(self) -> Departures {
  spec first = @season.first_day * 24
  spec end = (@season.last_day + 1) * 24
  claim every hour: Hour {
    result.hours.has(hour) == (first <= hour < end and @works_at(hour, @needs()))
  }

  claim @needs() returns _
  claim every hour: Hour {
    if first <= hour < end { @works_at(hour, @needs()) returns _ }
  }

  claim match result.latest {
    some(latest) => result.hours.has(latest) and every hour in result.hours { hour <= latest }
    none => result.hours.is_empty()
  }

  needed = @needs()
  var hours = List<Hour>()
  for hour in @season.first_day * 24..(@season.last_day + 1) * 24 {
    if @works_at(hour, needed) { hours.push(hour) }
  }

  Departures { latest: hours.last(), hours }
}

// One trip has this boat and departure in place of its own, and nothing else has changed.
pub spec fn is_replanned(moved: Plan, plan: Plan, trip: Trip) -> Bool {
  moved.season == plan.season
    and moved.river == plan.river
    and moved.boats == plan.boats
    and moved.carriers == plan.carriers
    and moved.trips == plan.trips.map(it => if it.id == trip.id { trip } else { it })
    and any it in plan.trips { it.id == trip.id }
}

// The search offers an hour just if the trip works in the plan that the page shows once it's moved
// there. The trip may have been given another boat, as it is to find which boats to suggest.
pub proof fn offers_what_works(plan: Plan, trip: Trip, hour: Hour, moved: Plan, without: Plan) {
  require is_replanned(moved, plan, Trip { ..trip, departure: hour })
    and is_without(without, plan, trip.id)
  require plan.season.first_day <= hour / 24 <= plan.season.last_day
  claim if Search(plan, trip) returns search
      and search.run() returns found
      and sail_all(moved) returns with_it
      and sail_all(without) returns without_it {
    found.hours.has(hour) == works(plan, trip, with_it, without_it)
  }

  if Search(plan, trip) returns search
      and search.run() returns _
      and sail_all(moved) returns with_it
      and sail_all(without) returns without_it {
    // The search lines up the very voyages that the two plans do, so the boat achieves the same.
    tried = search.others + [Voyage { ..search.voyage, departure: hour }]
    tries_the_moved_plan(search, plan, trip, hour, moved)
    compares_with_the_plan_without_it(search, plan, trip, without)
    offers_what_it_needs(search, hour, tried)
    successes_are_the_plans(tried, moved, trip.boat, with_it)
    successes_are_the_plans(search.others, without, trip.boat, without_it)
    new_trip = Trip { ..trip, departure: hour }
    prove every outing in without_it {
      outing.voyage.boat.id == trip.boat or with_it.has(outing)
    } by {
      other_boats_sail_alike(outing, plan, new_trip, moved, without, with_it)
    }

    spec got = achieved_on(tried, plan.season)
    needs_are_the_rule(search, got, plan, new_trip, moved, without, with_it, without_it)
    prove every success: Success {
      is_its_job(success, plan, new_trip) == is_its_job(success, plan, trip)
    }

    prove works(plan, new_trip, with_it, without_it) == works(plan, trip, with_it, without_it)
  }
}

// The boats with which some departure would work.
pub fn able_boats(plan: Plan, trip: Trip) -> List<Boat> {
  claim every boat: Boat {
    result.has(boat)
      == (plan.boats.has(boat)
        and not Search(plan, Trip { ..trip, boat: boat.id }).run().hours.is_empty())
  }

  plan.boats.filter(
    boat => Search(plan, Trip { ..copy trip, boat: boat.id }).run().latest is not none
  )
}

// The first and last hour of each unbroken run.
pub fn Departures.runs(self) -> List<(Hour, Hour)> {
  claim every hour: Hour {
    @hours.has(hour) == any run in result { run.0 <= hour <= run.1 }
  }

  var runs = List<(Hour, Hour)>()
  for hour in @hours {
    invariant every run in runs { run.0 <= run.1 }

    if runs.last() is some((from, to)) and to + 1 == hour {
      runs[runs.size - 1] = (from, hour)
    } else {
      runs.push((hour, hour))
    }
  }

  runs
}
