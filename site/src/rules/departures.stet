// The hours at which a trip could leave and still work. They're found by trying each one, since
// rain in the forecast, or the boat's other trips, can leave gaps between them.
import ./collections { accounts_for, is_collected_at_most_once, is_true_of_votes, Collection }
import ./deliveries {
  Delivery, Outcome, a_voyage_delivers_once, is_delivered_at_most_once, is_true, outcome_of,
}
import ./journeys { Journey, Voyage, is_next_at_base, keeps_the_rules, sail_in_turn }
import ./legs { Boat, handover_at, pickup_at }
import ./moves { is_moved }
import ./outings {
  Outing, are_outings_of, are_voyages_of, goes_before, in_sailing_order, is_from_line_up, sail_all,
  voyages_of,
}
import ./plan { Plan, Trip, a_stop_has_one_leg, a_trip_has_one_voyage, is_voyage_of }
import ./river { Place }
import ./season { Hour, Season }
import ./stop { collecting }
import ./trip_edits { is_without }

part proofs/departures

// Each of these counts by itself, so a trip that has one problem still has something to lose.
pub type Success =
  | home(trip: Int)
  | in_time(trip: Int, village: Place)
  | collected(trip: Int, village: Place)

pub fn Success.trip(self) -> Int {
  match self {
    :home(trip) | :in_time(trip, _) | :collected(trip, _) => trip
  }
}

// Whatever is picked up after the leg at `index` is handed in by the due day. That doesn't depend
// on whether the village voted.
spec fn is_back_by_due_day(voyage: Voyage, journey: Journey, season: Season, index: Int) -> Bool {
  due = season.due_day else return false
  any landing, passage in journey.passages {
    is_next_at_base(journey, voyage, index, landing) and passage.arrives / 1440 <= due
  }
}

spec fn achieves(voyage: Voyage, journey: Journey, season: Season, success: Success) -> Bool {
  match success {
    :home(trip) => voyage.trip == trip and journey.ending == :home
    :in_time(trip, village) => voyage.trip == trip and any i, passage in journey.passages {
      voyage.legs[i].to == village
        and voyage.legs[i].delivers
        and handover_at(voyage.legs[i], season, passage.arrives) / 1440 < season.voting_day
    }
    :collected(trip, village) => voyage.trip == trip and any i in 0..journey.passages.size {
      voyage.legs[i].to == village
        and voyage.legs[i].collects()
        and is_back_by_due_day(voyage, journey, season, i)
    }
  }
}

fn successes_of(voyage: Voyage, journey: Journey, season: Season) -> List<Success> {
  proved require journey.passages.size <= voyage.legs.size
  claim every success: Success {
    result.has(success) == achieves(voyage, journey, season, success)
  }

  var found = List<Success>()
  for i, passage in journey.passages {
    leg = voyage.legs[i]
    if leg.delivers and season.is_in_time(leg.handover_time(season, passage.arrives)) {
      found.push(:in_time(voyage.trip, leg.to))
    }

    if leg.collects()
        and journey.hand_in_time(voyage, i) is some(time)
        and season.is_back_in_time(time) {
      found.push(:collected(voyage.trip, leg.to))
    }
  }

  if journey.ending == :home { found.push(:home(voyage.trip)) }
  found
}

// All that one boat achieves on these voyages.
fn successes(voyages: [Voyage], season: Season) -> List<Success> {
  spec lined_up = in_sailing_order(voyages)
  claim every success: Success {
    result.has(success) == any i, journey in sail_in_turn(lined_up, season) {
      achieves(lined_up[i], journey, season, success)
    }
  }

  in_order = in_sailing_order(voyages)
  var found = List<Success>()
  for i, journey in sail_in_turn(in_order, season) {
    found.append(successes_of(in_order[i], journey, season))
  }

  found
}

// All that a trip's working departures depend on. Its own departure isn't part of that, so the page
// needn't search again while that's being dragged.
pub type Search { voyage: Voyage, others: List<Voyage>, season: Season }

// It has the trip's own voyage, and that of each other trip of its boat.
spec fn is_search_for(search: Search, plan: Plan, trip: Trip) -> Bool {
  search.season == plan.season
    and is_voyage_of(Voyage { ..search.voyage, departure: trip.departure }, trip, plan)
    and search.others.all_distinct(voyage => voyage.trip)
    and every other in plan.trips {
      if other.boat == trip.boat and other.id != trip.id {
        any voyage in search.others { voyage.trip == other.id }
      }
    }
    and every voyage in search.others {
      any other in plan.trips {
        other.boat == trip.boat and other.id != trip.id and is_voyage_of(voyage, other, plan)
      }
    }
}

pub fn Search.new(plan: Plan, trip: Trip) -> Search {
  claim is_search_for(result, plan, trip)

  Search {
    voyage: Voyage { ..plan.voyage(trip), departure: 0 },
    others: voyages_of(plan, trip.boat).filter(voyage => voyage.trip != trip.id),
    season: plan.season,
  }
}

// The trip has to get home and make each of its deliveries and collections in time, and the boat's
// other trips have to keep all that they achieve without it.
fn Search.needs(self) -> List<Success> {
  claim successes(@others, @season) returns _
  claim every success: Success {
    result.has(success)
      == (successes(@others, @season).has(success) or match success {
        :home(trip) => trip == @voyage.trip
        :in_time(trip, village) => trip == @voyage.trip
          and any leg in @voyage.legs { leg.delivers and leg.to == village }
        :collected(trip, village) => trip == @voyage.trip
          and any leg in @voyage.legs { leg.collects() and leg.to == village }
      })
  }

  var needed: List<Success> = [:home(@voyage.trip)]
  for leg in @voyage.legs {
    if leg.delivers { needed.push(:in_time(@voyage.trip, leg.to)) }
    if leg.collects() { needed.push(:collected(@voyage.trip, leg.to)) }
  }

  needed + successes(@others, @season)
}

fn Search.works_at(self, hour: Hour, needed: [Success]) -> Bool {
  with_it = successes(@others + [Voyage { ..@voyage, departure: hour }], @season)
  needed.all(success => with_it.has(success))
}

pub data Departures { hours: List<Hour>, latest: Hour? }

pub fn Search.run(self) -> Departures {
  spec first = @season.first_day * 24
  spec end = (@season.last_day + 1) * 24
  claim every hour: Hour {
    result.hours.has(hour) == (first <= hour < end and @works_at(hour, @needs()))
  }

  claim @needs() returns _
  claim every hour: Hour {
    if first <= hour < end { @works_at(hour, @needs()) returns _ }
  }

  claim match result.latest {
    some(latest) => result.hours.has(latest) and every hour in result.hours { hour <= latest }
    none => result.hours.is_empty()
  }

  needed = @needs()
  var hours = List<Hour>()
  for hour in @season.first_day * 24..(@season.last_day + 1) * 24 {
    if @works_at(hour, needed) { hours.push(hour) }
  }

  Departures { latest: hours.last(), hours }
}

pub spec fn is_achieved(success: Success, outings: [Outing], season: Season) -> Bool {
  any outing in outings { achieves(outing.voyage, outing.journey, season, success) }
}

pub fn successes_in(outings: [Outing], season: Season) -> List<Success> {
  claim every success: Success { result.has(success) == is_achieved(success, outings, season) }

  var found = List<Success>()
  for outing in outings {
    found.append(successes_of(outing.voyage, outing.journey, season))
  }

  found
}

// The trip gets home, delivers all that it carries in time, and hands in all that it's to collect
// on time. No other trip loses a timely delivery, a timely collection or its way home that it has
// without this one, whatever other problems it has.
pub spec fn works(plan: Plan, trip: Trip, with_it: [Outing], without_it: [Outing]) -> Bool {
  (id, season) = (trip.id, plan.season)
  is_achieved(:home(id), with_it, season)
    and every village: Place {
      if plan.carriers.get(village) == id { is_achieved(:in_time(id, village), with_it, season) }
    }
    and every village: Place {
      if trip.collects_at(village) { is_achieved(:collected(id, village), with_it, season) }
    }
    and every success: Success {
      if is_achieved(success, without_it, season) { is_achieved(success, with_it, season) }
    }
}

// One trip has this boat and departure in place of its own, and nothing else has changed.
spec fn is_replanned(moved: Plan, plan: Plan, trip: Trip) -> Bool {
  moved.season == plan.season
    and moved.river == plan.river
    and moved.boats == plan.boats
    and moved.carriers == plan.carriers
    and moved.trips == plan.trips.map(it => if it.id == trip.id { trip } else { it })
    and any it in plan.trips { it.id == trip.id }
}

// The search offers an hour just if the trip works in the plan that the page shows once it's moved
// there. The trip may have been given another boat, as it is to find which boats to suggest.
pub proof fn offers_what_works(plan: Plan, trip: Trip, hour: Hour, moved: Plan, without: Plan) {
  require is_replanned(moved, plan, Trip { ..trip, departure: hour })
    and is_without(without, plan, trip.id)
  require plan.season.first_day <= hour / 24 <= plan.season.last_day
  claim if Search(plan, trip) returns search
      and search.run() returns found
      and sail_all(moved) returns with_it
      and sail_all(without) returns without_it {
    found.hours.has(hour) == works(plan, trip, with_it, without_it)
  }

  if Search(plan, trip) returns search
      and search.run() returns _
      and sail_all(moved) returns with_it
      and sail_all(without) returns without_it {
    // The search lines up the very voyages that the two plans do, so the boat achieves the same.
    tried = search.others + [Voyage { ..search.voyage, departure: hour }]
    tries_the_moved_plan(search, plan, trip, hour, moved)
    compares_with_the_plan_without_it(search, plan, trip, without)
    offers_what_it_needs(search, hour, tried)
    successes_are_the_plans(tried, moved, trip.boat, with_it)
    successes_are_the_plans(search.others, without, trip.boat, without_it)
    new_trip = Trip { ..trip, departure: hour }
    prove every outing in without_it {
      outing.voyage.boat.id == trip.boat or with_it.has(outing)
    } by {
      other_boats_sail_alike(outing, plan, new_trip, moved, without, with_it)
    }

    spec got = successes(tried, plan.season)
    needs_are_the_rule(search, got, plan, new_trip, moved, without, with_it, without_it)
    prove every village: Place { new_trip.collects_at(village) == trip.collects_at(village) }
    prove works(plan, new_trip, with_it, without_it) == works(plan, trip, with_it, without_it)
  }
}

// Whatever the rule says, a departure that's offered takes no village off the list of those that
// are reached in time.
pub proof fn no_village_loses(plan: Plan, trip: Trip, hour: Hour, moved: Plan, without: Plan) {
  require plan.trips.has(trip)
    and is_moved(moved, plan, trip.id, hour)
    and is_without(without, plan, trip.id)
  claim is_replanned(moved, plan, Trip { ..trip, departure: hour })
  claim if Search(plan, trip) returns search
      and search.run() returns found
      and outcome_of(moved) returns after
      and outcome_of(without) returns before
      and found.hours.has(hour) {
    every was in before.deliveries {
      every now in after.deliveries {
        if now.place == was.place and was.fate is :in_time(_) { now.fate is :in_time(_) }
      }
    }
  }

  if plan.season.first_day <= hour / 24 <= plan.season.last_day {
    offers_what_works(plan, trip, hour, moved, without)
  }

  if outcome_of(moved) returns after and outcome_of(without) returns before {
    prove every was in before.deliveries {
      every now in after.deliveries {
        if works(plan, trip, after.outings, before.outings)
            and now.place == was.place
            and was.fate is :in_time(_) {
          now.fate is :in_time(_)
        }
      }
    } by {
      in_time_is_a_success(was, before.outings, without)
      in_time_is_a_success(now, after.outings, moved)
    }
  }
}

// Nor does it take any village off the list of those whose votes are back in time.
pub proof fn no_votes_are_lost(plan: Plan, trip: Trip, hour: Hour, moved: Plan, without: Plan) {
  require plan.trips.has(trip)
    and is_moved(moved, plan, trip.id, hour)
    and is_without(without, plan, trip.id)
  claim if Search(plan, trip) returns search
      and search.run() returns found
      and outcome_of(moved) returns after
      and outcome_of(without) returns before
      and found.hours.has(hour) {
    keeps_its_votes(before, after)
  }

  no_village_loses(plan, trip, hour, moved, without)
  if Search(plan, trip) returns search
      and search.run() returns found
      and outcome_of(moved) returns after
      and outcome_of(without) returns before
      and found.hours.has(hour) {
    offers_what_works(plan, trip, hour, moved, without)
    prove works(plan, trip, after.outings, before.outings)
    successes_keep_the_votes(before, without, after, moved)
  }
}

spec fn keeps_its_votes(before: Outcome, after: Outcome) -> Bool {
  every was in before.collections {
    every now in after.collections {
      if now.place == was.place and was.fate is :in_time(_, _) { now.fate is :in_time(_, _) }
    }
  }
}

// Every village whose equipment is in time in one plan has it in time in the other, and likewise
// its votes.
pub spec fn keeps_its_villages(plan: Plan, changed: Plan) -> Bool {
  if outcome_of(plan) returns before and outcome_of(changed) returns after {
    keeps_its_votes(before, after) and every was in before.deliveries {
      every now in after.deliveries {
        if now.place == was.place and was.fate is :in_time(_) { now.fate is :in_time(_) }
      }
    }
  }
}

// The boats with which some departure would work.
pub fn able_boats(plan: Plan, trip: Trip) -> List<Boat> {
  claim every boat: Boat {
    result.has(boat)
      == (plan.boats.has(boat)
        and not Search(plan, Trip { ..trip, boat: boat.id }).run().hours.is_empty())
  }

  plan.boats.filter(
    boat => Search(plan, Trip { ..copy trip, boat: boat.id }).run().latest is not none
  )
}

// The first and last hour of each unbroken run.
pub fn Departures.runs(self) -> List<(Hour, Hour)> {
  claim every hour: Hour {
    @hours.has(hour) == any run in result { run.0 <= hour <= run.1 }
  }

  var runs = List<(Hour, Hour)>()
  for hour in @hours {
    invariant every run in runs { run.0 <= run.1 }

    if runs.last() is some((from, to)) and to + 1 == hour {
      runs[runs.size - 1] = (from, hour)
    } else {
      runs.push((hour, hour))
    }
  }

  runs
}
