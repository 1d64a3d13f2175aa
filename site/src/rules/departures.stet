// The hours at which a trip could leave and still work. They're found by trying each one, since
// rain in the forecast, or the boat's other trips, can leave gaps between them.
import ./journeys { Journey, Voyage, sail_in_turn }
import ./outings { in_sailing_order, voyages_of }
import ./plan { Plan, Trip }
import ./season { Hour, Season }

// A trip goes well if all of its deliveries are in time, and its boat gets home.
pub fn goes_well(voyage: Voyage, journey: Journey, season: Season) -> Bool {
  if journey.ending != :home { return false }
  for i, passage in journey.passages {
    if voyage.legs[i].delivers and not season.is_in_time(passage.arrives) { return false }
  }

  true
}

// The ids of those of one boat's trips that go well.
fn successes(voyages: [Voyage], season: Season) -> List<Int> {
  in_order = in_sailing_order(voyages)
  var ids = List<Int>()
  for i, journey in sail_in_turn(in_order, season) {
    if goes_well(in_order[i], journey, season) { ids.push(in_order[i].trip) }
  }

  ids
}

// All that a trip's working departures depend on. Its own departure isn't part of that, so the page
// needn't search again while that's being dragged.
pub type Search { voyage: Voyage, others: List<Voyage>, season: Season }

pub fn Search.new(plan: Plan, trip: Trip) -> Search {
  Search {
    voyage: Voyage { ..plan.voyage(trip), departure: 0 },
    others: voyages_of(plan, trip.boat).filter(voyage => voyage.trip != trip.id),
    season: plan.season,
  }
}

// A departure works if the trip goes well, and so does each of the boat's other trips that would
// have gone well without it.
fn Search.works_at(self, hour: Hour, without_it: [Int]) -> Bool {
  with_it = successes(@others + [Voyage { ..@voyage, departure: hour }], @season)
  with_it.has(@voyage.trip) and without_it.all(id => with_it.has(id))
}

pub data Departures { hours: List<Hour>, latest: Hour? }

pub fn Search.run(self) -> Departures {
  spec first = @season.first_day * 24
  spec end = (@season.last_day + 1) * 24
  claim every hour: Hour {
    result.hours.has(hour) == (first <= hour < end and @works_at(hour, successes(@others, @season)))
  }

  claim match result.latest {
    some(latest) => result.hours.has(latest) and every hour in result.hours { hour <= latest }
    none => result.hours.is_empty()
  }

  without_it = successes(@others, @season)
  var hours = List<Hour>()
  for hour in @season.first_day * 24..(@season.last_day + 1) * 24 {
    if @works_at(hour, without_it) { hours.push(hour) }
  }

  Departures { latest: hours.last(), hours }
}

// The first and last hour of each unbroken run.
pub fn Departures.runs(self) -> List<(Hour, Hour)> {
  var runs = List<(Hour, Hour)>()
  for hour in @hours {
    if runs.last() is some((from, to)) and to + 1 == hour {
      runs[runs.size - 1] = (from, hour)
    } else {
      runs.push((hour, hour))
    }
  }

  runs
}
