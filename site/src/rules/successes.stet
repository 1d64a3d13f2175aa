// What trips achieve, and which of that a departure has to achieve or spare.
import ./journeys { Journey, Voyage, is_next_at_base }
import ./legs { handover_at }
import ./outings { Outing }
import ./plan { Plan, Trip }
import ./river { Place }
import ./season { Season }

// Each of these counts by itself, so a trip that has one problem still has something to lose.
pub type Success =
  | home(trip: Int)
  | in_time(trip: Int, village: Place)
  | collected(trip: Int, village: Place)

pub fn Success.trip(self) -> Int {
  match self {
    :home(trip) | :in_time(trip, _) | :collected(trip, _) => trip
  }
}

// Whatever is picked up after the leg at `index` is handed in by the due day. That doesn't depend
// on whether the village voted.
spec fn is_back_by_due_day(voyage: Voyage, journey: Journey, season: Season, index: Int) -> Bool {
  due = season.due_day else return false
  any landing, passage in journey.passages {
    is_next_at_base(journey, voyage, index, landing) and passage.arrives / 1440 <= due
  }
}

pub spec fn achieves(voyage: Voyage, journey: Journey, season: Season, success: Success) -> Bool {
  match success {
    :home(trip) => voyage.trip == trip and journey.ending == :home
    :in_time(trip, village) => voyage.trip == trip and any i, passage in journey.passages {
      voyage.legs[i].to == village
        and voyage.legs[i].delivers
        and handover_at(voyage.legs[i], season, passage.arrives) / 1440 < season.voting_day
    }
    :collected(trip, village) => voyage.trip == trip and any i in 0..journey.passages.size {
      voyage.legs[i].to == village
        and voyage.legs[i].collects()
        and is_back_by_due_day(voyage, journey, season, i)
    }
  }
}

pub spec fn is_achieved(success: Success, outings: [Outing], season: Season) -> Bool {
  any outing in outings { achieves(outing.voyage, outing.journey, season, success) }
}

fn successes_of(voyage: Voyage, journey: Journey, season: Season) -> List<Success> {
  proved require journey.passages.size <= voyage.legs.size
  claim every success: Success {
    result.has(success) == achieves(voyage, journey, season, success)
  }

  var found = List<Success>()
  for i, passage in journey.passages {
    leg = voyage.legs[i]
    if leg.delivers and season.is_in_time(leg.handover_time(season, passage.arrives)) {
      found.push(:in_time(voyage.trip, leg.to))
    }

    if leg.collects()
        and journey.hand_in_time(voyage, i) is some(time)
        and season.is_back_in_time(time) {
      found.push(:collected(voyage.trip, leg.to))
    }
  }

  if journey.ending == :home { found.push(:home(voyage.trip)) }
  found
}

pub fn successes_in(outings: [Outing], season: Season) -> List<Success> {
  claim every success: Success { result.has(success) == is_achieved(success, outings, season) }

  var found = List<Success>()
  for outing in outings {
    found.append(successes_of(outing.voyage, outing.journey, season))
  }

  found
}

// A trip's own job is to get home, to deliver all that it carries in time, and to hand in all that
// it's to collect on time.
pub spec fn is_its_job(success: Success, plan: Plan, trip: Trip) -> Bool {
  match success {
    :home(id) => id == trip.id
    :in_time(id, village) => id == trip.id and plan.carriers.get(village) == id
    :collected(id, village) => id == trip.id and trip.collects_at(village)
  }
}

pub fn job_of(plan: Plan, trip: Trip) -> List<Success> {
  claim every success: Success { result.has(success) == is_its_job(success, plan, trip) }

  villages = plan.carriers.keys().filter(village => plan.carriers.get(village) == trip.id)
  pickups = trip.stops.filter(stop => stop.collects)
  villages.map(village => Success.in_time(trip.id, village))
    + pickups.map(stop => Success.collected(trip.id, stop.place))
    + [Success.home(trip.id)]
}

// No trip loses a timely delivery, a timely collection or its way home, whatever other problems it
// has.
pub spec fn keeps_its_successes(before: [Outing], after: [Outing], season: Season) -> Bool {
  every success: Success {
    if is_achieved(success, before, season) { is_achieved(success, after, season) }
  }
}

// A departure works if the trip does its job, and the others keep all that they achieve without it.
pub spec fn works(plan: Plan, trip: Trip, with_it: [Outing], without_it: [Outing]) -> Bool {
  keeps_its_successes(without_it, with_it, plan.season) and every success: Success {
    if is_its_job(success, plan, trip) { is_achieved(success, with_it, plan.season) }
  }
}

// A button asks for more. Its departure has to work, and also keep all that's achieved now.
pub data Spared { as_it_stands: List<Outing>, without_it: List<Outing> }

pub spec fn is_lost(
  success: Success,
  plan: Plan,
  trip: Trip,
  moved: [Outing],
  was: Spared,
) -> Bool {
  not is_achieved(success, moved, plan.season)
    and (is_achieved(success, was.as_it_stands, plan.season)
      or is_achieved(success, was.without_it, plan.season)
      or is_its_job(success, plan, trip))
}

pub fn losses(plan: Plan, trip: Trip, moved: [Outing], was: Spared) -> List<Success> {
  claim every success: Success {
    result.has(success) == is_lost(success, plan, trip, moved, was)
  }

  kept = successes_in(moved, plan.season)
  owed = successes_in(was.as_it_stands, plan.season)
    + successes_in(was.without_it, plan.season)
    + job_of(plan, trip)
  owed.filter(success => not kept.has(success))
}

pub proof fn losing_nothing_works(plan: Plan, trip: Trip, moved: [Outing], was: Spared) {
  claim (every success: Success { not is_lost(success, plan, trip, moved, was) })
    == (works(plan, trip, moved, was.without_it)
      and keeps_its_successes(was.as_it_stands, moved, plan.season))
}
