// The departures that a trip's buttons offer: its latest, and 1, 2 and 3 days before that. Each is
// judged by making the move, and sailing the whole plan.
import ./departures {
  Success, is_achieved, keeps_its_villages, kept_successes_keep_the_villages, successes_in, works,
}
import ./moves { is_moved }
import ./outings { Outing, sail_all }
import ./plan { Plan, Trip }
import ./season { Hour, Minute, minutes_a_day }
import ./trip_edits { is_without }

// Why a choice isn't offered. It would cost the trip that's named, or else the boat would wait at
// the base until then, and so have fewer days in hand than the choice says.
pub type Snag = costs(trip: Int) | waits(until: Minute)

// `days` is 0 for the latest itself.
pub data Choice { key days: Int, hour: Hour, snag: Snag? }

// This is the move that a button makes.
fn moved_to(plan: Plan, trip: Trip, hour: Hour) -> Plan {
  claim is_moved(result, plan, trip.id, plan.season.nearest_hour(hour))

  var moved = copy plan
  moves.apply(edit moved, :departure(trip.id, hour))
  moved
}

fn without(plan: Plan, trip: Trip) -> Plan {
  claim is_without(result, plan, trip.id)

  var rest = copy plan
  trip_edits.remove_trip(edit rest, trip.id)
  rest
}

spec fn is_its_job(success: Success, plan: Plan, trip: Trip) -> Bool {
  match success {
    :home(id) => id == trip.id
    :in_time(id, village) => id == trip.id and plan.carriers.get(village) == id
    :collected(id, village) => id == trip.id and trip.collects_at(village)
  }
}

fn job_of(plan: Plan, trip: Trip) -> List<Success> {
  claim every success: Success { result.has(success) == is_its_job(success, plan, trip) }

  villages = plan.carriers.keys().filter(village => plan.carriers.get(village) == trip.id)
  pickups = trip.stops.filter(stop => stop.collects)
  villages.map(village => Success.in_time(trip.id, village))
    + pickups.map(stop => Success.collected(trip.id, stop.place))
    + [Success.home(trip.id)]
}

// The three plans that a trip's choices are compared with, as they're sailed.
data Baseline { as_it_stands: List<Outing>, without_it: List<Outing>, at_the_latest: List<Outing> }

fn baseline_of(plan: Plan, trip: Trip, latest: Hour) -> Baseline {
  Baseline {
    as_it_stands: sail_all(plan),
    without_it: sail_all(without(plan, trip)),
    at_the_latest: sail_all(moved_to(plan, trip, latest)),
  }
}

// Every trip has to keep what it has now, and what it would have without this one. This one has to
// do its own job too, which leaving earlier than its latest never prevents.
spec fn is_lost(success: Success, plan: Plan, trip: Trip, moved: [Outing], was: Baseline) -> Bool {
  not is_achieved(success, moved, plan.season)
    and (is_achieved(success, was.as_it_stands, plan.season)
      or is_achieved(success, was.without_it, plan.season)
      or is_its_job(success, plan, trip))
}

// The boat leaves the base on this trip at least so many whole days sooner than at its latest.
spec fn gains_days(days: Int, trip: Trip, moved: [Outing], at_the_latest: [Outing]) -> Bool {
  every sooner in moved {
    every later in at_the_latest {
      if sooner.voyage.trip == trip.id
          and later.voyage.trip == trip.id
          and later.journey.passages.first() is some(last_chance) {
        sooner.journey.passages.first() is some(first)
          and last_chance.leaves - first.leaves >= days * 1440
      }
    }
  }
}

// The trip that's named has the lowest number of those that would lose anything. A wait is only
// given if none would.
spec fn has_its_snag(
  choice: Choice,
  plan: Plan,
  trip: Trip,
  moved: [Outing],
  was: Baseline,
) -> Bool {
  costs_nothing = every success: Success { not is_lost(success, plan, trip, moved, was) }
  match choice.snag {
    none => costs_nothing and gains_days(choice.days, trip, moved, was.at_the_latest)
    some(:waits(until)) => costs_nothing
      and not gains_days(choice.days, trip, moved, was.at_the_latest)
      and any outing in moved {
        outing.voyage.trip == trip.id and outing.journey.passages.first()?.leaves == until
      }
    some(:costs(loser)) => any success: Success {
      is_lost(success, plan, trip, moved, was) and success.trip() == loser
    }
      and every success: Success {
        if is_lost(success, plan, trip, moved, was) { loser <= success.trip() }
      }
  }
}

// When the boat really leaves the base. It doesn't on a trip with no stops.
fn leaving_time(outings: [Outing], trip: Trip) -> Minute? {
  outings.first_where(outing => outing.voyage.trip == trip.id)?.journey.passages.first()?.leaves
}

fn choice_of(plan: Plan, trip: Trip, days: Int, hour: Hour, was: Baseline) -> Choice {
  proved require was.at_the_latest.all_distinct(outing => outing.voyage.trip)
  claim result.days == days and result.hour == hour
  claim sail_all(moved_to(plan, trip, hour)) returns _
  claim has_its_snag(result, plan, trip, sail_all(moved_to(plan, trip, hour)), was)

  moved = sail_all(moved_to(plan, trip, hour))
  kept = successes_in(moved, plan.season)
  owed = successes_in(was.as_it_stands, plan.season)
    + successes_in(was.without_it, plan.season)
    + job_of(plan, trip)
  if owed.filter(it => not kept.has(it)).map(it => it.trip()).min() is some(loser) {
    return Choice { days, hour, snag: :costs(loser) }
  }

  if leaving_time(was.at_the_latest, trip) is some(last) {
    leaves = leaving_time(moved, trip) else panic("a trip gets home without leaving")
    if last - leaves < days * minutes_a_day { return Choice { days, hour, snag: :waits(leaves) } }
  }

  Choice { days, hour, snag: none }
}

pub fn choices_for(plan: Plan, trip: Trip, latest: Hour) -> List<Choice> {
  claim result.size == (latest / 24 - plan.season.first_day + 1).clamp(0, 4)
  claim every days, choice in result {
    choice.days == days
      and choice.hour / 24 == latest / 24 - days
      and choice.hour % 24 == latest % 24
  }

  claim baseline_of(plan, trip, latest) returns _
  claim every choice in result {
    sail_all(moved_to(plan, trip, choice.hour)) returns _
      and has_its_snag(
        choice,
        plan,
        trip,
        sail_all(moved_to(plan, trip, choice.hour)),
        baseline_of(plan, trip, latest),
      )
  }

  was = baseline_of(plan, trip, latest)
  var choices = List<Choice>()
  for days in 0..=3 {
    if latest / 24 - days < plan.season.first_day { break }
    choices.push(choice_of(plan, trip, days, latest - days * 24, was))
  }

  choices
}

proof fn losing_nothing_works(plan: Plan, trip: Trip, moved: [Outing], was: Baseline) {
  claim (every success: Success { not is_lost(success, plan, trip, moved, was) })
    == (works(plan, trip, moved, was.without_it) and every success: Success {
      if is_achieved(success, was.as_it_stands, plan.season) {
        is_achieved(success, moved, plan.season)
      }
    })
}

// The trip is given the very hour that's shown, and nothing else changes. If the choice is offered,
// it works, and no other trip and no village is the worse for it, whether that's judged by the plan
// as it stands or by the plan without this trip.
pub proof fn choices_do_no_harm(plan: Plan, trip: Trip, latest: Hour, choice: Choice) {
  require latest / 24 <= plan.season.last_day and choices_for(plan, trip, latest).has(choice)
  claim is_moved(moved_to(plan, trip, choice.hour), plan, trip.id, choice.hour)
  claim if sail_all(moved_to(plan, trip, choice.hour)) returns with_it
      and sail_all(without(plan, trip)) returns without_it
      and sail_all(plan) returns as_it_stands {
    (choice.snag is not some(:costs(_)))
      == (works(plan, trip, with_it, without_it) and every success: Success {
        if is_achieved(success, as_it_stands, plan.season) {
          is_achieved(success, with_it, plan.season)
        }
      })
  }

  claim if choice.snag is none
      and moved_to(plan, trip, choice.hour) returns moved
      and without(plan, trip) returns rest {
    keeps_its_villages(plan, moved) and keeps_its_villages(rest, moved)
  }

  if moved_to(plan, trip, choice.hour) returns moved
      and without(plan, trip) returns rest
      and sail_all(moved) returns with_it
      and baseline_of(plan, trip, latest) returns was {
    prove was.as_it_stands == sail_all(plan) and was.without_it == sail_all(rest)
    prove has_its_snag(choice, plan, trip, with_it, was)
    losing_nothing_works(plan, trip, with_it, was)

    // It keeps all that either plan achieves, and so keeps their villages.
    if choice.snag is none {
      kept_successes_keep_the_villages(plan, moved)
      kept_successes_keep_the_villages(rest, moved)
    }
  }
}

// Days in hand that can be chosen give at least that many days at the base.
pub proof fn days_in_hand_are_real(plan: Plan, trip: Trip, latest: Hour, choice: Choice) {
  require choices_for(plan, trip, latest).has(choice) and choice.snag is none
  claim gains_days(
    choice.days,
    trip,
    sail_all(moved_to(plan, trip, choice.hour)),
    sail_all(moved_to(plan, trip, latest)),
  )
}
