// The departures that a trip's buttons offer: its latest, and 1, 2 and 3 days before that. Each is
// judged by making the move, and sailing the whole plan.
import ./moves { is_moved }
import ./outings { Outing, sail_all }
import ./plan { Plan, Trip }
import ./season { Hour, Minute, minutes_a_day }
import ./successes {
  Spared, Success, is_lost, keeps_its_successes, losing_nothing_works, losses, works,
}
import ./trip_edits { is_without }

// Why a choice isn't offered. It would cost the trip that's named, or else the boat would wait at
// the base until then, and so have fewer days in hand than the choice says.
pub type Snag = costs(trip: Int) | waits(until: Minute)

// `days` is 0 for the latest itself.
pub data Choice { key days: Int, hour: Hour, snag: Snag? }

// This is the move that a button makes.
pub fn moved_to(plan: Plan, trip: Trip, hour: Hour) -> Plan {
  claim is_moved(result, plan, trip.id, plan.season.nearest_hour(hour))

  var moved = copy plan
  moves.apply(edit moved, :departure(trip.id, hour))
  moved
}

pub fn without(plan: Plan, trip: Trip) -> Plan {
  claim is_without(result, plan, trip.id)

  var rest = copy plan
  trip_edits.remove_trip(edit rest, trip.id)
  rest
}

// The three plans that a trip's choices are compared with, as they're sailed.
data Baseline { spared: Spared, at_the_latest: List<Outing> }

fn baseline_of(plan: Plan, trip: Trip, latest: Hour) -> Baseline {
  Baseline {
    spared: Spared { as_it_stands: sail_all(plan), without_it: sail_all(without(plan, trip)) },
    at_the_latest: sail_all(moved_to(plan, trip, latest)),
  }
}

// The boat leaves the base on this trip at least so many whole days sooner than at its latest.
spec fn gains_days(days: Int, trip: Trip, moved: [Outing], at_the_latest: [Outing]) -> Bool {
  every sooner in moved {
    every later in at_the_latest {
      if sooner.voyage.trip == trip.id
          and later.voyage.trip == trip.id
          and later.journey.passages.first() is some(last_chance) {
        sooner.journey.passages.first() is some(first)
          and last_chance.leaves - first.leaves >= days * 1440
      }
    }
  }
}

// The trip that's named has the lowest number of those that would lose anything. A wait is only
// given if none would.
spec fn has_its_snag(
  choice: Choice,
  plan: Plan,
  trip: Trip,
  moved: [Outing],
  was: Baseline,
) -> Bool {
  costs_nothing = every success: Success { not is_lost(success, plan, trip, moved, was.spared) }
  match choice.snag {
    none => costs_nothing and gains_days(choice.days, trip, moved, was.at_the_latest)
    some(:waits(until)) => costs_nothing
      and not gains_days(choice.days, trip, moved, was.at_the_latest)
      and any outing in moved {
        outing.voyage.trip == trip.id and outing.journey.passages.first()?.leaves == until
      }
    some(:costs(loser)) => any success: Success {
      is_lost(success, plan, trip, moved, was.spared) and success.trip() == loser
    }
      and every success: Success {
        if is_lost(success, plan, trip, moved, was.spared) { loser <= success.trip() }
      }
  }
}

// When the boat really leaves the base. It doesn't on a trip with no stops.
fn leaving_time(outings: [Outing], trip: Trip) -> Minute? {
  outings.first_where(outing => outing.voyage.trip == trip.id)?.journey.passages.first()?.leaves
}

fn choice_of(plan: Plan, trip: Trip, days: Int, hour: Hour, was: Baseline) -> Choice {
  proved require was.at_the_latest.all_distinct(outing => outing.voyage.trip)
  claim result.days == days and result.hour == hour
  claim sail_all(moved_to(plan, trip, hour)) returns _
  claim has_its_snag(result, plan, trip, sail_all(moved_to(plan, trip, hour)), was)

  moved = sail_all(moved_to(plan, trip, hour))
  if losses(plan, trip, moved, was.spared).map(it => it.trip()).min() is some(loser) {
    return Choice { days, hour, snag: :costs(loser) }
  }

  if leaving_time(was.at_the_latest, trip) is some(last) {
    leaves = leaving_time(moved, trip) else panic("a trip gets home without leaving")
    if last - leaves < days * minutes_a_day { return Choice { days, hour, snag: :waits(leaves) } }
  }

  Choice { days, hour, snag: none }
}

pub fn choices_for(plan: Plan, trip: Trip, latest: Hour) -> List<Choice> {
  claim result.size == (latest / 24 - plan.season.first_day + 1).clamp(0, 4)
  claim every days, choice in result {
    choice.days == days
      and choice.hour / 24 == latest / 24 - days
      and choice.hour % 24 == latest % 24
  }

  claim baseline_of(plan, trip, latest) returns _
  claim every choice in result {
    sail_all(moved_to(plan, trip, choice.hour)) returns _
      and has_its_snag(
        choice,
        plan,
        trip,
        sail_all(moved_to(plan, trip, choice.hour)),
        baseline_of(plan, trip, latest),
      )
  }

  was = baseline_of(plan, trip, latest)
  var choices = List<Choice>()
  for days in 0..=3 {
    if latest / 24 - days < plan.season.first_day { break }
    choices.push(choice_of(plan, trip, days, latest - days * 24, was))
  }

  choices
}

// The trip is given the very hour that's shown, and nothing else changes. A choice is said to cost
// nothing just if it works, and every trip keeps all that it has now.
pub proof fn offers_what_costs_nothing(plan: Plan, trip: Trip, latest: Hour, choice: Choice) {
  require latest / 24 <= plan.season.last_day and choices_for(plan, trip, latest).has(choice)
  claim is_moved(moved_to(plan, trip, choice.hour), plan, trip.id, choice.hour)
  claim if sail_all(moved_to(plan, trip, choice.hour)) returns with_it
      and sail_all(without(plan, trip)) returns without_it
      and sail_all(plan) returns as_it_stands {
    (choice.snag is not some(:costs(_)))
      == (works(plan, trip, with_it, without_it)
        and keeps_its_successes(as_it_stands, with_it, plan.season))
  }

  if moved_to(plan, trip, choice.hour) returns moved
      and without(plan, trip) returns rest
      and sail_all(moved) returns with_it
      and baseline_of(plan, trip, latest) returns was {
    prove was.spared.as_it_stands == sail_all(plan) and was.spared.without_it == sail_all(rest)
    prove has_its_snag(choice, plan, trip, with_it, was)

    // So it costs nothing just if it loses nothing, and that is the rule.
    losing_nothing_works(plan, trip, with_it, was.spared)
  }
}

// Days in hand that can be chosen give at least that many days at the base.
pub proof fn days_in_hand_are_real(plan: Plan, trip: Trip, latest: Hour, choice: Choice) {
  require choices_for(plan, trip, latest).has(choice) and choice.snag is none
  claim gains_days(
    choice.days,
    trip,
    sail_all(moved_to(plan, trip, choice.hour)),
    sail_all(moved_to(plan, trip, latest)),
  )
}
