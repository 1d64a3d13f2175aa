// The departures that a trip's buttons offer: its latest, and 1, 2 and 3 days before that. Each is
// judged by making the move, and sailing the whole plan.
import ./deliveries { outcome_of }
import ./departures {
  Success, is_achieved, keeps_its_villages, kept_successes_keep_the_villages, successes_in, works,
}
import ./moves { is_moved }
import ./outings { Outing, sail_all }
import ./plan { Plan, Trip }
import ./season { Hour, Minute, minutes_a_day }
import ./trip_edits { is_without }

// Why a choice isn't offered. It would cost this trip something, or else the boat would wait at the
// base until then, and so have fewer days in hand than the choice says.
pub type Snag = costs(trip: Int) | waits(until: Minute)

// `days` is 0 for the latest itself.
pub data Choice { key days: Int, hour: Hour, snag: Snag? }

// This is the move that a button makes.
fn moved_to(take plan: Plan, trip: Trip, hour: Hour) -> Plan {
  moves.apply(edit plan, :departure(trip.id, hour))
  plan
}

fn without(take plan: Plan, trip: Trip) -> Plan {
  trip_edits.remove_trip(edit plan, trip.id)
  plan
}

spec fn is_its_job(success: Success, plan: Plan, trip: Trip) -> Bool {
  match success {
    :home(id) => id == trip.id
    :in_time(id, village) => id == trip.id and plan.carriers.get(village) == id
    :collected(id, village) => id == trip.id and trip.collects_at(village)
  }
}

fn job_of(plan: Plan, trip: Trip) -> List<Success> {
  claim every success: Success { result.has(success) == is_its_job(success, plan, trip) }

  villages = plan.carriers.keys().filter(village => plan.carriers.get(village) == trip.id)
  pickups = trip.stops.filter(stop => stop.collects)
  villages.map(village => Success.in_time(trip.id, village))
    + pickups.map(stop => Success.collected(trip.id, stop.place))
    + [Success.home(trip.id)]
}

// Every trip has to keep what it has now, and what it would have without this one. This one has to
// do its own job too, which leaving earlier than its latest never prevents.
spec fn is_lost(success: Success, plan: Plan, trip: Trip, hour: Hour) -> Bool {
  (is_achieved(success, sail_all(plan), plan.season)
      or is_achieved(success, sail_all(without(plan, trip)), plan.season)
      or is_its_job(success, plan, trip))
    and not is_achieved(success, sail_all(moved_to(plan, trip, hour)), plan.season)
}

// The lowest number of a trip that would lose anything.
fn first_loser(plan: Plan, trip: Trip, hour: Hour) -> Int? {
  claim every success: Success {
    if is_lost(success, plan, trip, hour) { result is some(loser) and loser <= success.trip() }
  }

  claim if result is some(loser) {
    any success: Success {
      is_lost(success, plan, trip, hour) and success.trip() == loser
    }
  }

  owed = successes_in(sail_all(plan), plan.season)
    + successes_in(sail_all(without(plan, trip)), plan.season)
    + job_of(plan, trip)
  kept = successes_in(sail_all(moved_to(plan, trip, hour)), plan.season)
  owed.filter(success => not kept.has(success)).map(success => success.trip()).min()
}

// When the boat really leaves the base, if the trip is moved to this hour.
fn leaving_time(plan: Plan, trip: Trip, hour: Hour) -> Minute? {
  outings = sail_all(moved_to(plan, trip, hour))
  outings.first_where(outing => outing.voyage.trip == trip.id)?.journey.passages.first()?.leaves
}

fn snag_of(plan: Plan, trip: Trip, hour: Hour, latest: Hour, days: Int) -> Snag? {
  claim first_loser(plan, trip, hour) returns _
  claim match result {
    some(:costs(loser)) => first_loser(plan, trip, hour) == loser
    some(:waits(until)) => first_loser(plan, trip, hour) is none
      and not gains_days(plan, trip, hour, latest, days)
      and any outing in sail_all(moved_to(plan, trip, hour)) {
        outing.voyage.trip == trip.id and outing.journey.passages.first()?.leaves == until
      }
    none => first_loser(plan, trip, hour) is none and gains_days(plan, trip, hour, latest, days)
  }

  if first_loser(plan, trip, hour) is some(loser) { return :costs(loser) }

  // A trip with no stops never leaves the base.
  last_chance = try leaving_time(plan, trip, latest)
  leaves = leaving_time(plan, trip, hour) else panic("a trip gets home without leaving")
  if last_chance - leaves < days * minutes_a_day { :waits(leaves) } else { none }
}

pub fn choices_for(plan: Plan, trip: Trip, latest: Hour) -> List<Choice> {
  claim every choice: Choice {
    result.has(choice)
      == (0 <= choice.days <= 3
        and choice.hour / 24 == latest / 24 - choice.days
        and choice.hour % 24 == latest % 24
        and choice.hour / 24 >= plan.season.first_day
        and choice.snag == snag_of(plan, trip, choice.hour, latest, choice.days))
  }

  claim every choice in result {
    snag_of(plan, trip, choice.hour, latest, choice.days) returns _
  }

  var choices = List<Choice>()
  for days in 0..=3 {
    hour = latest - days * 24
    if hour >= plan.season.first_day * 24 {
      choices.push(Choice { days, hour, snag: snag_of(plan, trip, hour, latest, days) })
    }
  }

  choices
}

// The trip is given the very hour that's shown, and nothing else changes. If the choice is offered,
// it works, and no other trip and no village is the worse for it, whether that's judged by the plan
// as it stands or by the plan without this trip.
pub proof fn choices_do_no_harm(plan: Plan, trip: Trip, latest: Hour, choice: Choice) {
  require latest / 24 <= plan.season.last_day and choices_for(plan, trip, latest).has(choice)

  spec moved = moved_to(plan, trip, choice.hour)
  claim is_moved(moved, plan, trip.id, choice.hour)
    and is_without(without(plan, trip), plan, trip.id)
  claim (choice.snag is not some(:costs(_)))
    == (works(plan, trip, sail_all(moved), sail_all(without(plan, trip)))
      and every success: Success {
        if is_achieved(success, sail_all(plan), plan.season) {
          is_achieved(success, sail_all(moved), plan.season)
        }
      })

  claim if choice.snag is none {
    keeps_its_villages(plan, moved) and keeps_its_villages(without(plan, trip), moved)
  }

  if choice.snag is none {
    kept_successes_keep_the_villages(plan, moved)
    kept_successes_keep_the_villages(without(plan, trip), moved)
  }
}

// The boat leaves the base at least this many whole days sooner with one departure than the other.
spec fn gains_days(plan: Plan, trip: Trip, hour: Hour, latest: Hour, days: Int) -> Bool {
  every sooner in sail_all(moved_to(plan, trip, hour)) {
    every last in sail_all(moved_to(plan, trip, latest)) {
      if sooner.voyage.trip == trip.id
          and last.voyage.trip == trip.id
          and last.journey.passages.first() is some(at_the_latest) {
        sooner.journey.passages.first() is some(first)
          and at_the_latest.leaves - first.leaves >= days * 1440
      }
    }
  }
}

// Days in hand that can be chosen give at least that many days at the base.
pub proof fn days_in_hand_are_real(plan: Plan, trip: Trip, latest: Hour, choice: Choice) {
  require choices_for(plan, trip, latest).has(choice) and choice.snag is none
  claim gains_days(plan, trip, choice.hour, latest, choice.days)
}
