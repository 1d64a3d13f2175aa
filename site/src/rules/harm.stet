// Whatever the rules for departures say, none that's offered takes a village off the list of those
// that are reached in time, or of those whose votes are back in time. Nothing here runs.
import ./choices { Choice, choices_for, moved_to, offers_what_costs_nothing, without }
import ./collections { Collection, accounts_for, is_collected_at_most_once, is_true_of_votes }
import ./deliveries { Delivery, is_delivered_at_most_once, is_true_of_equipment }
import ./departures { Search, is_replanned, offers_what_works }
import ./journeys { keeps_the_rules }
import ./moves { is_moved }
import ./outcome { Outcome, outcome_of }
import ./outings { Outing, sail_all }
import ./plan { Plan, Trip }
import ./river { Place }
import ./season { Hour, Season }
import ./successes { achieves, keeps_its_successes }
import ./trip_edits { is_without }

part proofs/harm

spec fn keeps_its_equipment(before: Outcome, after: Outcome) -> Bool {
  every was in before.deliveries {
    every now in after.deliveries {
      if now.place == was.place and was.fate is :in_time(_) { now.fate is :in_time(_) }
    }
  }
}

spec fn keeps_its_votes(before: Outcome, after: Outcome) -> Bool {
  every was in before.collections {
    every now in after.collections {
      if now.place == was.place and was.fate is :in_time(_, _) { now.fate is :in_time(_, _) }
    }
  }
}

// Every village whose equipment is in time in one plan has it in time in the other, and likewise
// its votes.
spec fn keeps_its_villages(plan: Plan, changed: Plan) -> Bool {
  if outcome_of(plan) returns before and outcome_of(changed) returns after {
    keeps_its_equipment(before, after) and keeps_its_votes(before, after)
  }
}

// A departure on the green strip is judged by the plan without this trip.
pub proof fn departures_do_no_harm(plan: Plan, trip: Trip, hour: Hour, moved: Plan, rest: Plan) {
  require plan.trips.has(trip)
    and is_moved(moved, plan, trip.id, hour)
    and is_without(rest, plan, trip.id)
  claim is_replanned(moved, plan, Trip { ..trip, departure: hour })
  claim if Search(plan, trip) returns search
      and search.run() returns found
      and found.hours.has(hour) {
    keeps_its_villages(rest, moved)
  }

  if Search(plan, trip) returns search and search.run() returns found and found.hours.has(hour) {
    offers_what_works(plan, trip, hour, moved, rest)
    kept_successes_keep_the_villages(rest, moved)
  }
}

// A button is judged by that, and by the plan as it stands too.
pub proof fn choices_do_no_harm(plan: Plan, trip: Trip, latest: Hour, choice: Choice) {
  require latest / 24 <= plan.season.last_day and choices_for(plan, trip, latest).has(choice)
  claim if choice.snag is none
      and moved_to(plan, trip, choice.hour) returns moved
      and without(plan, trip) returns rest {
    keeps_its_villages(plan, moved) and keeps_its_villages(rest, moved)
  }

  offers_what_costs_nothing(plan, trip, latest, choice)
  if moved_to(plan, trip, choice.hour) returns moved and without(plan, trip) returns rest {
    kept_successes_keep_the_villages(plan, moved)
    kept_successes_keep_the_villages(rest, moved)
  }
}
