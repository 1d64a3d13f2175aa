// Puts into words whatever is wrong with a plan.
import ./rules/collections { Collection }
import ./rules/deliveries { Delivery }
import ./rules/legs { Boat, Leg, Obstacle }
import ./rules/outcome { outcome_of }
import ./rules/outings { Outing }
import ./rules/plan { Plan }
import ./rules/river { Place }
import ./rules/season { Minute, day_of }
import ./words

pub type Kind = boat | late | missing | votes

// What to look at to put a problem right.
pub type Cause = trip(id: Int) | village(Place) | votes(Place)

pub data Problem { kind: Kind, title: Text, detail: Text, cause: Cause }

pub fn list(
  plan: Plan,
  outings: [Outing],
  deliveries: [Delivery],
  collections: [Collection],
) -> List<Problem> {
  // The page says that all is well if there are none, so nothing that's wrong may be left out.
  claim result.is_empty()
    == (every delivery in deliveries { delivery.fate is :in_time(_) }
      and every outing in outings {
        outing.journey.ending == :home or outing.journey.passages.size == outing.voyage.legs.size
      }
      and every collection in collections { collection.fate is :no_vote | :in_time(_, _) })

  outings.filter_map(outing => of_outing(plan, outing))
    + deliveries.filter_map(delivery => of_delivery(plan, delivery))
    + collections.filter_map(collection => of_collection(plan, collection))
}

// With the votes being brought home, all clear means that every village's are back in time.
pub proof fn all_clear_brings_every_vote_home(plan: Plan, village: Place) {
  require plan.season.brings_votes_home() and plan.river.is_village(village)
  claim if outcome_of(plan) returns outcome
      and list(plan, outcome.outings, outcome.deliveries, outcome.collections) returns found
      and found.is_empty() {
    any collection in outcome.collections {
      collection.place == village and collection.fate is :in_time(_, _)
    }
  }
}

pub fn of_outing(plan: Plan, outing: Outing) -> Problem? {
  (voyage, journey) = (outing.voyage, outing.journey)
  leg = try voyage.legs.get(journey.passages.size)
  (boat, place) = (voyage.boat.name, plan.river.name(leg.from))
  (title, detail) = match journey.ending {
    :home => return none
    :no_boat => ("Trip {voyage.trip} has no boat", "{boat} doesn't finish an earlier trip.")
    :stopped(obstacle) => {
      ready = journey.ready_for(voyage, plan.season, journey.passages.size)
      state = if outing.is_trapped() { "is trapped" } else { "is stopped" }
      var reason = explain(plan, voyage.boat, leg, obstacle, ready)
      if outing.first_to_close_behind(plan) is some((shallows, day)) {
        reason += " Behind it, {shallows} is too low from {words.day_name(day)} to the calendar's end."
      }

      ("{boat} {state} at {place}", reason)
    }
  }

  Problem { kind: :boat, title, detail, cause: :trip(voyage.trip) }
}

fn explain(plan: Plan, boat: Boat, leg: Leg, obstacle: Obstacle, ready: Minute) -> Text {
  next = plan.river.name(leg.to)
  taken = leg.minutes(boat) else 0
  match obstacle {
    :strong_current =>
      "At {boat.speed} km/h, it can't beat the {leg.reach.current} km/h current to {next}."
    :too_far_for_a_day =>
      "The leg to {next} takes {words.span(taken)}, so it can't be done between dawn and dusk."
    :end_of_calendar =>
      "The calendar ends on {words.day_name(plan.season.last_day)}, before it can reach {next}."
    :low_water => {
      shallows = leg.reach.shallows else panic("low water was found where there are no shallows")
      first = leg.first_light(boat, plan.season, ready)
        else panic("low water was found with no light left")
      day = day_of(first)
      "{shallows.name} has {shallows.depth_on(day)} cm on {words.day_name(day)}, and the boat needs {boat.depth_needed(plan.season)}."
    }
  }
}

fn of_delivery(plan: Plan, delivery: Delivery) -> Problem? {
  village = plan.river.name(delivery.place)
  (kind, title, detail) = match delivery.fate {
    :in_time(_) => return none
    :late(time) =>
      (Kind.late, "{village} is reached too late", "Its equipment lands on {words.moment(time)}.")
    :missing => (
      Kind.missing,
      "{village} is missing its equipment",
      match delivery.trip {
        some(trip) => "Trip {trip} doesn't get that far."
        none => "No trip carries it."
      },
    )
  }

  cause: Cause = if delivery.trip is some(id) { :trip(id) } else { :village(delivery.place) }
  Problem { kind, title, detail, cause }
}

// A village that has no vote already has a problem, which is its equipment.
fn of_collection(plan: Plan, collection: Collection) -> Problem? {
  (kind, state, detail) = match collection.fate {
    :no_vote | :in_time(_, _) => return none
    :uncollected => (
      Kind.votes,
      "uncollected",
      match collection.trip {
        some(trip) => "Trip {trip} doesn't pick them up before the calendar ends."
        none => "No trip collects them."
      },
    )
    :stranded(_, boat, place) =>
      (Kind.votes, "stranded", "They're on {boat}, at {plan.river.name(place)}.")
    :late(_, time) => (Kind.late, "late", "They're handed in on {words.moment(time)}.")
  }

  cause: Cause = if collection.trip is some(id) { :trip(id) } else { :votes(collection.place) }
  Problem { kind, title: "{plan.river.name(collection.place)}'s votes are {state}", detail, cause }
}
